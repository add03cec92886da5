// Splits each product into varieties, so that like is only compared with like.
//
// A variety is one size, along with any sizes that it's listed as having shrunk to. A product
// that's sold by weight has just one variety.
import parallel
import ./histories { Histories }
import ./products { Product, Purchase }
import ./shrinkage { Shrink }

// Varieties are numbered from 0 across the whole ledger, in order of product. `shrinks` is in that
// order too.
pub type Varieties {
  pub readonly product_of: List<u32> = [],
  pub readonly shrinks: List<Shrink> = [],
  by_product: List<Numbering> = [],
  splits: List<Split> = [],
}
  claim every product in @product_of { product < @by_product.size }
  claim every later in 0..@product_of.size {
    every at in 0..later { @product_of[at] <= @product_of[later] }
  }
  claim every shrink in @shrinks { shrinkage.is_less_for_more(shrink.before, shrink.after) }

// Only a product with several varieties has a position in `splits`.
data Numbering { first: u32, split: u32? }

pub inline fn Varieties.number(self, product: Size, purchase: Purchase) -> Size {
  Numbering { first, split } = @by_product[product]
  if split is some(at) { Int(first) + @splits[at].variety(purchase) } else { first }
}

// What one core found out about a run of products.
type Found { splits: List<(Size, Split)> = [], shrinks: List<Shrink> = [] }
  claim every shrink in @shrinks { shrinkage.is_less_for_more(shrink.before, shrink.after) }

// Making room for this many purchases at once leaves no outgrown lists behind.
const usual_history = 8192

pub fn of(all_products: [Product], all: Histories, job_count: Size) -> Varieties {
  require job_count > 0

  by_job = parallel.filled_by(job_count, job => {
    var found = Found {}, purchases = List<Purchase>()
    purchases.reserve(usual_history)
    for id in all_products.size * job / job_count..all_products.size * (job + 1) / job_count {
      if not all.has(id) { continue }
      all.read(id, edit purchases)
      shrinks = shrinkage.find(all_products[id], purchases)
      sizes = split(purchases, shrinks)
      if sizes.count() > 1 { found.splits.push((id, sizes)) }
      found.shrinks.append(shrinks)
    }

    found
  })

  var varieties = Varieties {}
  for found in take by_job {
    Found { splits, shrinks } = take found
    varieties.shrinks.append(shrinks)
    for (id, sizes) in take splits {
      while varieties.by_product.size < id { varieties.add_product(none) }
      varieties.add_product(sizes)
    }
  }

  while varieties.by_product.size < all_products.size { varieties.add_product(none) }
  varieties
}

fn Varieties.add_product(edit self, take sizes: Split?) {
  (product, first) = (u32(@by_product.size), u32(@product_of.size))
  @product_of.grow_by(sizes?.count() else 1, product)
  @by_product.push(Numbering { first, split: sizes.map(_ => u32(@splits.size)) })
  if take sizes is some(several) { @splits.push(several) }
}

// One product's varieties. `first_sizes` has the size that each had before it first shrank, and is
// empty for weighed goods. It's sorted, since floats are later added in this order, and a purchase
// in an unrated month mustn't decide it.
data Split { originals: Map<Int, Int> = Map(), first_sizes: List<Int> = [] }

fn Split.count(self) -> Size { max(@first_sizes.size, 1) }

fn Split.variety(self, purchase: Purchase) -> Size {
  first_size = original(@originals, purchase)
  @first_sizes.partition_point(size => size < first_size)
}

spec fn is_named(shrinks: [Shrink], amount: Int) -> Bool {
  any shrink in shrinks {
    shrink.before.amount() == amount or shrink.after.amount() == amount
  }
}

spec fn shrank_to(shrinks: [Shrink], before: Purchase, after: Purchase) -> Bool {
  any shrink in shrinks {
    shrink.before.amount() == before.amount() and shrink.after.amount() == after.amount()
  }
}

fn split(purchases: [Purchase], shrinks: [Shrink]) -> Split {
  proved require shrinkage.each_size_is_new(shrinks)

  // No purchase is left out, and weighed goods stay together.
  claim every purchase in purchases { result.variety(purchase) < result.count() }
  claim if not shrinkage.is_packaged(purchases) { result.count() == 1 }

  // Packages of two sizes only share a unit price if listed shrinks name both sizes.
  claim if shrinkage.is_packaged(purchases) {
    every a in purchases {
      every b in purchases {
        if result.variety(a) == result.variety(b) {
          a.amount() == b.amount()
            or (is_named(shrinks, a.amount()) and is_named(shrinks, b.amount()))
        }
      }
    }
  }

  // A size is never split up, or parted from a size that it's listed as having shrunk to.
  claim every a in purchases {
    every b in purchases {
      if a.amount() == b.amount() or shrank_to(shrinks, a, b) {
        result.variety(a) == result.variety(b)
      }
    }
  }

  if not shrinkage.is_packaged(purchases) { return Split {} }
  originals = original_sizes(shrinks)
  var first_sizes = Set<Int>(), newest = 0, second_newest = 0
  for at, purchase in purchases {
    invariant every done in purchases[..at] { first_sizes.has(original(originals, done)) }
    invariant newest == 0 or first_sizes.has(originals.get(newest) else newest)
    invariant second_newest == 0 or first_sizes.has(originals.get(second_newest) else second_newest)

    if (purchase.amount() == newest) | (purchase.amount() == second_newest) { continue }
    (newest, second_newest) = (purchase.amount(), newest)
    first_sizes.add(original(originals, purchase))
  }

  Split { originals, first_sizes: first_sizes.keys().sorted() }
}

// Maps each size that a package shrank to, to the size that it had before it first shrank.
fn original_sizes(shrinks: [Shrink]) -> Map<Int, Int> {
  proved require shrinkage.each_size_is_new(shrinks)
  claim every shrink in shrinks {
    original(result, shrink.after) == original(result, shrink.before)
  }

  claim every amount, first in result { is_named(shrinks, amount) and is_named(shrinks, first) }

  var originals = Map<Int, Int>()
  for at, shrink in shrinks {
    invariant every done in shrinks[..at] {
      original(originals, done.after) == original(originals, done.before)
    }

    originals[shrink.after.amount()] = original(originals, shrink.before)
  }

  originals
}

fn original(originals: Map<Int, Int>, purchase: Purchase) -> Int {
  originals.get(purchase.amount()) else purchase.amount()
}
