// Splits each product into varieties, so that like is only compared with like.
//
// A variety is one size, along with any sizes that it's listed as having shrunk to. A product
// that's sold by weight has just one variety. README.md calls a variety a group.
part proofs/varieties

import parallel
import ./histories { Histories }
import ./journal { Journal }
import ./products { Product, Purchase }
import ./shrinkage { Shrink }

// Varieties are numbered from 0 across the whole ledger, in order of product. `shrinks` is in that
// order too. `verdicts` has one for each product.
pub type Varieties {
  pub readonly product_of: List<u32> = [],
  pub readonly shrinks: List<Shrink> = [],
  by_product: List<Numbering> = [],
  splits: List<Split> = [],
  verdicts: ProofOnly<List<Verdict>> = proof_only([]),
}
  claim every product in 0..@by_product.size {
    is_numbered(product, @by_product, @splits, @product_of)
  }
  claim every product in @product_of { product < @by_product.size }
  claim every later in 0..@product_of.size {
    every at in 0..later { @product_of[at] <= @product_of[later] }
  }
  claim every shrink in @shrinks { shrinkage.is_less_for_more(shrink.before, shrink.after) }

// Only a product with several varieties has a position in `splits`.
data Numbering { first: u32, split: u32? }

// What was decided about a product, from its `history`. That's empty if it only has one size.
spec data Verdict { history: List<Purchase>, is_weighed: Bool, shrinks: List<Shrink> }

// Two purchases share a unit price just if they're weighed, or if following the listed shrinks back
// from each leads to the same size.
spec fn Verdict.pools(self, a: Purchase, b: Purchase) -> Bool {
  @is_weighed or first_size(@shrinks, a.amount()) == first_size(@shrinks, b.amount())
}

spec fn first_size(shrinks: [Shrink], amount: Int) -> Int {
  last = shrinks.last() else return amount
  first_size(
    shrinks[..shrinks.size - 1],
    if amount == last.after.amount() { last.before.amount() } else { amount },
  )
}

spec fn Verdict.is_of(self, all: Journal, product: Int) -> Bool {
  0 <= product < all.products.size
    and (every shrink in @shrinks { shrink.is_of(all.products[product], @history) })
    and @history.size <= Size.max_items()
    and @is_weighed == not shrinkage.is_packaged(@history)
    and if @history.is_empty() {
      histories.has_one_size(all, product)
    } else {
      every purchase: Purchase { @history.has(purchase) == all.has(product, purchase) }
    }
}

// Each purchase is in one of its own product's varieties, with just those that the verdict pools it
// with. The shrinks that are listed are the ones in those verdicts.
pub spec fn Varieties.are_of(self, all: Journal) -> Bool {
  @verdicts.size == @by_product.size == all.products.size
    and @shrinks == @verdicts.flat_map(verdict => verdict.shrinks)
    and every product, verdict in @verdicts {
      verdict.is_of(all, product) and every a: Purchase {
        not all.has(product, a)
          or @product_of.get(@variety(product, a)) == product and every b: Purchase {
            not all.has(product, b)
              or (@variety(product, a) == @variety(product, b)) == verdict.pools(a, b)
          }
      }
    }
}

pub proof fn shrink_is_one_products(varieties: Varieties, all: Journal, shrink: Shrink) {
  require varieties.are_of(all), varieties.shrinks.has(shrink)
  claim any product, each in all.products {
    each.unit == shrink.unit and all.has(product, shrink.before) and all.has(product, shrink.after)
  }
}

// What `number` returns.
pub spec fn Varieties.variety(self, product: Int, purchase: Purchase) -> Int {
  opaque
  numbering = @by_product.get(product) else return -1
  numbering.first + split_for(numbering, @splits).variety(purchase)
}

pub inline fn Varieties.number(self, product: Size, purchase: Purchase) -> Size {
  claim result == @variety(product, purchase)

  Numbering { first, split } = @by_product[product]
  if split is some(at) { Int(first) + @splits[at].variety(purchase) } else { first }
}

// What one core found out about a run of products. One has a split if it has several varieties.
type Found {
  splits: List<Split?> = [],
  shrinks: List<Shrink> = [],
  verdicts: ProofOnly<List<Verdict>> = proof_only([]),
}
  claim @splits.size == @verdicts.size
    and @shrinks == @verdicts.flat_map(verdict => verdict.shrinks)
  claim every at, verdict in @verdicts { (@splits[at] else Split {}).follows(verdict) }
  claim every shrink in @shrinks { shrinkage.is_less_for_more(shrink.before, shrink.after) }

// Making room for this many purchases at once leaves no outgrown lists behind.
const usual_history = 8192

pub fn of(all: Journal, gathered: Histories, job_count: Size) -> Varieties {
  require job_count > 0
  proved require gathered.are_of(all)
  claim result.are_of(all)

  bounds = List.filled_by(job_count + 1, job => all.products.size * job / job_count)
  by_job =
    parallel.filled_by(job_count, job => examine(all, gathered, bounds[job], bounds[job + 1]))
  var varieties = Varieties {}
  for job, found in take by_job {
    invariant varieties.by_product.size == bounds[job] and varieties.follow_verdicts()

    varieties.add(found)
  }

  proof verdicts_decide(varieties, all)
  varieties
}

// Examines the products from `first` up to `end`.
fn examine(all: Journal, gathered: Histories, first: Size, end: Size) -> Found {
  proved require gathered.are_of(all)
  claim result.verdicts.size == max(end - first, 0)
  claim every at, verdict in result.verdicts { verdict.is_of(all, first + at) }

  var found = Found {}, purchases = List<Purchase>()
  purchases.reserve(usual_history)
  for id in first..end {
    invariant found.verdicts.size == id - first
    invariant every at, verdict in found.verdicts { verdict.is_of(all, first + at) }

    if gathered.has(id) { gathered.read(id, edit purchases) } else { purchases.clear() }
    found.add(all.products[id], purchases)
  }

  found
}

inline fn Found.add(edit self, product: Product, history: [Purchase]) {
  claim @verdicts.last() is some(verdict)
    and @verdicts == old @verdicts + [verdict]
    and verdict.history == history
    and verdict.is_weighed == (not shrinkage.is_packaged(history))
    and every shrink in verdict.shrinks { shrink.is_of(product, history) }

  if history.is_empty() {
    @verdicts = proof_only(@verdicts + [Verdict { history, is_weighed: false, shrinks: [] }])
    return @splits.push(none)
  }

  shrinks = shrinkage.find(product, history)
  sizes = split(history, shrinks)
  spec verdict = Verdict { history, is_weighed: not shrinkage.is_packaged(history), shrinks }
  prove sizes.count() > 1 or Split {}.follows(verdict)
  @verdicts = proof_only(@verdicts + [verdict])
  @splits.push(if sizes.count() > 1 { sizes } else { none })
  @shrinks.append(shrinks)
}

fn Varieties.add(edit self, take found: Found) {
  proved require @follow_verdicts()
  claim @follow_verdicts() and @verdicts == old @verdicts + found.verdicts

  spec given = found
  Found { splits, shrinks, verdicts } = take found
  for at, sizes in take splits {
    invariant @by_product.size == (old @by_product).size + at
      and @shrinks == old @shrinks
      and @verdicts == old @verdicts
    invariant every product in 0..@by_product.size {
      split_for(@by_product[product], @splits).follows((old @verdicts + given.verdicts)[product])
    }

    @add_product(sizes)
  }

  @shrinks.append(shrinks)
  @verdicts = proof_only(@verdicts + verdicts)
}

fn Varieties.add_product(edit self, take sizes: Split?) {
  claim @by_product.size == (old @by_product).size + 1
    and @shrinks == old @shrinks
    and @verdicts == old @verdicts
  claim every product, numbering in @by_product {
    identical(
      split_for(numbering, @splits),
      if (old @by_product).get(product) is some(was) {
        split_for(was, old @splits)
      } else {
        sizes else Split {}
      },
    )
  }

  (product, first) = (u32(@by_product.size), u32(@product_of.size))
  @product_of.grow_by(sizes?.count() else 1, product)
  @by_product.push(Numbering { first, split: sizes.map(_ => u32(@splits.size)) })
  if take sizes is some(several) { @splits.push(several) }
}

// One product's varieties. `first_sizes` has the size that each had before it first shrank, and is
// empty for weighed goods. It's sorted, since floats are later added in this order, and a purchase
// in an unrated month mustn't decide it.
data Split { originals: Map<Int, Int> = Map(), first_sizes: List<Int> = [] }

fn Split.count(self) -> Size { max(@first_sizes.size, 1) }

fn Split.variety(self, purchase: Purchase) -> Size {
  first = original(@originals, purchase)
  @first_sizes.partition_point(size => size < first)
}

fn split(purchases: [Purchase], shrinks: [Shrink]) -> Split {
  proved require shrinkage.each_size_is_new(shrinks)

  // No purchase is left out, and weighed goods stay together.
  claim every purchase in purchases { result.variety(purchase) < result.count() }
  claim if not shrinkage.is_packaged(purchases) { result.count() == 1 }

  // Packages share a unit price just if the listed shrinks lead back to the same size.
  claim result.follows(Verdict {
    history: purchases,
    is_weighed: not shrinkage.is_packaged(purchases),
    shrinks,
  })

  if not shrinkage.is_packaged(purchases) { return Split {} }
  originals = original_sizes(shrinks)
  var first_sizes = Set<Int>(), newest = 0, second_newest = 0
  for at, purchase in purchases {
    invariant every done in purchases[..at] { first_sizes.has(original(originals, done)) }
    invariant newest == 0 or first_sizes.has(originals.get(newest) else newest)
    invariant second_newest == 0 or first_sizes.has(originals.get(second_newest) else second_newest)

    if (purchase.amount() == newest) | (purchase.amount() == second_newest) { continue }
    (newest, second_newest) = (purchase.amount(), newest)
    first_sizes.add(original(originals, purchase))
  }

  Split { originals, first_sizes: first_sizes.keys().sorted() }
}

// Maps each size that a package shrank to, to the size that it had before it first shrank.
fn original_sizes(shrinks: [Shrink]) -> Map<Int, Int> {
  proved require shrinkage.each_size_is_new(shrinks)
  claim every shrink in shrinks {
    original(result, shrink.after) == original(result, shrink.before)
  }

  claim every amount: Int {
    (result.get(amount) else amount) == first_size(shrinks, amount)
  }

  claim every amount, first in result { is_named(shrinks, amount) and is_named(shrinks, first) }

  var originals = Map<Int, Int>()
  for at, shrink in shrinks {
    invariant every done in shrinks[..at] {
      original(originals, done.after) == original(originals, done.before)
    }

    invariant every amount: Int {
      (originals.get(amount) else amount) == first_size(shrinks[..at], amount)
    }

    originals[shrink.after.amount()] = original(originals, shrink.before)
  }

  originals
}

fn original(originals: Map<Int, Int>, purchase: Purchase) -> Int {
  originals.get(purchase.amount()) else purchase.amount()
}
