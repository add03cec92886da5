// Splits each product into varieties, so that like is only compared with like.
//
// A variety is one size, along with any sizes that it's listed as having shrunk to. A product
// that's sold by weight has just one variety.
import ./products { History, Purchase }
import ./shrinkage { Shrink }

// Purchases that share a unit price, in order of date. `product` is a position in the list of
// products.
pub type Variety { pub readonly product: Size, pub readonly purchases: List<Purchase> }

// Returns the varieties, in order of product. `shrinks` has a list for each product.
pub fn of(take all_products: List<History>, shrinks: [List<Shrink>]) -> List<Variety> {
  require shrinks.size == all_products.size
  proved require every of_product in shrinks { shrinkage.each_size_is_new(of_product) }

  var all = List<Variety>()
  for id, product in take all_products {
    for purchases in take split(product, shrinks[id]) {
      all.push(Variety { product: id, purchases })
    }
  }

  all
}

spec fn is_named(shrinks: [Shrink], amount: Int) -> Bool {
  any shrink in shrinks {
    shrink.before.amount() == amount or shrink.after.amount() == amount
  }
}

spec fn shrank_to(shrinks: [Shrink], before: Purchase, after: Purchase) -> Bool {
  any shrink in shrinks {
    shrink.before.amount() == before.amount() and shrink.after.amount() == after.amount()
  }
}

fn split(product: History, shrinks: [Shrink]) -> List<List<Purchase>> {
  proved require shrinkage.each_size_is_new(shrinks)

  // No purchase is left out, and weighed goods stay together.
  claim every purchase in product.purchases { result.any(group => group.has(purchase)) }
  claim if not shrinkage.is_packaged(product.purchases) { result == [product.purchases] }

  // Packages of two sizes only share a unit price if listed shrinks name both sizes.
  claim if shrinkage.is_packaged(product.purchases) {
    every group in result {
      every a in group {
        every b in group {
          a.amount() == b.amount()
            or (is_named(shrinks, a.amount()) and is_named(shrinks, b.amount()))
        }
      }
    }
  }

  // A size is never split up, or parted from a size that it's listed as having shrunk to or from.
  claim every group in result {
    every a in group {
      every b in product.purchases {
        if a.amount() == b.amount() or shrank_to(shrinks, a, b) or shrank_to(shrinks, b, a) {
          group.has(b)
        }
      }
    }
  }

  if not shrinkage.is_packaged(product.purchases) { return [product.purchases] }
  originals = original_sizes(shrinks)
  groups = product.purchases.group_by(purchase => original(originals, purchase))

  // Floats are later added in this order, so a purchase in an unrated month mustn't decide it.
  groups.values().sorted_by(group => original(originals, group[0]))
}

// Maps each size that a package shrank to, to the size that it had before it first shrank.
fn original_sizes(shrinks: [Shrink]) -> Map<Int, Int> {
  proved require shrinkage.each_size_is_new(shrinks)
  claim every shrink in shrinks {
    original(result, shrink.after) == original(result, shrink.before)
  }

  claim every amount, first in result { is_named(shrinks, amount) and is_named(shrinks, first) }

  var originals = Map<Int, Int>()
  for at, shrink in shrinks {
    invariant every done in shrinks[..at] {
      original(originals, done.after) == original(originals, done.before)
    }

    originals[shrink.after.amount()] = original(originals, shrink.before)
  }

  originals
}

fn original(originals: Map<Int, Int>, purchase: Purchase) -> Int {
  originals.get(purchase.amount()) else purchase.amount()
}
