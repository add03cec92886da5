// Splits each product into varieties, so that like is only compared with like.
//
// A variety is one size, along with any sizes that it's listed as having shrunk to. A product
// that's sold by weight has just one variety.
import ./products { Product, Purchase }
import ./shrinkage { Shrink }

// Purchases that share a unit price, in order of date. `product` is a position in the list of
// products.
pub type Variety { pub readonly product: Size, pub readonly purchases: List<Purchase> }
  claim every purchase in @purchases { purchase.size.unit == @purchases[0].size.unit }

// Returns the varieties, in order of product. `shrinks` has a list for each product.
pub fn of(take all_products: List<Product>, shrinks: [List<Shrink>]) -> List<Variety> {
  require shrinks.size == all_products.size

  var all = List<Variety>()
  for id, product in take all_products {
    for purchases in take split(product, shrinks[id]) {
      all.push(Variety { product: id, purchases })
    }
  }

  all
}

fn split(product: Product, shrinks: [Shrink]) -> List<List<Purchase>> {
  if not shrinkage.is_packaged(product.purchases) { return [product.purchases] }
  originals = original_sizes(shrinks)
  groups = product.purchases.group_by(purchase => original(originals, purchase))

  // Floats are later added in this order, so a purchase in an unrated month mustn't decide it.
  groups.values().sorted_by(group => original(originals, group[0]))
}

// Maps each size that a package shrank to, to the size that it had before it first shrank. The
// shrinks have to be oldest first.
fn original_sizes(shrinks: [Shrink]) -> Map<Int, Int> {
  var originals = Map<Int, Int>()
  for shrink in shrinks {
    originals[shrink.after.size.amount.units] = original(originals, shrink.before)
  }

  originals
}

fn original(originals: Map<Int, Int>, purchase: Purchase) -> Int {
  originals.get(purchase.size.amount.units) else purchase.size.amount.units
}
