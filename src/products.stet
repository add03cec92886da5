// Sorts the ledger's purchases into products, whose unit prices can be compared over time.
import time
import ./ledger { Entry, Goods }
import ./measures { Unit }
import ./typed { Positive }

pub type Paid = Int where it > 0

// `count` packages that each hold `size` of the product's unit, for `yen` in all.
pub data Purchase { day: time.DayNumber, yen: Paid, size: Positive, count: Positive }

// What one package holds, in thousandths of its unit.
pub fn Purchase.amount(self) -> Int { @size.units }

pub fn Purchase.package_price(self) -> F64 { F64(@yen) / F64(@count) }

// Finding shrinks depends on the order of a day's purchases too, so this key leaves no ties.
pub fn Purchase.order(self) -> (Int, Int, Int, Int) { (@day, @amount(), @count.units, @yen) }

// One item in one kind of unit. Tomatoes by weight and tomatoes by the bag are two products.
// `item` is tidied, and `label` is as it was first typed.
pub data Product { item: Text, label: Text, unit: Unit }

pub fn Product.key(self) -> (Str, Str) { (@item, @unit.text()) }

pub data History { product: Product, purchases: List<Purchase> }

// Returns the products, each with its purchases in order of date. An entry is left
// out if it has no unit price, because it has no size, was free or is a refund.
pub fn of(entries: [Entry]) -> List<History> {
  var by_item = Map<Text, List<History>>()
  for entry in entries {
    goods = entry.goods else continue
    yen = Paid.of(entry.yen) else continue
    purchase = Purchase {
      day: entry.date.day_number(),
      yen,
      size: goods.size.amount,
      count: goods.count,
    }

    add(edit by_item.get_or_insert(goods.item, []), goods, purchase)
  }

  var products = List<History>()
  for _, of_item in take by_item { products.append(of_item) }

  for edit history in products { history.purchases.sort_by(purchase => purchase.order()) }

  // Floats are later added in this order, so the order of the ledger's rows mustn't decide it.
  products.sort_by(history => history.product.key())
  products
}

// Adds a purchase to whichever of an item's products has its unit.
fn add(edit of_item: List<History>, goods: Goods, take purchase: Purchase) {
  if of_item.find_where(history => history.product.unit == goods.size.unit) is some(at) {
    of_item[at].purchases.push(purchase)
  } else {
    product = Product { item: goods.item, label: goods.label, unit: goods.size.unit }
    of_item.push(History { product, purchases: [purchase] })
  }
}

// Returns the yen paid for each gram, milliliter or other unit, over all of these purchases.
pub fn unit_price(purchases: [Purchase]) -> F64 {
  // These are whole numbers, which floats add exactly at any household's scale. So the same price
  // comes out as the very same float, whatever amount was bought.
  var millionths = 0.0, yen = 0.0
  for purchase in purchases {
    millionths += F64(purchase.amount()) * F64(purchase.count.units)
    yen += F64(purchase.yen)
  }

  yen / millionths * 1e6
}
