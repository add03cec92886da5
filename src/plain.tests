// The plain way from a ledger's entries to its baskets, which the fast code is compared with.
import time { YearMonth }
import ./ledger { Entry, Goods }
import ./plain_shrinkage
import ./products { Paid, Product, Purchase }
import ./shrinkage { Shrink }
import ./spending { Yen }

// Returns the months that have entries, oldest first, with what was spent in each.
pub fn totals(entries: [Entry]) -> List<(YearMonth, Yen)> {
  var by_month = Map<YearMonth, Yen>()
  for entry in entries {
    by_month.get_or_insert(entry.date.year_month(), 0) += entry.yen
  }

  by_month.map((when, spent) => (when, spent)).sorted_by(month => month.0)
}

pub data History { product: Product, purchases: List<Purchase> }

// Returns the products, each with its purchases in order of date. An entry is left
// out if it has no unit price, because it has no size, was free or is a refund.
pub fn histories(entries: [Entry]) -> List<History> {
  var by_item = Map<Text, List<History>>()
  for entry in entries {
    goods = entry.goods else continue
    yen = Paid.of(entry.yen) else continue
    purchase = Purchase {
      day: entry.date.day_number(),
      yen,
      size: goods.size.amount,
      count: goods.count,
    }

    add(edit by_item.get_or_insert(goods.item, []), entry.label, goods, purchase)
  }

  var all = List<History>()
  for _, of_item in take by_item { all.append(of_item) }

  for edit history in all {
    history.purchases.sort_by(each => (each.day, each.size, each.count, each.yen))
  }

  // Floats are later added in this order, so the order of the ledger's rows mustn't decide it.
  all.sort_by(history => history.product.key())
  all
}

// Adds a purchase to whichever of an item's products has its unit.
fn add(edit of_item: List<History>, label: Str, goods: Goods, take purchase: Purchase) {
  if of_item.find_where(history => history.product.unit == goods.size.unit) is some(at) {
    of_item[at].purchases.push(purchase)
  } else {
    product = Product { item: goods.item, label, unit: goods.size.unit }
    of_item.push(History { product, purchases: [purchase] })
  }
}

pub fn shrinks(history: History) -> List<Shrink> {
  plain_shrinkage.find(history.product, history.purchases)
}

// Returns the purchases of each of a product's varieties.
fn split(history: History) -> List<List<Purchase>> {
  if not plain_shrinkage.is_packaged(history.purchases) { return [history.purchases] }
  var originals = Map<Int, Int>()
  for shrink in shrinks(history) {
    originals[shrink.after.amount()] = original(originals, shrink.before)
  }

  groups = history.purchases.group_by(purchase => original(originals, purchase))
  groups.values().sorted_by(group => original(originals, group[0]))
}

fn original(originals: Map<Int, Int>, purchase: Purchase) -> Int {
  originals.get(purchase.amount()) else purchase.amount()
}

pub data Line { product: Size, variety: Size, yen: F64, log_price: F64 }
pub data Basket { lines: List<Line> = [], priced: Yen = 0 }

pub fn baskets(entries: [Entry]) -> List<Basket> {
  var by_month = Map.of(totals(entries), ((when, _)) => (when, Basket {})), variety: Size = 0
  for product, history in histories(entries) {
    for of_variety in split(history) {
      for purchases in of_variety.chunks_by(purchase => month_of(purchase)) {
        edit basket = by_month.get(month_of(purchases[0])) else panic("a month is missing")
        yen = purchases.sum(purchase => Yen(purchase.yen))
        log_price = products.unit_price(purchases).ln()
        basket.lines.push(Line { product, variety, yen: F64(yen), log_price })
        basket.priced += yen
      }

      variety += 1
    }
  }

  by_month.values()
}

pub fn month_of(purchase: Purchase) -> YearMonth {
  time.Date.from_day_number(purchase.day).year_month()
}
