// Works out what each month's purchases cost for each unit.
import time { YearMonth }
import ./products { Purchase }
import ./spending { Yen }
import ./varieties { Variety }

// What a month spent on one variety of a product, and the logarithm of its unit price there.
// Products and varieties are each numbered from 0, across the whole ledger.
pub data Line { product: Size, variety: Size, yen: F64, log_price: F64 }

// A month's purchases that have unit prices. The lines are in order of product.
pub data Basket { lines: List<Line> = [], spent: Yen = 0 }

pub fn Basket.product_count(self) -> Size { @lines.chunks_by(line => line.product).size }

// Returns a basket for each of `months`, which has to include the month of every purchase.
pub fn of(all_varieties: [Variety], months: [YearMonth]) -> List<Basket> {
  var by_month = Map.of(months, when => (when, Basket {}))
  for id, variety in all_varieties {
    for purchases in variety.purchases.chunks_by(purchase => month_of(purchase)) {
      edit basket = by_month.get(month_of(purchases[0])) else panic("a month is missing")
      yen = purchases.sum(purchase => Yen(purchase.yen))
      log_price = products.unit_price(purchases).ln()
      basket.lines.push(Line { product: variety.product, variety: id, yen: F64(yen), log_price })
      basket.spent += yen
    }
  }

  by_month.values()
}

fn month_of(purchase: Purchase) -> YearMonth {
  time.Date.from_day_number(purchase.day).year_month()
}
