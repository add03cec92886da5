// Helpers that several modules' tests share.
import ./baskets { Basket }
import ./ledger { Entry }
import ./pairs { Pairs }
import ./products
import ./spending

// Reads rows of date, item, size, count and yen.
pub fn entries(rows: Str) -> List<Entry> { ledger.parse("date,item,size,count,yen\n{rows}") }

pub fn baskets_of(rows: Str) -> List<Basket> {
  all = entries(rows)
  baskets.of(products.of(all), spending.by_month(all).map(month => month.when))
}

pub fn pairs_of(rows: Str) -> Pairs {
  pairs.compare(baskets_of(rows), products.of(entries(rows)).size)
}
