// Helpers that several modules' tests share.
import time
import ./baskets { Basket }
import ./ledger { Entry }
import ./pairs { Pairs }
import ./products
import ./shrinkage
import ./spending
import ./varieties { Variety }

// Reads rows of date, item, size, count and yen.
pub fn entries(rows: Str) -> List<Entry> { ledger.parse("date,item,size,count,yen\n{rows}") }

pub fn varieties_of(rows: Str) -> List<Variety> {
  all_products = products.of(entries(rows))
  varieties.of(all_products, all_products.map(product => shrinkage.find(product)))
}

pub fn baskets_of(rows: Str) -> List<Basket> {
  baskets.of(varieties_of(rows), spending.by_month(entries(rows)).map(month => month.when))
}

pub fn pairs_of(rows: Str) -> Pairs { pairs.compare(baskets_of(rows), varieties_of(rows).size) }

// Each word is a purchase, as SIZE@YEN, and they're 20 days apart.
pub fn history_rows(history: Str) -> Text {
  var rows = ""
  for at, word in history.words().list() {
    (size, some(yen)) = word.cut('@') else panic("that's a purchase")
    rows.add("{time.Date.from_day_number(20_000 + 20 * at)},ham,{size},1,{yen}\n")
  }

  rows
}
