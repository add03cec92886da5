// Helpers that several modules' tests share.
import random
import time
import ./baskets { Basket, Line }
import ./ledger { Entry }
import ./links { Links, MinShared }
import ./measures { Measure }
import ./products
import ./shrinkage { Shrink }
import ./spending
import ./varieties { Variety }

// Reads rows of date, item, size, count and yen.
pub fn entries(rows: Str) -> List<Entry> { ledger.parse("date,item,size,count,yen\n{rows}") }

pub fn varieties_of(rows: Str) -> List<Variety> {
  all_products = products.of(entries(rows))
  varieties.of(all_products, all_products.map(each => shrinkage.find(each.product, each.purchases)))
}

pub fn baskets_of(rows: Str) -> List<Basket> {
  baskets.of(varieties_of(rows), spending.by_month(entries(rows)).map(month => month.when))
}

pub fn links_of(rows: Str, min_shared: MinShared) -> Links {
  links.of(baskets_of(rows), varieties_of(rows).size, min_shared)
}

// Returns the change in prices from one month to another. It's the plain version of the vector
// code.
pub fn plain_change(months: [Basket], from: Size, to: Size) -> F64 {
  if from > to { return -plain_change(months, to, from) }
  var earlier_yen = 0.0, later_yen = 0.0, by_earlier = 0.0, by_later = 0.0
  for before in months[from].lines {
    after = months[to].lines.first_where(line => line.variety == before.variety) else continue
    change = after.log_price - before.log_price
    earlier_yen += before.yen
    later_yen += after.yen
    by_earlier += before.yen * change
    by_later += after.yen * change
  }

  (by_earlier / earlier_yen + by_later / later_yen) / 2.0
}

// Some months are empty and some are full. Prices fall on both sides of 1 yen, whose logarithm
// is 0. `product_of` gives each variety's product.
fn random_month(edit rng: random.Rng, product_of: [Size]) -> Basket {
  density = F64(rng.below(5)) / 4.0
  var lines = List<Line>()
  for variety, product in product_of {
    if not rng.chance(density) { continue }
    log_price = if rng.chance(0.2) { 0.0 } else { rng.normal() }
    lines.push(Line { product, variety, yen: F64(rng.between(1, 9999)), log_price })
  }

  Basket { lines }
}

pub fn random_baskets(
  edit rng: random.Rng,
  month_count: Size,
  variety_count: Size,
) -> List<Basket> {
  product_of = List.filled_by(variety_count, _ => Size(rng.below(variety_count))).sorted()
  List.filled_by(month_count, _ => random_month(edit rng, product_of))
}

// Says which size shrank to which, as in "500 g > 450 g".
pub fn sizes_of(shrink: Shrink) -> Text {
  [shrink.before, shrink.after]
    .map(purchase => Measure { amount: purchase.size, unit: shrink.unit }.text())
    .join(" > ")
}

// Each word is a purchase, as SIZE@YEN, and they're 20 days apart.
pub fn history_rows(history: Str) -> Text {
  var rows = ""
  for at, word in history.words().list() {
    (size, some(yen)) = word.cut('@') else panic("that's a purchase")
    rows.add("{time.Date.from_day_number(20_000 + 20 * at)},ham,{size},1,{yen}\n")
  }

  rows
}

pub fn one_of(edit rng: random.Rng, choices: [Str]) -> Str { choices[rng.below(choices.size)] }

// Rows in order of date or not, some with numbers that are just too large or too fine to be packed,
// or so large that floats round them. Items change size now and then, and one is weighed.
pub fn odd_rows(edit rng: random.Rng) -> Text {
  var rows = List<Text>(), usual = [500; 5]
  var day = [-719_528, 20_000, 2_932_000][rng.below(3)]
  oddness = [0.0, 0.03, 0.3][rng.below(3)]
  for _ in 0..rng.below(150) {
    if rng.chance(0.3) { day += rng.below(6) + 12 * Int(rng.chance(0.2)) }
    item = rng.below(usual.size)
    if rng.chance(0.1) { usual[item] -= 10 }
    var size = "{if item == 0 { rng.between(200, 600) } else { usual[item] }}g"
    var count = "{rng.between(1, 3)}", yen = "{rng.between(190, 210)}"
    if rng.chance(0.1) { size = one_of(edit rng, ["1kg", "1kg", "1L", "6枚", ""]) }
    if rng.chance(oddness) {
      size = one_of(edit rng, ["65535g", "65536g", "0.5g", "9007199254741g"])
    }

    if rng.chance(oddness) {
      count = one_of(edit rng, ["31", "32", "0.5", "9007199254.741", ""])
    }

    if rng.chance(oddness) {
      yen = one_of(edit rng, ["2097151", "2097152", "0", "-50", "9007199254740993"])
    }

    date = time.Date.from_day_number(min(day, 2_932_896))
    rows.push(
      "{date},{one_of(edit rng, ["item", "Item", "ｉｔｅｍ"])} {item},{size},{count},{yen}\n"
    )
  }

  if rng.chance(0.5) { rng.shuffle(edit rows) }
  rows.join("")
}
