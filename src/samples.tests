// Helpers that several modules' tests share.
import random
import time
import ./baskets { Basket, Line }
import ./histories
import ./journal { Journal }
import ./ledger { Entry, Sheet }
import ./links { Links, MinShared }
import ./measures { Measure }
import ./plain { History }
import ./shrinkage { Shrink }
import ./varieties { Varieties }

pub type UpTo30 = Int where 0 <= it <= 30

pub const header = "date,item,size,count,yen\n"

// Reads rows of date, item, size, count and yen.
pub fn entries(rows: Str) -> List<Entry> { ledger.parse("{header}{rows}").entries }

// Reads rows that end in a category too.
pub fn sheet(rows: [Text]) -> Sheet {
  ledger.parse("date,item,size,count,yen,category\n{rows.join("")}", with_categories: true)
}

pub fn histories_in(all: Journal) -> List<History> {
  var found = all.products.map(product => History { product, purchases: [] })
  for month in all.months {
    for (product, purchase) in month.unpack(all.numbers) { found[product].purchases.push(purchase) }
  }

  for edit history in found { history.purchases.sort_by(purchase => purchase.order()) }
  found
}

// The journal has the purchases and the totals that the plain version finds in the entries.
pub fn expect_journal_of(all: Journal, read: [Entry]) {
  expect histories_in(all) == plain.histories(read)
  expect all.months.map(month => (month.when, month.spent)) == plain.totals(read)
}

pub fn varieties_in(all: Journal, job_count: Size = 1) -> Varieties {
  varieties.of(all, histories.of(all, job_count), job_count)
}

pub fn varieties_of(rows: Str) -> Varieties { varieties_in(journal.of(entries(rows))) }

pub fn baskets_of(rows: Str, job_count: Size = 1) -> List<Basket> {
  all = journal.of(entries(rows))
  var months = copy all.months
  baskets.of(edit months, all.numbers, varieties_in(all, job_count), job_count)
}

pub fn links_of(rows: Str, min_shared: MinShared) -> Links {
  links.of(baskets_of(rows), varieties_of(rows).product_of, min_shared)
}

// Returns the change in prices from one month to another. It's the plain version of the vector
// code.
pub fn plain_change(months: [Basket], from: Size, to: Size) -> F64 {
  if from > to { return -plain_change(months, to, from) }
  var earlier_yen = 0.0, later_yen = 0.0, by_earlier = 0.0, by_later = 0.0
  (before, after) = (months[from], months[to])
  for i, variety in before.varieties {
    j = after.varieties.find(variety) else continue
    change = after.lines[j].log_price - before.lines[i].log_price
    earlier_yen += before.lines[i].yen
    later_yen += after.lines[j].yen
    by_earlier += before.lines[i].yen * change
    by_later += after.lines[j].yen * change
  }

  (by_earlier / earlier_yen + by_later / later_yen) / 2.0
}

// Some months are empty and some are full. Prices fall on both sides of 1 yen, whose logarithm
// is 0. `product_of` gives each variety's product.
pub fn random_month(edit rng: random.Rng, product_of: [u32]) -> Basket {
  density = F64(rng.below(5)) / 4.0
  bought = List.filled_by(product_of.size, at => u32(at)).filter(_ => rng.chance(density))
  Basket {
    varieties: bought,
    lines: bought.map(_ => Line {
      yen: F64(rng.between(1, 9999)),
      log_price: if rng.chance(0.2) { 0.0 } else { rng.normal() },
    }),
    product_count: Set.of(bought.map(variety => product_of[variety])).size,
  }
}

pub fn random_products(edit rng: random.Rng, variety_count: Size) -> List<u32> {
  List.filled_by(variety_count, _ => u32(rng.below(variety_count))).sorted()
}

// Says which size shrank to which, as in "500 g > 450 g".
pub fn sizes_of(shrink: Shrink) -> Text {
  [shrink.before, shrink.after]
    .map(purchase => Measure { amount: purchase.size, unit: shrink.unit }.text())
    .join(" > ")
}

// Each word is a purchase, as SIZE@YEN, and they're 20 days apart.
pub fn history_rows(history: Str) -> Text {
  var rows = ""
  for at, word in history.words().list() {
    (size, some(yen)) = word.cut('@') else panic("that's a purchase")
    rows.add("{time.Date.from_day_number(20_000 + 20 * at)},ham,{size},1,{yen}\n")
  }

  rows
}

pub fn one_of(edit rng: random.Rng, choices: [Str]) -> Str { choices[rng.below(choices.size)] }

// Rows in order of date or not, some with numbers that are just too large or too fine to be packed,
// or so large that floats round them. Items change size now and then, and one is weighed.
pub fn odd_rows(edit rng: random.Rng) -> Text {
  var rows = List<Text>(), usual = [500; 5]
  var day = [-719_528, 20_000, 2_932_000][rng.below(3)]
  oddness = [0.0, 0.03, 0.3][rng.below(3)]
  for _ in 0..rng.below(150) {
    if rng.chance(0.3) { day += rng.below(6) + 12 * Int(rng.chance(0.2)) }
    item = rng.below(usual.size)
    if rng.chance(0.1) { usual[item] -= 10 }
    var size = "{if item == 0 { rng.between(200, 600) } else { usual[item] }}g"
    var count = "{rng.between(1, 3)}", yen = "{rng.between(190, 210)}"
    if rng.chance(0.1) { size = one_of(edit rng, ["1kg", "1kg", "1L", "6枚", ""]) }
    if rng.chance(oddness) {
      size = one_of(edit rng, ["65535g", "65536g", "0.5g", "9007199254741g"])
    }

    if rng.chance(oddness) {
      count = one_of(edit rng, ["31", "32", "0.5", "9007199254.741", ""])
    }

    if rng.chance(oddness) {
      yen = one_of(edit rng, ["2097151", "2097152", "0", "-50", "9007199254740993"])
    }

    date = time.Date.from_day_number(min(day, 2_932_896))
    rows.push(
      "{date},{one_of(edit rng, ["item", "Item", "ｉｔｅｍ"])} {item},{size},{count},{yen}\n"
    )
  }

  if rng.chance(0.5) { rng.shuffle(edit rows) }
  rows.join("")
}
