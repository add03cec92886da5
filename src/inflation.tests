// Tries the rules in NOTES.md on whole ledgers.
import random
import ./ledger { Entry }
import ./plain { History }
import ./report
import ./samples

// Each item is sold in all of these sizes. The last two can't be compared with the first three.
table Package | text: Str | units: Int | kind: Int {
  small       | "450g"    | 450        | 0
  large       | "1kg"     | 1000       | 0
  multipack   | "45g×3"   | 135        | 0
  bottle      | "1L"      | 1000       | 1
  bag         | "1袋"     | 1          | 2
}

// Up to 20 months from January 2023, some of them thin or missing, with the rows in any order.
// `price` gives the yen for one unit, from the month, the item and the kind of unit.
fn random_ledger(seed: u32, price: fn(Int, Int, Int) -> Int) -> Text {
  var rng = random.new(seed), rows = List<Text>()
  for month in 0..rng.between(1, 20) {
    for _ in 0..rng.below(16) {
      day = "{2023 + month / 12}/{month % 12 + 1}/{rng.between(1, 28)}"
      (item, count) = (rng.below(4), rng.between(1, 50))
      package = Package.all[rng.below(Package.all.size)]
      yen = price(month, item, package.kind) * package.units * count
      rows.push("{day},item {item},{package.text},{count},{yen}\n")
      if rng.chance(0.2) {
        rows.push("{day},item {item},{package.text},1,{-rng.below(500)}\n")
      }

      if rng.chance(0.2) { rows.push("{day},gas,,,{rng.below(9000)}\n") }
    }
  }

  rng.shuffle(edit rows)
  rows.join("")
}

fn steady(_month: Int, item: Int, kind: Int) -> Int { 3 + item + 70 * kind }

fn erratic(month: Int, item: Int, kind: Int) -> Int {
  5 + (month * month + 7 * item * month + kind) % 11
}

// Up to 12 months of 2023, with many rows on each of few days, in any order. Items 0 to 3 come in a
// usual size that sometimes gets smaller, and in a few others. Item 4 is weighed. `price` gives the
// yen for one package, from the month, the item and its grams.
fn ledger_of_sizes(seed: u32, price: fn(Int, Int, Int) -> Int) -> Text {
  var rng = random.new(seed), rows = List<Text>(), usual = [500; 4]
  for month in 0..rng.between(2, 12) {
    for edit grams in usual {
      if rng.chance(0.2) { grams -= 30 }
    }

    for _ in 0..rng.below(24) {
      (item, count) = (rng.below(5), rng.between(1, 3))
      grams = if item == 4 {
        rng.between(200, 600)
      } else if rng.chance(0.7) {
        usual[item]
      } else {
        [250, 480, 1000][rng.below(3)]
      }

      day = "2023/{month + 1}/{rng.between(1, 2)}"
      rows.push("{day},item {item},{grams}g,{count},{price(month, item, grams) * count}\n")
    }
  }

  rng.shuffle(edit rows)
  rows.join("")
}

fn findings_for(rows: Str, base: YearMonth? = none) -> Findings {
  measure(journal.of(samples.entries(rows)), 3, base)
}

fn indexes(findings: Findings) -> List<(YearMonth, F64)> {
  findings.months.filter_map(month => month.rated.map(rated => (month.when, rated.index)))
}

test "each month's spending is the sum of its rows" (seed: u32) {
  rows = random_ledger(seed, erratic)
  for month in findings_for(rows).months {
    own = rows.lines().filter(row => row.starts_with("{month.when.year}/{month.when.month}/"))
    expect month.spent == own.sum(
      row => row.split(',').last().map(yen => yen.to_int() else panic("it's a number"))
        else panic("it has cells")
    )
  }
}

test "if no unit price changes, the index is exactly flat and nothing is blamed on prices" (
  seed: u32,
) {
  findings = findings_for(random_ledger(seed, steady))
  expect findings.shrinks.is_empty()
  for month in findings.months {
    if month.rated is some(rated) { expect rated.index == 100.0 and rated.causes.prices == 0 }
  }
}

// The weighed item has one unit price, and each size of any other has a price of its own.
fn shelf_price(_month: Int, item: Int, grams: Int) -> Int {
  if item == 4 { 2 * grams } else { 100 + grams * (item + 7) % 331 }
}

test "if every package keeps its price, the index is exactly flat whichever sizes are bought" (
  seed: u32,
) {
  all = samples.entries(ledger_of_sizes(seed, shelf_price))

  // The rule leaves out what's listed as shrunk, and packages that are taken for weighed goods.
  var left_out = Set.of(measure(journal.of(all), 1, none).shrinks.map(shrink => shrink.label))
  for History { product, purchases } in plain.histories(all) {
    if product.label != "item 4" and not shrinkage.is_packaged(purchases) {
      left_out.add(product.label)
    }
  }

  kept = all.filter(entry => entry.goods is not none and not left_out.has(entry.label))
  for month in measure(journal.of(kept), 1, none).months {
    if month.rated is some(rated) { expect rated.index == 100.0 and rated.causes.prices == 0 }
  }
}

test "however many sizes are bought, each item is counted once" (seed: u32) {
  rows = ledger_of_sizes(seed, shelf_price)
  items_in = Map.of(findings_for(rows).months, month => {
    own = rows.lines().filter(row => row.starts_with("2023/{month.when.month}/"))
    (month.when, Set.of(own.filter_map(row => row.split(',').get(1).map(item => "{item}"))))
  })

  for month in findings_for(rows).months {
    items = items_in.get(month.when) else panic("it's listed")
    expect month.product_count == items.size
    if month.rated is not none {
      expect items_in.any(
        (when, other) => when != month.when and items.intersection(other).size >= 3
      )
    }
  }
}

test "if every price moves together, the index moves with them" (seed: u32) {
  all = indexes(
    findings_for(
      random_ledger(seed, (month, item, kind) => steady(month, item, kind) * (10 + month))
    )
  )
  january = YearMonth { year: 2023, month: 1 }
  for (when, index) in all {
    expected =
      100.0 * F64(10 + january.months_until(when)) / F64(10 + january.months_until(all[0].0))
    expect index.is_near(expected, 1e-9)
  }
}

// Says what's taken to be sold by weight, and which sizes are listed as shrunk.
fn verdicts(rows: Str) -> List<Text> {
  var all = List<Text>()
  for History { product, purchases } in plain.histories(samples.entries(rows)) {
    name = "{product.label} in {product.unit.text()}"
    if not shrinkage.is_packaged(purchases) { all.push("{name} is weighed") }
    for shrink in shrinkage.find(product, purchases) {
      all.push("{name}: {samples.sizes_of(shrink)}")
    }
  }

  all
}

test "a month that shares too few items is unrated, and moves no other but by a verdict" (
  seed: u32,
) {
  for rows in [random_ledger(seed, erratic), ledger_of_sizes(seed, erratic)] {
    var thin = "2022-06-01,item 2,1個,1,5\n2022-06-01,item 3,1m,1,5\n"
    for row in ["2022-06-01,item 0,1kg,1,999999\n", "2022-06-01,item 1,1kg,1,1\n"] {
      if verdicts("{thin}{row}{rows}") == verdicts(rows) { thin.add(row) }
    }

    with_thin = findings_for("{thin}{rows}")
    expect with_thin.months[0].rated is none
    expect with_thin.months[1..] == findings_for(rows).months
  }
}

test "an unrated month helps to decide whether a package shrank" {
  rows = """
    2024-01-01,ham,500g,1,200
    2024-01-01,milk,1L,1,200
    2024-01-01,eggs,10個,1,200
    2024-01-01,rice,5kg,1,200
    2024-02-01,ham,400g,1,200
    2024-02-01,milk,1L,1,200
    2024-02-01,eggs,10個,1,200
    2024-02-01,rice,5kg,1,200

    """
  expect indexes(findings_for(rows))[1].1.is_near(100.0 * F64(1.25).pow(0.25), 1e-9)

  // The old size is still on sale in June.
  with_thin = findings_for("{rows}2024-06-01,ham,500g,1,200")
  expect with_thin.shrinks.is_empty()
  expect with_thin.months.map(month => month.rated?.index) == [100.0, 100.0, none]
}

test "the order of the rows makes no difference to the months" (seed: u32) {
  rows = random_ledger(seed, erratic)
  expect findings_for(rows).months == findings_for(rows.lines().reversed().join("\n")).months
}

test "the order of a day's rows makes no difference to the months or the shrinks" (seed: u32) {
  var rng = random.new(seed)
  rows = ledger_of_sizes(seed, (_, _, _) => rng.between(190, 210))
  var shuffled = rows.lines()
  rng.shuffle(edit shuffled)
  expect findings_for(rows) == findings_for(shuffled.join("\n"))
}

test "from any base, the index tells one story and the causes add up" (seed: u32, pick: u8) {
  rows = random_ledger(seed, erratic)
  usual = indexes(findings_for(rows))
  if usual.is_empty() { return }
  (base, base_index) = usual[Int(pick) % usual.size]
  rebased = findings_for(rows, base)
  expect indexes(rebased).size == usual.size
  for at, (_, index) in indexes(rebased) {
    expect index.is_near(100.0 * usual[at].1 / base_index, 1e-9)
  }

  base_month = rebased.months.first_where(month => month.when == base) else panic("it's listed")
  for month in rebased.months {
    Causes { prices, quantity, other } = (month.rated else continue).causes
    expect prices + quantity + other == month.spent - base_month.spent
  }
}

test "Prices is the index's share of the yen for items that another rated month bought too" (
  seed: u32,
) {
  for rows in [random_ledger(seed, erratic), ledger_of_sizes(seed, erratic)] {
    rated = findings_for(rows).months.filter(month => month.rated is not none)
    var yen_by_month = Map.of(rated, month => (month.when, 0))
    for history in plain.histories(samples.entries(rows)) {
      by_month = history.purchases.group_by(purchase => plain.month_of(purchase))
      if by_month.count((when, _) => yen_by_month.has(when)) < 2 { continue }
      for when, edit yen in yen_by_month {
        yen += by_month.get(when)?.sum(purchase => Int(purchase.yen)) else 0
      }
    }

    for month in rated {
      Rated { index, causes: of_change } = month.rated else panic("it's rated")
      yen = F64(yen_by_month.get(month.when) else panic("it's rated"))
      expect (F64(of_change.prices) - (yen - yen * 100.0 / index)).abs() < 0.501
    }
  }
}

test "a sound ledger gets a report, however odd its rows are" (seed: u32, min_shared: UpTo4) {
  var rng = random.new(seed)
  entries = samples.entries(samples.odd_rows(edit rng))
  findings = measure(journal.of(entries), min_shared, none) catch :too_large(_) {
    expect entries.any(entry => is_absurd(entry))
    return
  }

  (_, below_headline) = report.text(findings).cut_text("\n\n")
  lines = (below_headline else "").lines()
  for (when, spent) in plain.totals(entries) {
    cells = lines.filter(line => line.starts_with("{when} ")).map(line => line.words().get(1))
    expect cells == [spent.text().with_commas()[..]]
  }
}

type UpTo4 = Int where 1 <= it <= 4

fn is_absurd(entry: Entry) -> Bool {
  entry.yen > 1_000_000_000
    or (entry.goods is some(goods) and max(goods.size.amount, goods.count) > 1_000_000_000)
}

test "shrinks are listed oldest first" {
  rows = """
    2024-01-01,bread,500g,1,200
    2024-04-01,bread,450g,1,200
    2024-01-01,ham,500g,1,200
    2024-02-01,ham,450g,1,200
    2024-01-01,jam,500g,1,200
    2024-03-01,jam,450g,1,200
    """
  expect findings_for(rows).shrinks.map(shrink => shrink.label) == ["ham", "jam", "bread"]
}

test "buying 1.1 packages in place of one doesn't move the index" {
  rows = """
    2024-01-01,milk,1L,1,200
    2024-01-01,eggs,10個,1,200
    2024-01-01,rice,5kg,1,200
    2024-01-01,ham,200g,1,200
    2024-02-01,milk,1L,1,200
    2024-02-01,eggs,10個,1,200
    2024-02-01,rice,5kg,1,200
    2024-02-01,ham,300g,{each("1,200", "1.1,220")}
    """
  expect findings_for(rows).months.map(month => month.rated?.index) == [100.0, 100.0]
}
