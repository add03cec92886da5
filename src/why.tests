// Tries the rules for `--why` in NOTES.md on whole ledgers.
import random
import ./samples { one_of }
import ./why_report

// Three years, with thin and missing months. Item 0 is weighed, at one unit price. Item 1 comes in
// two sizes that each keep their price. The others' prices are erratic.
fn random_rows(edit rng: random.Rng) -> List<Text> {
  var rows = List<Text>()
  for size in ["200g,1,150", "200g,1,150", "1kg,1,500", "1kg,1,500"] {
    rows.push("2021/1/1,item 1,{size},\n")
  }

  for month in 0..36 {
    day = "{2022 + month / 12}/{month % 12 + 1}/1"
    if rng.chance(0.2) { rows.push("{day},gas,,,{rng.below(9000)},bills\n") }
    for _ in 0..rng.below(12) {
      (item, count) = (rng.below(8), rng.between(1, 50))
      grams = match item {
        0 => rng.between(200, 600)
        1 => [200, 1000][rng.below(2)]
        else => 500
      }

      price = match item {
        0 => 3 * grams
        1 => if grams == 200 { 150 } else { 500 }
        else => 10 * rng.between(10, 14)
      }

      category = one_of(edit rng, ["", "a", "b", "c"])
      rows.push("{day},item {item},{grams}g,{count},{price * count},{category}\n")
    }
  }

  rows
}

fn random_question(edit rng: random.Rng) -> Question {
  from = YearMonth { year: 2022, month: rng.between(1, 12) }
  to = from.plus_months(rng.between(1, 24)) else panic("it's in range")
  Question {
    periods: if rng.chance(0.6) {
      :years(2022, rng.between(2023, 2024))
    } else {
      :months(from, to)
    },
    top: rng.between(1, 7),
    min_shared: rng.between(1, 3),
    base: none,
  }
}

fn expect_points_to_add_up(found: Answer) {
  expect found.items.sum(item => item.points) + (found.others else 0) == found.total
  expect found.categories.map(all => all.sum(category => category.points)) == found.total
}

test "the items' points add up to the total, and so do the categories'" (seed: u32) {
  var rng = random.new(seed)
  sheet = samples.sheet(random_rows(edit rng))
  found = answer(sheet, random_question(edit rng)) catch NoRatedPair(_) { return }
  expect_points_to_add_up(found)
  expect (F64(found.total) / 100.0 - (found.index - 100.0)).abs() < 0.005_001
}

test "an item whose unit prices never change gets no points, however much is bought" (seed: u32) {
  var rng = random.new(seed)
  sheet = samples.sheet(random_rows(edit rng))
  question = Question { ..random_question(edit rng), top: 8 }
  found = answer(sheet, question) catch NoRatedPair(_) { return }
  expect found.others is none
  expect not found.items.any(item => item.product.label is "item 0" | "item 1")
}

test "the figures are what the monthly report shows, with its base at each earlier month" (
  seed: u32,
) {
  var rng = random.new(seed)
  (sheet, question) = (samples.sheet(random_rows(edit rng)), random_question(edit rng))
  all = journal.of(sheet.entries)
  shown = question.periods.pairs().filter_map(((from, to)) => {
    monthly = inflation.measure(all, question.min_shared, from) catch :no_such_base(_)
        | :unrated_base(_) {
      return none
    }

    monthly.months.first_where(month => month.when == to)?.rated
  })

  if shown.is_empty() {
    expect answer(sheet, question) fails NoRatedPair { .. }
    return
  }

  found = answer(sheet, question)
  expect found.pair_count == shown.size
  expect found.index.is_near((shown.sum(each => each.index.ln()) / F64(shown.size)).exp(), 1e-12)
  expect shown.size > 1 or found.index == shown[0].index
  expect found.causes == Causes {
    prices: shown.sum(each => each.causes.prices),
    quantity: shown.sum(each => each.causes.quantity),
    other: shown.sum(each => each.causes.other),
  }
}

// Rows for new items, each in one month. One has the name of an old item, in another unit.
fn one_off_rows(edit rng: random.Rng, months: [YearMonth]) -> List<Text> {
  var rows = List<Text>()
  for (item, unit) in [("a fridge", "台"), ("item 3", "袋"), ("item 35", "g"), ("tv", "個")] {
    when = months[rng.below(months.size)]
    for _ in 0..rng.between(1, 4) {
      yen = [1, 150_000, 9_007_199_254_740_993, Int.max_value()][rng.below(4)]
      rows.push("{when}-{rng.between(10, 28)},{item},{rng.between(1, 3)}{unit},1,{yen},\n")
    }
  }

  rows
}

test "items that were bought in just one month never change Prices, in either report" (seed: u32) {
  var rng = random.new(seed)
  (rows, question) = (random_rows(edit rng), random_question(edit rng))
  sheet = samples.sheet(rows)
  before = inflation.measure(journal.of(sheet.entries), question.min_shared, none).months
  with_more = samples.sheet(rows + one_off_rows(edit rng, before.map(month => month.when)))
  after = inflation.measure(journal.of(with_more.entries), question.min_shared, none).months
  expect after.map(month => month.rated.map(r => (r.index, r.causes.prices, r.causes.other)))
    == before.map(month => month.rated.map(r => (r.index, r.causes.prices, r.causes.other)))

  found = answer(sheet, question) catch NoRatedPair(_) { return }
  expect answer(with_more, question).causes.prices == found.causes.prices
}

test "neither the base nor the order of the rows makes any difference" (seed: u32) {
  var rng = random.new(seed), rows = random_rows(edit rng)
  question = random_question(edit rng)
  found = answer(samples.sheet(rows), question) catch NoRatedPair(_) { return }
  rng.shuffle(edit rows)
  sheet = samples.sheet(rows)
  rated = inflation.measure(journal.of(sheet.entries), question.min_shared, none).months
    .filter(month => month.rated is not none)
  expect answer(sheet, Question { ..question, base: rated[rng.below(rated.size)].when }) == found
}

test "however odd the rows are, the points add up unless the figures are too large" (seed: u32) {
  var rng = random.new(seed)
  sheet = samples.sheet(samples.odd_rows(edit rng).lines().map(row => "{row},{rng.below(3)}\n"))
  months = journal.of(sheet.entries).months.map(month => month.when)
  if months.size < 2 { return }
  periods = Periods.months(months[0], months[rng.between(1, months.size - 1)])
  found = answer(sheet, Question { periods, top: 2, min_shared: 1, base: none }) catch e {
    expect e is NoRatedPair(_) | Refusal(:too_large(_))
    return
  }

  expect_points_to_add_up(found)
  expect not why_report.text(found).contains("NaN")
}

test "an absurd month doesn't refuse a question about others, whatever the base" {
  sheet = samples.sheet([
    "2024-01-01,salt,1g,1000000000,1,\n",
    "2024-02-01,salt,1g,1,1000000000,\n",
    "2024-03-01,salt,1g,1,1100000000,\n",
  ])
  [january, february, march] = [1, 2, 3].map(month => YearMonth { year: 2024, month }) else return
  question = Question {
    periods: :months(february, march),
    top: 1,
    min_shared: 1,
    base: each(january, march),
  }

  expect answer(sheet, question).total == 1000
  expect answer(sheet, Question {
    ..question,
    periods: :months(january, march),
  }) fails Refusal.too_large(march)
}
