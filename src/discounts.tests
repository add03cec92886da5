import random
import ./inflation
import ./journal
import ./samples { one_of }

// Gives each row's yen, after the discounts.
fn yen_in(rows: Str) -> List<Int> {
  take_off(Sheet { entries: samples.entries(rows) }).entries.map(entry => entry.yen)
}

// The same for rows of item, size, count and yen, between spaces, that are all on one day.
fn on_one_day(rows: Str) -> List<Int> {
  yen_in(rows.words().map(row => "2024-01-06,{row}\n").join(""))
}

test "a discount comes off the item that it names, wherever it's written" {
  expect on_one_day("pork,500g,1,1000 milk,1L,1,200 pork,,,-300") == [700, 200, 0]
  expect on_one_day("ＰＯＲＫ,,9,△300 pork,,many,-50 Pork,500g,1,1000") == [0, 0, 650]
}

test "every other row stays as it is" {
  rows = """
    2024-01-06,milk,1L,2,400
    2024-01-06,milk,1L,1,-200
    2024-01-06,milk,,,150
    2024-01-06,points,,,-120
    2024-01-06,,,,-7
    2024-01-07,milk,,,-50
    2024-02-06,milk,,,-51
    2025-01-06,milk,,,-52
    2024-01-06,gas,,,8000
    2024-01-06,gas,,,-500
    2024-01-06,tea,1L,1,0
    2024-01-06,tea,1L,1,-90
    2024-01-06,tea,,,-10
    """
  expect take_off(Sheet { entries: samples.entries(rows) }).entries == samples.entries(rows)
  expect yen_in("").is_empty()
}

test "a return or a free row takes no share" {
  expect on_one_day("milk,1L,1,-200 milk,1L,1,0 milk,1L,2,400 milk,,,-300") == [-200, 0, 100, 0]
}

test "a discount keeps what's left once its purchases are free" {
  expect on_one_day("tofu,300g,1,80 tofu,,,-80") == [0, 0]
  expect on_one_day("tofu,300g,1,80 tofu,150g,1,50 tofu,,,-100 tofu,,,-45") == [0, 0, 0, -15]
}

test "several purchases share a discount in proportion to their yen, whatever their units" {
  expect on_one_day("milk,1L,1,200 milk,1L,1,200 milk,,,-200") == [100, 100, 0]
  expect on_one_day("rice,5kg,1,2200 rice,,,-340 rice,2kg,1,1200") == [1980, 0, 1080]
  expect on_one_day("tomato,1袋,1,300 tomato,500g,1,600 tomato,,,-90") == [270, 540, 0]
}

test "a tenth off is a tenth off each size, even if no row's tenth is whole" {
  expect on_one_day("tea,1L,1,105 tea,2L,1,205 tea,1L,1,105 tea,2L,1,205 tea,,,-62")
    == [95, 185, 94, 184, 0]
}

test "an odd yen goes by the rows' cells, and not by their order" {
  expect on_one_day("tea,1L,1,100 tea,2L,1,100 tea,,,-1") == [100, 99, 0]
  expect on_one_day("tea,2L,1,100 tea,1L,1,100 tea,,,-1") == [99, 100, 0]

  entries = samples.entries("2024-01-06,tea,1L,1,100\n".repeat(2) + "2024-01-06,tea,,,-1")
  (categories, yen) = each((["a", "b", ""], [100, 99, 0]), (["b", "a", ""], [99, 100, 0]))
  lowered = take_off(Sheet { entries, categories: categories.map(cell => Text(cell)) })
  expect lowered.entries.map(entry => entry.yen) == yen
}

test "yen that add up beyond 64 bits are still shared exactly" {
  most = Int.max_value()
  (purchase, discount) = ("salt,1g,1,{most} ", "salt,,,-{most} ")
  expect on_one_day(purchase.repeat(4) + discount.repeat(2))
    == [most / 2 + 1, most / 2, most / 2 + 1, most / 2, 0, 0]
  expect on_one_day("salt,1g,1,5 {discount.repeat(3)}") == [0, 5 - most, -most, -most]
}

// A few items on a few days, so that many rows have the same name and date. `amounts` has the yen
// to choose from.
fn random_rows(edit rng: random.Rng, amounts: [Int]) -> List<Text> {
  List.filled_by(rng.below(60), _ => {
    date = one_of(edit rng, ["2024-01-01", "2024-01-31", "2024-02-01", "2025-01-01"])
    item = one_of(edit rng, ["tea", "Tea", "ｔｅａ", "rice", "rice cake"])
    size = one_of(edit rng, ["", "", "", "500g", "500g", "450g", "1袋"])
    yen = amounts[rng.below(amounts.size)]
    "{date},{item},{size},{rng.between(1, 2)},{yen},{one_of(edit rng, ["", "a", "b"])}\n"
  })
}

const everyday: List<Int> = [200, 200, 200, 199, 333, 1, 0, -1, -37, -37, -200]
const absurd: List<Int> = [Int.max_value(), -Int.max_value(), 1 << 62, -(1 << 62), 7, -3]

test "each purchase is within a yen of its share of its own item's discounts, and of no others" (
  seed: u32,
) {
  var rng = random.new(seed)
  written = samples.sheet(random_rows(edit rng, if rng.chance(0.8) { everyday } else { absurd }))
  lowered = take_off(written)
  expect lowered.categories == written.categories
  for at, was in written.entries {
    now = lowered.entries[at]
    expect now == Entry { ..was, yen: now.yen }

    is_alike = written.entries.map(
      other => other.date == was.date and typed.name(other.label) == typed.name(was.label)
    )
    var paid: Yen = 0, off: Yen = 0, moved: Yen = 0
    for other_at, other in written.entries {
      if not is_alike[other_at] { continue }
      if other.goods is not none and other.yen > 0 { paid += other.yen }
      if other.goods is none and other.yen < 0 { off -= other.yen }
      moved += Yen(lowered.entries[other_at].yen) - other.yen
    }

    expect moved == 0
    if was.goods is not none and was.yen > 0 {
      left = max(paid - off, 0)
      expect left.mul_div(was.yen, paid, :floor) == now.yen
        or left.mul_div(was.yen, paid, :ceiling) == now.yen
    } else if was.goods is none and was.yen < 0 and paid > 0 {
      expect was.yen <= now.yen <= 0 and (now.yen == 0 or off > paid)
    } else {
      expect now == was
    }
  }
}

// Returns each row's cells as they're matched, in sorted order. What's left of a discount may be on
// any of its rows, so those with no size are left out.
fn sized_rows(sheet: Sheet) -> List<Text> {
  cells = sheet.categories else panic("it has the column")
  var rows = List<Text>()
  for at, Entry { date, yen, goods, .. } in sheet.entries {
    Goods { item, size, count } = goods else continue
    rows.push("{date},{item},{size.text()},{count},{yen},{cells[at]}")
  }

  rows.sorted()
}

test "the order of the rows changes no purchase's yen, in any category" (seed: u32) {
  var rng = random.new(seed), rows = random_rows(edit rng, everyday)
  expected = sized_rows(take_off(samples.sheet(rows)))
  rng.shuffle(edit rows)
  expect sized_rows(take_off(samples.sheet(rows))) == expected
}

test "a steady tenth off keeps the index flat, whatever is bought with it" (seed: u32) {
  var rng = random.new(seed), rows = List<Text>()
  for month in 1..=6 {
    for _ in 0..rng.between(1, 8) {
      (date, count) = ("2024/{month}/{rng.between(1, 2)}", rng.between(1, 3))
      (size, price) = [("200g", 105), ("1kg", 415), ("1袋", 95)][rng.below(3)]
      rows.push("{date},tea,{size},{count},{price * count},\n".repeat(2))
      rows.push("{date},tea,,,{-price * count / 5},\n")
    }
  }

  rng.shuffle(edit rows)
  found = inflation.measure(journal.of(take_off(samples.sheet(rows)).entries), 1, none)
  expect found.months.all(month => (month.rated?.index else 100.0) == 100.0)
  expect found.months.all(month => (month.rated?.causes.other else 0) == 0)
}
