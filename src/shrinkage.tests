import random
import ./samples
import ./typed

fn found_in(rows: Str) -> List<Shrink> { samples.varieties_of(rows).shrinks }

fn found(history: Str) -> Text {
  found_in(samples.history_rows(history)).map(shrink => samples.sizes_of(shrink)).join(", ")
}

test "a smaller package without a matching cut in price is found" {
  expect found("500g@200 450g@200") == "500 g > 450 g"
  expect found("500g@200 500g@200 450g@220") == "500 g > 450 g"
  expect found("1L@200 1L@200 900ml@188 900ml@188") == "1,000 ml > 900 ml"
  expect found("400g@200 400g@200 300g@199") == "400 g > 300 g"
  expect found("500g@200 500g@200 250g@200") == "500 g > 250 g"
  expect found("500g@200 500g@200 450g@200 450g@200 400g@200") == "500 g > 450 g, 450 g > 400 g"
}

test "a fair cut, a larger package or one that she chose isn't a shrink" {
  expect found("500g@200 500g@200 450g@180 450g@180") == ""
  expect found("450g@200 450g@200 500g@300 500g@300") == ""
  expect found("5kg@2000 5kg@2000 2kg@1000 2kg@1000") == ""
  expect found("400g@200 400g@200 299g@199") == ""
  expect found("500g@200 500g@200 450ml@200 450ml@200") == ""
}

test "a size that's still on sale hasn't shrunk, but old stock doesn't count" {
  expect found("500g@200 500g@200 450g@200 500g@200 500g@200") == ""
  expect found("500g@200 450g@200 500g@200 450g@200 500g@200 450g@200") == ""
  expect found("500g@200 500g@200 450g@200 500g@200 450g@200") == "500 g > 450 g"
}

test "a new size is compared with the one that it replaced" {
  expect found("5kg@2000 2kg@900 5kg@2000 2kg@900 4.5kg@2000 2kg@900 4.5kg@2000")
    == "5,000 g > 4,500 g"
  expect found("500g@200 500g@200 450g@200 450g@200 480g@250 480g@250") == "500 g > 450 g"
  expect found("500g@200 500g@200 100g@90 450g@200 450g@200") == "500 g > 450 g"
}

test "a sale neither hides a shrink nor makes one" {
  expect found("500g@200 500g@200 450g@150 450g@200 450g@200") == "500 g > 450 g"
  expect found("500g@200 500g@200 500g@120 450g@180 450g@180") == ""
}

test "buying two packages isn't taken for a rise in price" {
  expect found_in("2024-01-01,ham,500g,1,200\n2024-02-01,ham,500g,1,200\n2024-03-01,ham,450g,2,360")
    .is_empty()
}

test "meat that's sold by weight hasn't shrunk, though its price rises" {
  expect found("312g@400 290g@390") == ""
  var rng = random.new(each(0..5)), history = ""
  for at in 0..200 {
    grams = rng.between(250, 350)
    history.add("{grams}g@{grams * (100 + at) / 100} ")
  }

  expect found(history) == ""
}

test "a shrink is found whichever of a day's rows was written first" {
  earlier = "2024-01-01,ham,500g,1,200\n2024-02-01,ham,500g,1,200\n"
  (small, large) = ("2024-03-01,ham,450g,1,200\n", "2024-03-01,ham,1kg,1,380\n")
  expect found_in("{earlier}{small}{large}").size == 1
  expect found_in("{earlier}{large}{small}").size == 1
}

test "sizes that never repeat are packages only if there are at most three, at one price" {
  expect found("500g@200 480g@200 450g@200") == "500 g > 450 g"
  expect found("500g@200 480g@210 450g@200") == ""
  expect found("500g@200 480g@200 470g@200 450g@200") == ""
}

test "a shrink is found when the count has a fraction" {
  (count, yen) = each(("0.5", 100), ("0.55", 110), ("1.1", 220), ("2.3", 460))
  shrinks = found_in("2024-01-05,ham,500g,1,200\n2024-02-05,ham,450g,{count},{yen}")
  expect shrinks.map(shrink => samples.sizes_of(shrink)) == ["500 g > 450 g"]
}

test "of two old sizes that are equally near, the first is replaced, even if they have fractions" {
  expect found("900g@200 400g@200 900g@200 400g@200 600g@200 600g@200") == "900 g > 600 g"
  expect found("0.9g@200 0.4g@200 0.9g@200 0.4g@200 0.6g@200 0.6g@200") == "0.9 g > 0.6 g"
}

// Each is one package, as its size and its yen. Prices often match, and so do ratios of sizes.
fn random_packages(edit rng: random.Rng) -> List<(Int, Int)> {
  List.filled_by(rng.between(2, 7), _ => {
    ([400, 600, 900][rng.below(3)], [200, 200, 200, 300][rng.below(4)])
  })
}

// Says what's decided about packages that are bought 20 days apart. `scale` is the thousandths of a
// gram that a size of 1 is written as, and `counts` are in hundredths.
fn verdict(packages: [(Int, Int)], scale: Int, counts: [Int]) -> (Bool, List<Text>) {
  var purchases = List<Purchase>()
  for at, (size, yen) in packages {
    purchases.push(Purchase {
      day: 20 * at,
      yen: yen * counts[at] / 100,
      size: typed.Number.units(size * scale),
      count: typed.Number.units(10 * counts[at]),
    })
  }

  shrinks = find(Product { item: "ham", label: "ham", unit: :grams }, purchases)
  (is_packaged(purchases), shrinks.map(each => "{each.since}: {each.before.amount() / scale}"))
}

test "what shrank or is weighed doesn't depend on the counts, or on the scale of the sizes" (
  seed: u32,
) {
  var rng = random.new(seed)
  for _ in 0..50 {
    packages = random_packages(edit rng)
    ones = packages.map(_ => 100)
    whole = verdict(packages, 1000, ones)
    expect verdict(packages, 1000, packages.map(_ => rng.between(1, 500))) == whole
    expect verdict(packages, rng.between(1, 999), ones) == whole
  }
}

// Rows of ham in one size and at one price, on these days.
fn rows_on(days: [Int], grams: Int, yen: Int) -> Text {
  days.map(day => "{time.Date.from_day_number(20_000 + day)},ham,{grams}g,1,{yen}\n").join("")
}

fn sizes_found_in(rows: Str) -> List<Text> {
  found_in(rows).map(shrink => samples.sizes_of(shrink))
}

test "larger sizes that were only tried never hide a shrink, whenever they were tried" (seed: u32) {
  var rng = random.new(seed)
  var rows = rows_on(List.filled_by(10, at => 10 * at), 450, 158)
    + rows_on(List.filled_by(10, at => 300 + 10 * at), 400, 158)
  expected = found_in(rows)
  expect expected.size == 1

  // Each costs as much for a gram as the old size, so none can be a shrink of another.
  for grams in [675, 900, 1125] {
    (first, span) = (rng.between(1, 400), if rng.chance(0.3) { 90 } else { rng.between(0, 90) })
    rows.add(rows_on([first, first + span], grams, 158 * grams / 450))
  }

  expect found_in(rows) == expected
}

test "a size that was bought over more than 90 days replaced the old one for good" {
  (days, was) = each((90, 450), (91, 500))
  rows =
    rows_on([0, 10], 450, 158) + rows_on([20, 20 + days], 500, 180) + rows_on([200, 210], 400, 158)
  expect sizes_found_in(rows) == ["{was} g > 400 g"]
}

test "a smaller size can be only tried too, unless it's listed, and the nearest still wins" {
  expect found("500g@200 500g@200 300g@120 300g@120 450g@200 450g@200") == "500 g > 450 g"
  expect found("500g@200 500g@200 300g@200 300g@200 450g@200 450g@200") == "500 g > 300 g"
  expect found("450g@158 450g@158 500g@200 500g@200 480g@200 480g@200") == "500 g > 480 g"
}
