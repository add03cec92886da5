import random
import ./samples { UpTo30 }
import ./links

test "a comparison weights the shared products by spending, and ignores the rest" {
  rows = """
    2024-01-01,rice,1kg,3,1500
    2024-01-01,milk,1L,2,500
    2024-01-01,strawberry,300g,9,5400
    2024-07-01,rice,1kg,1,1000
    2024-07-01,milk,1L,5,1000
    2024-07-01,watermelon,1個,2,4000
    """
  totals = total_changes(samples.baskets_of(rows), 4, samples.links_of(rows, 2))

  // Rice doubled, with shares of 3/4 and 1/2. Milk fell by a fifth, with shares of 1/4 and 1/2.
  expected = 0.625 * F64(2).ln() + 0.375 * F64(0.8).ln()
  expect totals[1].is_near(expected, 1e-14) and totals[0].is_near(-expected, 1e-14)
  expect total_changes(samples.baskets_of(rows), 4, samples.links_of(rows, 3)) == [0.0, 0.0]
}

fn expect_plain_totals(seed: u32, month_count: Size, variety_count: Size) {
  var rng = random.new(seed)
  product_of = samples.random_products(edit rng, variety_count)
  months = List.filled_by(month_count, _ => samples.random_month(edit rng, product_of))
  all = links.of(months, product_of, rng.between(1, 3))
  totals = total_changes(months, variety_count, all)
  expect totals.size == month_count
  for month, total in totals {
    linked = List.filled_by(month_count, other => other).filter(other => all.has(other, month))
    expect total == linked.sum(other => samples.plain_change(months, other, month))
  }
}

test "the vector code gives exactly the plain version's answers" (
  seed: u32,
  month_count: UpTo30,
  variety_count: UpTo30,
) {
  expect_plain_totals(seed, month_count, variety_count)
}

test "it does so over many years too" { expect_plain_totals(1, 300, 12) }

test "if no unit price changes, every total is zero, however many tiles there are" (seed: u32) {
  var rng = random.new(seed)
  product_of = samples.random_products(edit rng, 12)
  log_prices = product_of.map(_ => rng.normal())
  var months = List.filled_by(each(2, 9, 150), _ => samples.random_month(edit rng, product_of))
  for edit month in months {
    for at, variety in month.varieties { month.lines[at].log_price = log_prices[variety] }
  }

  totals = total_changes(months, product_of.size, links.of(months, product_of, 1))
  expect totals.all(total => total == 0.0)
}
