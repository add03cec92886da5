import random
import ./samples { baskets_of }

test "a comparison weights the shared products by spending, and ignores the rest" {
  all = compare(
    baskets_of("""
      2024-01-01,rice,1kg,3,1500
      2024-01-01,milk,1L,2,500
      2024-01-01,strawberry,300g,9,5400
      2024-07-01,rice,1kg,1,1000
      2024-07-01,milk,1L,5,1000
      2024-07-01,watermelon,1個,2,4000
      """),
    4,
  )

  // Rice doubled, with shares of 3/4 and 1/2. Milk fell by a fifth, with shares of 1/4 and 1/2.
  expected = 0.625 * F64(2).ln() + 0.375 * F64(0.8).ln()
  expect all.between(0, 1).shared == 2 and all.between(1, 0).shared == 2
  expect all.between(0, 1).log_change.is_near(expected, 1e-14)
  expect all.between(1, 0).log_change.is_near(-expected, 1e-14)
}

test "an item in two kinds of unit isn't shared" {
  all = compare(baskets_of("2024-01-01,tomato,500g,1,300\n2024-02-01,tomato,500ml,1,900"), 2)
  expect all.between(0, 1) == Comparison { shared: 0, log_change: 0.0 }
}

// The plain version of the vector code, one pair of months at a time.
fn plain_comparison(earlier: Basket, later: Basket) -> Comparison {
  var products = Set<Size>()
  var earlier_yen = 0.0, later_yen = 0.0, by_earlier = 0.0, by_later = 0.0
  for before in earlier.lines {
    after = later.lines.first_where(line => line.variety == before.variety) else continue
    change = after.log_price - before.log_price
    products.add(before.product)
    earlier_yen += before.yen
    later_yen += after.yen
    by_earlier += before.yen * change
    by_later += after.yen * change
  }

  shared = products.size
  if shared == 0 { return Comparison { shared, log_change: 0.0 } }
  Comparison { shared, log_change: (by_earlier / earlier_yen + by_later / later_yen) / 2.0 }
}

// Some months are empty and some are full. Prices fall on both sides of 1 yen, whose logarithm
// is 0. `product_of` gives each variety's product.
fn random_month(edit rng: random.Rng, product_of: [Size]) -> Basket {
  density = F64(rng.below(5)) / 4.0
  var lines = List<Line>()
  for variety, product in product_of {
    if not rng.chance(density) { continue }
    log_price = if rng.chance(0.2) { 0.0 } else { rng.normal() }
    lines.push(Line { product, variety, yen: F64(rng.between(1, 9999)), log_price })
  }

  Basket { lines }
}

type UpTo30 = Int where 0 <= it <= 30

test "the vector code gives exactly the plain version's answers" (
  seed: u32,
  month_count: UpTo30,
  variety_count: UpTo30,
) {
  var rng = random.new(seed)
  product_of = List.filled_by(variety_count, _ => Size(rng.below(variety_count))).sorted()
  months = List.filled_by(month_count, _ => random_month(edit rng, product_of))
  all = compare(months, variety_count)
  expect all.month_count() == month_count
  for later in 0..month_count {
    for earlier in 0..later {
      expect all.between(earlier, later) == plain_comparison(months[earlier], months[later])
    }
  }
}
