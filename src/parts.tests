import random
import ./links
import ./pairs
import ./samples

// The plain version of one product's levels. Every other product's prices are held still, which
// leaves the weights as they were, and the months go through the usual averaging.
fn levels_alone(product: Size, months: [Basket], product_of: [u32], all: Links) -> List<F64?> {
  var alone = copy months
  for edit month in alone {
    for at, variety in month.varieties {
      if product_of[variety] != product { month.lines[at].log_price = 0.0 }
    }
  }

  geks.log_levels(all, pairs.total_changes(alone, product_of.size, all))
}

fn weighted(levels: [F64?], weights: [F64]) -> F64 {
  List.filled_by(levels.size, at => (levels[at] else 0.0) * weights[at]).sum()
}

type UpTo16 = Int where 1 <= it <= 16

test "a part is what the usual averaging makes of one product's terms, and the parts add up" (
  seed: u32,
  month_count: UpTo16,
  variety_count: UpTo16,
) {
  var rng = random.new(seed)
  product_of = samples.random_products(edit rng, variety_count)
  months = List.filled_by(month_count, _ => samples.random_month(edit rng, product_of))
  all = links.of(months, product_of, rng.between(1, 4))
  levels = geks.log_levels(all, pairs.total_changes(months, variety_count, all))
  var weights = List.filled(month_count, 0.0)
  for _ in 0..12 {
    (from, to) = (rng.below(month_count), rng.below(month_count))
    if levels[from] is none or levels[to] is none { continue }
    weights[from] -= 0.25
    weights[to] += 0.25
  }

  parts = by_product(months, product_of, variety_count, all, weights)
  expect (parts.sum() - weighted(levels, weights)).abs() < 1e-12
  for product, part in parts {
    expect (part - weighted(levels_alone(product, months, product_of, all), weights)).abs() < 1e-12
  }
}

test "a product that neither month bought has a part, if it links them, but other groups' don't" {
  rows = """
    2024-01-01,bread,6枚,1,100
    2024-02-01,bread,6枚,9,900
    2024-02-01,melon,1個,1,500
    2024-03-01,melon,1個,1,1500
    2024-03-01,milk,1L,1,200
    2024-04-01,milk,1L,3,600
    2024-05-01,tea,1L,1,100
    2024-06-01,tea,1L,1,900
    """
  weights = [-1.0, 0.0, 0.0, 1.0, 0.0, 0.0]
  parts = by_product(samples.baskets_of(rows), [0, 1, 2, 3], 4, samples.links_of(rows, 1), weights)
  expect parts[1].is_near(F64(3).ln(), 1e-12)
  expect [parts[0], parts[2], parts[3]] == [0.0, 0.0, 0.0]
}
