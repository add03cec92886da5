import random
import ./samples { UpTo30 }

test "an item in two kinds of unit isn't shared" {
  expect not samples.links_of("2024-01-01,tomato,500g,1,300\n2024-02-01,tomato,500ml,1,900", 1)
    .has(0, 1)
}

// The plain version, one pair of months at a time.
fn shared_count(a: Basket, b: Basket, product_of: [u32]) -> Size {
  shared = a.varieties.filter(variety => b.varieties.has(variety))
  Set.of(shared.map(variety => product_of[variety])).size
}

test "two months are linked just if they share enough products" (seed: u32, variety_count: UpTo30) {
  var rng = random.new(seed)
  product_of = samples.random_products(edit rng, variety_count)
  months = List.filled_by(each(0, 1, 9, 64, 70), _ => samples.random_month(edit rng, product_of))
  counts = months.map(a => months.map(b => shared_count(a, b, product_of)))
  for min_shared in [1, 2, 3, rng.between(4, 20), Int.max_value()] {
    all = of(months, product_of, min_shared)
    for a in 0..months.size {
      expected = List.filled_by(months.size, b => a != b and counts[a][b] >= min_shared)
      expect List.filled_by(months.size, b => all.has(a, b)) == expected
      expect all.count(a) == expected.count(is_linked => is_linked)
    }
  }
}
