import random
import ./samples

test "an item in two kinds of unit isn't shared" {
  expect not samples.links_of("2024-01-01,tomato,500g,1,300\n2024-02-01,tomato,500ml,1,900", 1)
    .has(0, 1)
}

// The plain version, one pair of months at a time.
fn shared_count(a: Basket, b: Basket) -> Size {
  shared = a.lines.filter(line => b.lines.any(other => other.variety == line.variety))
  Set.of(shared.map(line => line.product)).size
}

type UpTo30 = Int where 0 <= it <= 30

test "two months are linked just if they share enough products" (seed: u32, variety_count: UpTo30) {
  var rng = random.new(seed)
  months = samples.random_baskets(edit rng, each(0, 1, 9, 64, 70), variety_count)
  counts = months.map(a => months.map(b => shared_count(a, b)))
  for min_shared in [1, 2, 3, rng.between(4, 20), Int.max_value()] {
    all = of(months, variety_count, min_shared)
    for a in 0..months.size {
      expected = List.filled_by(months.size, b => a != b and counts[a][b] >= min_shared)
      expect List.filled_by(months.size, b => all.has(a, b)) == expected
      expect all.count(a) == expected.count(is_linked => is_linked)
    }
  }
}
