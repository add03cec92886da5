import random
import ./samples

type MonthCount = Int where 2 <= it <= 12

// Each month buys each of eight items with this chance, at any price and in any quantity.
fn random_pairs(seed: u32, month_count: MonthCount, chance: F64) -> Pairs {
  var rng = random.new(seed), rows = ""
  for month in 1..=month_count {
    rows.add("2024/{month}/1,rent,,,1\n")
    for item in 0..8 {
      if not rng.chance(chance) { continue }
      rows.add("2024/{month}/1,{item},1g,{rng.between(1, 9)},{rng.between(100, 900)}\n")
    }
  }

  samples.pairs_of(rows)
}

fn direct(all: Pairs, from: Size, to: Size) -> F64 {
  if from == to { 0.0 } else { all.between(from, to).log_change }
}

test "with every pair linked, a change is the mean of all routes through a third month" (
  seed: u32,
  month_count: MonthCount,
) {
  all = random_pairs(seed, month_count, 1.0)
  levels = log_levels(all, 3).map(level => level else panic("every month is rated"))
  for from in 0..month_count {
    for to in 0..month_count {
      var total = 0.0
      for via in 0..month_count { total += direct(all, from, via) + direct(all, via, to) }
      expect (levels[to] - levels[from]).is_near(total / F64(month_count), 1e-12)
    }
  }
}

test "with gaps, each level is the mean of what its linked months say" (
  seed: u32,
  month_count: MonthCount,
) {
  all = random_pairs(seed, month_count, 0.5)
  levels = log_levels(all, 3)
  expect levels.map(level => level is not none) == rating.rated_months(all, 3)
  for month, maybe_level in levels {
    level = maybe_level else continue
    var total = 0.0, links = 0.0
    for other, other_level in levels {
      if other == month or all.between(other, month).shared < 3 { continue }
      total += (other_level else panic("it's linked")) + direct(all, other, month)
      links += 1.0
    }

    expect level.is_near(total / links, 1e-12)
  }
}

test "months with nothing in common are compared through the months between" {
  levels = log_levels(
    samples.pairs_of("""
      2024-01-01,mikan,1kg,1,100
      2024-04-01,mikan,1kg,1,200
      2024-04-01,melon,1個,1,500
      2024-07-01,melon,1個,1,1500
      """),
    1,
  )
  expect levels.map(level => level.map(log => log.exp().to_fixed(9)) else "unrated")
    == ["1.000000000", "2.000000000", "6.000000000"]
}

test "a sale that she stocks up in leaves no lasting mark, as it would on a chained index" {
  levels = log_levels(
    samples.pairs_of("""
      2024-01-01,oil,1L,2,800
      2024-01-01,rice,5kg,1,2000
      2024-02-01,oil,1L,20,4000
      2024-02-01,rice,5kg,1,2000
      2024-03-01,oil,1L,1,400
      2024-03-01,rice,5kg,1,2000
      2024-04-01,oil,1L,2,800
      2024-04-01,rice,5kg,1,2000
      """),
    2,
  )
  expect levels[1] is some(sale) and sale < -0.2
  expect levels[3] is some(after) and after.is_near(0.0, 1e-12)
}
