import random
import ./baskets { Basket }
import ./links { MinShared }
import ./pairs
import ./samples { plain_change }

type MonthCount = Int where 2 <= it <= 12

// Each month buys each of eight items with this chance, at any price and in any quantity.
fn random_rows(seed: u32, month_count: Size, chance: F64) -> Text {
  var rng = random.new(seed), rows = ""
  for at in 0..month_count {
    day = "{2024 + at / 12}/{at % 12 + 1}/1"
    rows.add("{day},rent,,,1\n")
    for item in 0..8 {
      if not rng.chance(chance) { continue }
      rows.add("{day},{item},1g,{rng.between(1, 9)},{rng.between(100, 900)}\n")
    }
  }

  rows
}

fn levels_of(rows: Str, min_shared: MinShared) -> List<F64?> {
  (all, variety_count) =
    (samples.links_of(rows, min_shared), samples.varieties_of(rows).product_of.size)
  log_levels(all, pairs.total_changes(samples.baskets_of(rows), variety_count, all))
}

test "with every pair linked, a change is the mean of all routes through a third month" (
  seed: u32,
  month_count: MonthCount,
) {
  rows = random_rows(seed, month_count, 1.0)
  months = samples.baskets_of(rows)
  levels = levels_of(rows, 3).map(level => level else panic("every month is rated"))
  for from in 0..month_count {
    for to in 0..month_count {
      var total = 0.0
      for via in 0..month_count {
        total += plain_change(months, from, via) + plain_change(months, via, to)
      }

      expect (levels[to] - levels[from]).is_near(total / F64(month_count), 1e-12)
    }
  }
}

test "with gaps, each level is the mean of what its linked months say" (
  seed: u32,
  month_count: MonthCount,
) {
  rows = random_rows(seed, month_count, 0.5)
  (months, all) = (samples.baskets_of(rows), samples.links_of(rows, 3))
  levels = levels_of(rows, 3)
  expect levels.map(level => level is not none) == rating.rated_months(all)
  for month, maybe_level in levels {
    level = maybe_level else continue
    var total = 0.0, links = 0.0
    for other, other_level in levels {
      if not all.has(other, month) { continue }
      total += (other_level else panic("it's linked")) + plain_change(months, other, month)
      links += 1.0
    }

    expect level.is_near(total / links, 1e-12)
  }
}

test "months with nothing in common are compared through the months between" {
  levels = levels_of(
    """
      2024-01-01,mikan,1kg,1,100
      2024-04-01,mikan,1kg,1,200
      2024-04-01,melon,1個,1,500
      2024-07-01,melon,1個,1,1500
      """,
    1,
  )
  expect levels.map(level => level.map(log => log.exp().to_fixed(9)) else "unrated")
    == ["1.000000000", "2.000000000", "6.000000000"]
}

test "a sale that she stocks up in leaves no lasting mark, as it would on a chained index" {
  levels = levels_of(
    """
      2024-01-01,oil,1L,2,800
      2024-01-01,rice,5kg,1,2000
      2024-02-01,oil,1L,20,4000
      2024-02-01,rice,5kg,1,2000
      2024-03-01,oil,1L,1,400
      2024-03-01,rice,5kg,1,2000
      2024-04-01,oil,1L,2,800
      2024-04-01,rice,5kg,1,2000
      """,
    2,
  )
  expect levels[1] is some(sale) and sale < -0.2
  expect levels[3] is some(after) and after.is_near(0.0, 1e-12)
}

// The plain version, which factors the whole matrix.
fn plain_levels(all: Links, months: [Basket]) -> List<F64?> {
  is_rated = rating.rated_months(all)
  var levels = List<F64?>.filled(is_rated.size, none), rated = List<Size>()
  for month, has_rating in is_rated {
    if has_rating { rated.push(month) }
  }

  first = rated.first() else return levels
  unknowns = rated[1..]

  // Each unknown level has an equation:
  //   links × its level - the linked months' levels = the changes from the linked months.
  var matrix = List<List<F64>>(), changes = List<F64>()
  for at, month in unknowns {
    linked = rated.filter(other => all.has(other, month))
    changes.push(linked.sum(other => plain_change(months, other, month)))
    var row = unknowns[..at].map(other => if all.has(other, month) { -1.0 } else { 0.0 })

    row.push(F64(linked.size))
    matrix.push(row)
  }

  levels[first] = 0.0
  for at, level in solve(matrix, changes) { levels[unknowns[at]] = level }
  levels
}

// Solves `matrix × result = values` by Cholesky's method. The matrix has to be symmetric and
// positive definite, and each of its rows stops at the diagonal.
fn solve(take matrix: List<List<F64>>, take values: List<F64>) -> List<F64> {
  require matrix.size == values.size

  for i in 0..matrix.size {
    factor_row(matrix[..i], edit matrix[i])
    values[i] = (values[i] - math.dot(matrix[i][..i], values[..i])) / matrix[i][i]
  }

  for i in reverse 0..matrix.size {
    values[i] /= matrix[i][i]
    for j in 0..i { values[j] -= matrix[i][j] * values[i] }
  }

  values
}

// Turns a row of the matrix into that row of its triangular factor, given the factor's rows above.
fn factor_row(above: [List<F64>], edit row: [F64]) {
  require row.size == above.size + 1

  for j, other in above {
    row[j] = (row[j] - math.dot(row[..j], other[..j])) / other[j]
  }

  last = above.size
  pivot = row[last] - math.dot(row[..last], row[..last])
  if not (pivot > 0.0) {
    panic("a chain of links joins every rated month to the first")
  }

  row[last] = pivot.sqrt()
}

test "sharing the factor's rows gives exactly the plain version's levels" (seed: u32, extra: u8) {
  rows = random_rows(seed, 2 + Int(extra % 80), each(0.3, 0.6, 0.8, 1.0))
  expect levels_of(rows, 3) == plain_levels(samples.links_of(rows, 3), samples.baskets_of(rows))
}
