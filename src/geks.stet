// Averages the direct and indirect comparisons of months into one index, by the GEKS method.
//
// Direct comparisons disagree: January to February to March isn't quite January to March. So each
// month is given the level that is the mean of what its linked months say, each from its own level.
// If every pair is linked, that's the textbook mean over all routes through a third month. With
// seasonal gaps it's the least-squares fit to the links that exist, which takes a linear solve.
import math
import ./pairs { Pairs }
import ./rating { MinShared }

// Returns the logarithm of each month's price level, which is 0 for the first rated month.
pub fn log_levels(all: Pairs, min_shared: MinShared) -> List<F64?> {
  is_rated = rating.rated_months(all, min_shared)
  var levels = List<F64?>.filled(is_rated.size, none), rated = List<Size>()
  for month, has_rating in is_rated {
    if has_rating { rated.push(month) }
  }

  first = rated.first() else return levels
  unknowns = rated[1..]

  // Each unknown level has an equation:
  //   links × its level - the linked months' levels = the changes from the linked months.
  var matrix = List<List<F64>>(), changes = List<F64>()
  for at, month in unknowns {
    linked = rated.filter(other => rating.is_linked(all, other, month, min_shared))
    changes.push(linked.sum(other => all.between(other, month).log_change))
    var row = unknowns[..at].map(other => if rating.is_linked(all, other, month, min_shared) {
      -1.0
    } else {
      0.0
    })

    row.push(F64(linked.size))
    matrix.push(row)
  }

  levels[first] = 0.0
  for at, level in solve(matrix, changes) { levels[unknowns[at]] = level }
  levels
}

// Solves `matrix × result = values` by Cholesky's method. The matrix has to be symmetric and
// positive definite, and each of its rows stops at the diagonal.
fn solve(take matrix: List<List<F64>>, take values: List<F64>) -> List<F64> {
  require matrix.size == values.size

  for i in 0..matrix.size {
    factor_row(matrix[..i], edit matrix[i])
    values[i] = (values[i] - math.dot(matrix[i][..i], values[..i])) / matrix[i][i]
  }

  for i in reverse 0..matrix.size {
    values[i] /= matrix[i][i]
    for j in 0..i { values[j] -= matrix[i][j] * values[i] }
  }

  values
}

// Turns a row of the matrix into that row of its triangular factor, given the factor's rows above.
fn factor_row(above: [List<F64>], edit row: [F64]) {
  require row.size == above.size + 1

  for j, other in above {
    row[j] = (row[j] - math.dot(row[..j], other[..j])) / other[j]
  }

  last = above.size
  pivot = row[last] - math.dot(row[..last], row[..last])
  if not (pivot > 0.0) {
    panic("a chain of links joins every rated month to the first")
  }

  row[last] = pivot.sqrt()
}
