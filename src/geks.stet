// Averages the direct and indirect comparisons of months into one index, by the GEKS method.
//
// Direct comparisons disagree: January to February to March isn't quite January to March. So each
// month is given the level that is the mean of what its linked months say, each from its own level.
// If every pair is linked, that's the textbook mean over all routes through a third month. With
// seasonal gaps it's the least-squares fit to the links that exist, which takes a linear solve.
import math
import ./links { Links }
import ./pairs
import ./rating

// Returns the logarithm of each month's price level, which is 0 for the first rated month.
// `total_changes` has, for each month, the sum of the changes to it from its linked months.
pub fn log_levels(all: Links, total_changes: [F64]) -> List<F64?> {
  claim result.map(level => level is not none) == rating.rated_months(all)
  claim if pairs.are_zero(total_changes) {
    every level in result { level is none or level == 0.0 }
  }

  is_rated = rating.rated_months(all)
  var levels = List<F64?>.filled(is_rated.size, none), rated = List<Size>()
  for month, has_rating in is_rated {
    invariant every each in rated { each < month and is_rated[each] }
    invariant every each in 0..month { not is_rated[each] or rated.has(each) }

    if has_rating { rated.push(month) }
  }

  first = rated.first() else return levels
  unknowns = rated[1..]

  // Each unknown level has an equation:
  //   links × its level - the linked months' levels = the changes from the linked months.
  var factor = Factor {}
  for at, month in unknowns {
    link_count = all.count(month)
    var gaps = List<Size>()
    if link_count < unknowns.size {
      for column, other in unknowns[..at] {
        if not all.has(other, month) { gaps.push(column) }
      }
    }

    factor.add_equation(link_count, gaps)
  }

  levels[first] = 0.0
  for at, level in factor.solve(unknowns.map(month => total_changes[month])) {
    invariant every month, each in levels { each is none or is_rated[month] }

    invariant every done in 0..at + 1 { levels[rated[done]] is not none }

    levels[unknowns[at]] = level
  }

  levels
}

// The equations' triangular factor, by Cholesky's method.
//
// Left of the diagonal, a row depends only on which earlier months its month is linked with. So
// all the months that are linked with every earlier one have the same row, as far as each goes.
// That's `common`. Only a month with a gap has a row of its `own`, and the others' are empty.
type Factor { common: List<F64> = [], own: List<List<F64>> = [], diagonal: List<F64> = [] }

fn Factor.row(self, at: Size) -> [F64] {
  if @own[at].is_empty() { @common[..at] } else { @own[at] }
}

// `gaps` has the earlier unknowns that this one isn't linked with, in order.
simd fn Factor.add_equation(edit self, link_count: Size, gaps: [Size]) {
  at = @diagonal.size
  var own = List<F64>()
  if gaps.first() is some(first_gap) {
    own = List.filled(at, -1.0)
    for gap in gaps { own[gap] = 0.0 }
    own[..first_gap].copy_from(@common[..first_gap])
    for j in first_gap..at {
      own[j] = (own[j] - math.dot(own[..j], @row(j))) / @diagonal[j]
    }
  }

  @own.push(own)
  pivot = F64(link_count) - math.dot(@row(at), @row(at))
  if not (pivot > 0.0) {
    panic("a chain of links joins every rated month to the first")
  }

  @diagonal.push(pivot.sqrt())
  @common.push((-1.0 - math.dot(@common, @row(at))) / @diagonal[at])
}

// Returns the unknowns, given the right side of each equation.
simd fn Factor.solve(self, take values: List<F64>) -> List<F64> {
  require values.size == @diagonal.size
  claim result.size == values.size
  claim if pairs.are_zero(values) { pairs.are_zero(result) }

  // The sums below would give zeros too, but a proof can't follow `math.dot` that far.
  if values.all(value => value == 0.0) { return values }
  for i in 0..values.size {
    values[i] = (values[i] - math.dot(@row(i), values[..i])) / @diagonal[i]
  }

  for i in reverse 0..values.size {
    values[i] /= @diagonal[i]
    (row, known) = (@row(i)[..i], values[i])
    for j in 0..i { values[j] -= row[j] * known }
  }

  values
}
