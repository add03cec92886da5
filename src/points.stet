// Turns the parts of a change in prices into points, which add up exactly to its percentage.

// In hundredths of a percentage point.
pub type Points = i128

pub data Shares { total: Points, by_part: List<Points> }

// Figures that should be equal come out of floats a little apart. So any two that are within this
// many hundredths are a tie.
const noise = 1e-8

// Zero times a figure that isn't finite is NaN. Neither is ever given any points.
pub spec fn is_nothing(part: F64) -> Bool { part == 0.0 or part.is_nan() }

proof fn nothing_scales_to_nothing(part: F64, factor: F64) {
  claim if is_nothing(part) { is_nothing(part * factor) }
}

// `parts` add up to `log_change`, and a tie goes to the first. Returns none if a figure is too
// large to report, which takes absurd prices.
pub fn of(log_change: F64, parts: [F64]) -> Shares? {
  claim if result is some(shares) {
    shares.by_part.size == parts.size and shares.by_part.sum() == shares.total
  }

  claim if result is some(shares) {
    every at, part in parts { not is_nothing(part) or shares.by_part[at] == 0 }
  }

  hundredths = 10_000.0 * log_change.expm1()
  factor = if log_change == 0.0 { 10_000.0 } else { hundredths / log_change }
  total = try (hundredths + noise.copysign(hundredths)).round().to_int()
  exact = parts.map(part => part * factor)
  if exact.any(each => each.to_int() is none) { return none }
  prove every at, part in parts { not is_nothing(part) or exact[at] == 0.0 } by {
    nothing_scales_to_nothing(part, factor)
  }

  Shares { total, by_part: apportion(exact, total) }
}

// Rounds each figure down, and then raises those with the largest remainders to make up the total.
fn apportion(exact: [F64], total: Points) -> List<Points> {
  claim result.size == exact.size and result.sum() == total
  claim every at, each in exact { each != 0.0 or result[at] == 0 }

  var rounded = exact.map(each => Points(each.floor().to_int() else panic("it fits")))
  for at in largest(exact.map(each => each - each.floor()), total - rounded.sum()) {
    invariant every other, each in exact { each != 0.0 or rounded[other] == 0 }

    rounded[at] += 1
  }

  // This is 0 unless the figures are so absurd that their floats have lost whole hundredths.
  lost = total - rounded.sum()
  if lost != 0 {
    furthest = exact.find_max_by(each => each.abs()) else panic("the parts add up to the total")
    if exact[furthest] == 0.0 { panic("the parts add up to the total") }
    rounded[furthest] += lost
  }

  rounded
}

// Returns the positions of up to `count` of the largest remainders. None of them is 0.
fn largest(remainders: [F64], count: i128) -> List<Int> {
  claim every at in result { 0 <= at < remainders.size and remainders[at] > 0.0 }

  candidates = List.filled_by(remainders.size, at => at).filter(at => remainders[at] > 0.0)
  wanted = Int(count.clamp(0, candidates.size))
  if wanted == 0 { return [] }
  cutoff = candidates.map(at => remainders[at]).sorted()[candidates.size - wanted]
  above = candidates.filter(at => remainders[at] - cutoff > noise)
  tied = candidates.filter(at => (remainders[at] - cutoff).abs() <= noise)
  above + tied.first_items(wanted - above.size)
}

pub fn text(amount: Points) -> Text {
  sign = if amount > 0 { "+" } else if amount < 0 { "-" } else { "" }
  "{sign}{amount.abs() / 100}.{Int(amount.abs() % 100).zero_pad(2)}"
}
