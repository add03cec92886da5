// Chooses what a table of points lists, and in what order.
import ./points { Points }

// How many lines to list.
pub type Top = Int where it >= 1

// `at` is a position in a list that's in order of name, so it breaks ties.
pub data Ranked { at: Size, points: Points }

// `others` adds up what isn't listed, unless that's all at zero.
pub data Ranking { listed: List<Ranked>, others: Points? }

pub spec fn sum(lines: [Ranked]) -> Int { lines.sum(line => line.points) }

// Lists those that aren't at zero, highest first.
pub fn all(by_name: [Points]) -> List<Ranked> {
  claim sum(result) == by_name.sum()
  claim every line in result { line.points != 0 and by_name.get(line.at) == line.points }

  var lines = List<Ranked>()
  for at, amount in by_name {
    if amount != 0 { lines.push(Ranked { at, points: amount }) }
  }

  highest_first(lines)
}

// Lists just the few that are furthest from zero.
pub fn furthest(by_name: [Points], top: Top) -> Ranking {
  claim sum(result.listed) + (result.others else 0) == by_name.sum()
  claim every line in result.listed { line.points != 0 and by_name.get(line.at) == line.points }

  lines = all(by_name).sorted_by(line => (-line.points.abs(), line.at))
  count = min(top, lines.size)
  Ranking {
    listed: highest_first(lines[..count]),
    others: if count < lines.size { lines[count..].sum(line => line.points) } else { none },
  }
}

fn highest_first(take lines: List<Ranked>) -> List<Ranked> {
  lines.sorted_by(line => (-line.points, line.at))
}
