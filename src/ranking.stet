// Chooses what a table of points lists, and in what order.
import ./points { Points }

// How many lines to list.
pub type Top = Int where it >= 1

// `at` is a position in a list that's in order of name, so it breaks ties.
pub data Entry { at: Size, points: Points }

// `others` adds up what isn't listed, unless that's all at zero.
pub data Ranking { listed: List<Entry>, others: Points? }

pub spec fn sum(entries: [Entry]) -> Int { entries.sum(entry => entry.points) }

// Lists those that aren't at zero, highest first.
pub fn all(by_name: [Points]) -> List<Entry> {
  claim sum(result) == by_name.sum()
  claim every entry in result { entry.points != 0 and by_name.get(entry.at) == entry.points }

  var entries = List<Entry>()
  for at, amount in by_name {
    if amount != 0 { entries.push(Entry { at, points: amount }) }
  }

  highest_first(entries)
}

// Lists just the few that are furthest from zero.
pub fn furthest(by_name: [Points], top: Top) -> Ranking {
  claim sum(result.listed) + (result.others else 0) == by_name.sum()
  claim every entry in result.listed { entry.points != 0 and by_name.get(entry.at) == entry.points }

  entries = all(by_name).sorted_by(entry => (-entry.points.abs(), entry.at))
  count = min(top, entries.size)
  Ranking {
    listed: highest_first(entries[..count]),
    others: if count < entries.size { entries[count..].sum(entry => entry.points) } else { none },
  }
}

fn highest_first(take entries: List<Entry>) -> List<Entry> {
  entries.sorted_by(entry => (-entry.points, entry.at))
}
