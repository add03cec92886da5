// Decides which months have enough in common with the others to be given an index.
import ./links { Links }

pub spec fn shares_enough(all: Links, a: Int, b: Int) -> Bool {
  0 <= a < all.month_count and 0 <= b < all.month_count and all.has(a, b)
}

// A month is in the group if and only if it shares enough products with another month that is.
spec fn is_group(all: Links, members: [Bool]) -> Bool {
  members.size == all.month_count and every a in 0..members.size {
    members[a] == any b in 0..members.size { members[b] and shares_enough(all, a, b) }
  }
}

// Says for each month whether it's rated. Groups of months with no link between them can't be put
// on one scale, so only the largest is rated. A tie goes to the one that reaches the latest month.
pub fn rated_months(all: Links) -> List<Bool> {
  claim is_group(all, result)

  // If any two months share enough, some month is rated.
  claim every a in 0..result.size {
    every b in 0..result.size {
      if shares_enough(all, a, b) { result.has(true) }
    }
  }

  var largest = List.filled(all.month_count, false), is_seen = copy largest
  for month in reverse 0..all.month_count {
    invariant largest.has(true) or not is_seen.has(true)
    invariant largest.has(true) or every a in month..all.month_count {
      every b in 0..all.month_count { not shares_enough(all, a, b) }
    }

    if is_seen[month] { continue }
    group = group_of(all, month)
    is_seen = List.filled_by(group.size, other => is_seen[other] or group[other])
    if group.count(is_member => is_member) > largest.count(is_member => is_member) {
      largest = group
    }
  }

  largest
}

// Finds the months that a chain of links leads to from `start`. If it has no link, there are none.
fn group_of(all: Links, start: Size) -> List<Bool> {
  require start < all.month_count
  claim is_group(all, result)
  claim every b in 0..result.size {
    if shares_enough(all, start, b) { result[b] }
  }

  month_count = all.month_count
  var members = List.filled(month_count, false), is_followed = copy members
  var next: Size? = start
  while next is some(month) {
    invariant if next is some(a) { a < month_count and (a == start or members[a]) }
    invariant if next is none and members.has(false) {
      every a in 0..month_count { is_followed[a] or not members[a] }
    }

    invariant is_followed[start] or next == start
    invariant every a in 0..month_count {
      if is_followed[a] { a == start or members[a] }
    }

    invariant every b in 0..month_count {
      members[b] == any a in 0..month_count { is_followed[a] and shares_enough(all, a, b) }
    }

    members = List.filled_by(month_count, b => members[b] or all.has(month, b))
    is_followed[month] = true

    // The first month is usually linked with all the others, and then there are no more to find.
    next = if members.has(false) { first_unfollowed(members, is_followed) } else { none }
  }

  prove every a in 0..month_count {
    every b in 0..month_count { shares_enough(all, a, b) == shares_enough(all, b, a) }
  }

  prove every a in 0..month_count {
    if members[a] {
      any b in 0..month_count { members[b] and shares_enough(all, a, b) }
    }
  }

  prove every a in 0..month_count {
    every b in 0..month_count {
      if members[b] and shares_enough(all, a, b) { members[a] }
    }
  }

  members
}

fn first_unfollowed(members: [Bool], is_followed: [Bool]) -> Size? {
  require members.size == is_followed.size

  for month, is_member in members {
    if is_member and not is_followed[month] { return month }
  }

  none
}
