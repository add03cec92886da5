// Splits a change in the index into a part for each product.
//
// A comparison of two months is a sum of terms, one for each variety, and ./geks turns comparisons
// into levels by a linear solve. A product's part is what that solve makes of its terms alone. The
// equations are symmetric, so there's no need for a solve for each product. Just one, with the
// months' weights in place of their changes, gives each month a "pull". A comparison then counts
// for as much as its later month's pull is above its earlier's.
import parallel
import ./baskets { Basket, Line }
import ./geks
import ./links { Links }
import ./points { is_nothing }

// Each of the product's varieties has one unit price, in all the months that bought it.
pub spec fn is_steady(product: Int, months: [Basket], product_of: [u32]) -> Bool {
  every variety, owner in product_of { owner != product or has_one_price(variety, months) }
}

spec fn has_one_price(variety: Int, months: [Basket]) -> Bool {
  every a in months {
    every i in 0..a.lines.size {
      a.varieties[i] != variety or every b in months {
        every j in 0..b.lines.size {
          b.varieties[j] != variety or b.lines[j].log_price == a.lines[i].log_price
        }
      }
    }
  }
}

// Splits the sum of the months' log levels, each times its weight. The weights have to add up to 0,
// and be 0 for unrated months. `product_of` has each variety's product.
pub fn by_product(
  months: [Basket],
  product_of: [u32],
  product_count: Size,
  all: Links,
  weights: [F64],
) -> List<F64> {
  claim result.size == product_count
  claim every product, part in result {
    not is_steady(product, months, product_of) or is_nothing(part)
  }

  pulls = geks.log_levels(all, weights)
  by_month =
    parallel.filled_by(months.size, later => by_line(later, months, product_of.size, all, pulls))
  var parts = List.filled(product_count, 0.0)
  for at, month in months {
    for line, variety in month.varieties { parts[product_of[variety]] += by_month[at][line] }
  }

  parts
}

// Returns the part of each of a month's lines, from the comparisons with earlier months.
fn by_line(
  later: Size,
  months: [Basket],
  variety_count: Size,
  all: Links,
  pulls: [F64?],
) -> List<F64> {
  require later < months.size
  claim are_nothing_if_steady(result, months[later], months)

  after = months[later]
  var parts = List.filled(after.lines.size, 0.0)
  later_pull = pulls[later] else return parts
  var line_of = List<u32>.filled(variety_count, no_line)
  var shared = List.filled(after.lines.size + 1, Shared { before: 0, after: 0 })
  for line, variety in after.varieties {
    invariant are_lines_of(line_of, after)

    line_of[variety] = u32(line)
  }

  for earlier, before in months[..later] {
    if not all.has(earlier, later) { continue }
    pull = later_pull - (pulls[earlier] else panic("it's linked with a rated month"))

    // No branch could predict which varieties are shared, so one that isn't is just written over.
    var count: Size = 0, spent = SharedYen {}
    for at, variety in before.varieties {
      invariant count <= shared.size and every each in shared[..count] { each.is_in(before, after) }

      shared[count] = Shared { before: u32(at), after: line_of[variety] }
      count += Int(line_of[variety] != no_line)
    }

    for each in shared[..count] {
      spent.add(before.lines[each.before], after.lines[each.after])
    }

    for each in shared[..count] {
      parts[each.after] += pull * spent.term(before.lines[each.before], after.lines[each.after])
    }
  }

  parts
}

const no_line: u32 = 0xffff_ffff

// The lines that two months have for one variety.
data Shared { before: u32, after: u32 }

spec fn Shared.is_in(self, before: Basket, after: Basket) -> Bool {
  before.varieties.get(@before) is some(variety) and after.varieties.get(@after) == variety
}

spec fn are_lines_of(line_of: [u32], month: Basket) -> Bool {
  every variety, line in line_of {
    line == no_line or (line < month.varieties.size and month.varieties[line] == variety)
  }
}

spec fn are_nothing_if_steady(parts: [F64], month: Basket, months: [Basket]) -> Bool {
  parts.size == month.varieties.size and every line, part in parts {
    not has_one_price(month.varieties[line], months) or is_nothing(part)
  }
}

// What two months spent on the varieties that are being compared.
pub data SharedYen { before: F64 = 0.0, after: F64 = 0.0 }

pub fn SharedYen.add(edit self, before: Line, after: Line) {
  @before += before.yen
  @after += after.yen
}

// One variety's term in the comparison, as ./pairs defines it.
pub fn SharedYen.term(self, before: Line, after: Line) -> F64 {
  claim if before.log_price == after.log_price { is_nothing(result) }

  (before.yen / @before + after.yen / @after) / 2.0 * (after.log_price - before.log_price)
}
