// Takes a ledger through each step, to the figures that the report shows.
import time { YearMonth }
import ./baskets
import ./geks
import ./ledger { Entry }
import ./pairs
import ./products
import ./rating { MinShared }
import ./spending { Yen }

// `product_count` counts the products that had a unit price. `index` is 100 in the base month, and
// none if the month is unrated.
pub data Month { when: YearMonth, spent: Yen, product_count: Size, index: F64? }

// There's no base if no month is rated.
pub data Findings { months: List<Month>, base: YearMonth?, min_shared: MinShared }

pub type Refusal = no_such_base(YearMonth) | unrated_base(YearMonth) | too_large(YearMonth)

pub fn measure(entries: [Entry], min_shared: MinShared, chosen_base: YearMonth?) -> Findings {
  totals = spending.by_month(entries)
  all_products = products.of(entries)
  all_baskets = baskets.of(all_products, totals.map(total => total.when))
  levels = geks.log_levels(pairs.compare(all_baskets, all_products.size), min_shared)
  base = find_base(totals, levels, chosen_base)

  var months = List<Month>()
  for at, total in totals {
    var index: F64? = none
    if levels[at] is some(level) and base is some(base_at) and levels[base_at] is some(base_level) {
      index = 100.0 * (level - base_level).exp()
    }

    if index is some(value) and value.to_int() is none { fail Refusal.too_large(total.when) }
    months.push(Month {
      when: total.when,
      spent: total.spent,
      product_count: all_baskets[at].lines.size,
      index,
    })
  }

  Findings { months, base: base.map(at => totals[at].when), min_shared }
}

// Returns the position of the chosen base month, or else of the first month that's rated.
fn find_base(totals: [spending.Month], levels: [F64?], chosen: YearMonth?) -> Size? {
  when = chosen else return levels.find_where(level => level is not none)
  at = totals.find_where(total => total.when == when) else fail Refusal.no_such_base(when)
  if levels[at] is none { fail Refusal.unrated_base(when) }
  at
}
