// Takes a ledger through each step, to the figures that the report shows.
import time { YearMonth }
import ./causes { Causes, Spent }
import ./journal { Journal }
import ./levels { Levels }
import ./links { MinShared }
import ./shrinkage { Shrink }
import ./spending { Yen }
import ./survey { Survey }

// `product_count` counts the products that had a unit price.
pub data Month { when: YearMonth, spent: Yen, product_count: Size, rated: Rated? }

// How a month compares with the base month, whose index is 100.
pub data Rated { index: F64, causes: Causes }

// There's no base if no month is rated.
pub data Findings {
  months: List<Month>,
  base: YearMonth?,
  min_shared: MinShared,
  shrinks: List<Shrink>,
}

pub type Refusal = no_such_base(YearMonth) | unrated_base(YearMonth) | too_large(YearMonth)

spec fn Month.is_explained(
  self,
  found: Survey,
  is_rated: [Bool],
  at: Int,
  base: YearMonth?,
) -> Bool {
  rated = @rated else return true
  0 <= at < found.months.size and any base_at, base_month in found.months {
    base == base_month.when
      and rated.causes.explain(
        found.spent(base_at, is_rated),
        found.spent(at, is_rated),
        rated.index,
      )
  }
}

pub fn measure(take journal: Journal, min_shared: MinShared, chosen_base: YearMonth?) -> Findings {
  // Each month's spending is the sum of its rows, no row is left out, and no month is listed twice.
  claim if succeeds {
    every month in result.months {
      month.spent == spending.total_of_rows(journal.rows, month.when)
    }
  }

  claim if succeeds {
    every row in journal.rows { result.months.any(month => month.when == row.when) }
  }

  claim if succeeds {
    every i in 1..result.months.size { result.months[i - 1].when < result.months[i].when }
  }

  claim if succeeds {
    result.months.map(month => (month.when, month.spent))
      == journal.months.map(month => (month.when, month.spent))
  }

  claim if succeeds {
    every shrink in result.shrinks { shrinkage.is_less_for_more(shrink.before, shrink.after) }
  }

  // The months that have an index are those that share enough items.
  claim if succeeds and survey.of(journal) returns found {
    found.is_rating(result.months.map(month => month.rated is not none), min_shared)
  }

  claim if succeeds {
    every shrink in result.shrinks { survey.is_in_one_unit(shrink, journal) }
  }

  // The shrinks that are listed are the ones that the grouping used.
  claim if succeeds and survey.of(journal) returns found {
    is_permutation(result.shrinks, found.varieties.shrinks)
  }

  // A rated month's causes explain the change in its spending since the base month.
  claim if succeeds and survey.of(journal) returns found {
    is_rated = result.months.map(month => month.rated is not none)
    every at, month in result.months { month.is_explained(found, is_rated, at, result.base) }
  }

  // If the comparisons of months show no change, the index is flat.
  claim if succeeds and survey.found_no_change() {
    every month in result.months { month.rated is none or month.rated?.index == 100.0 }
  }

  // It only refuses a base that's missing or unrated, and figures that no household has.
  claim if succeeds { chosen_base is none or result.base == chosen_base }
  claim if fails :no_such_base(when) {
    chosen_base == when and not journal.months.any(month => month.when == when)
  }

  claim if fails :unrated_base(when) {
    chosen_base == when
      and any Survey.levels returned levels {
        any at, month in journal.months {
          month.when == when and at < levels.logs.size and not levels.is_rated(at)
        }
      }
  }

  claim if fails :too_large(_) {
    any rate(_, month, log_change) returned none {
      not causes.is_ordinary(month, index_of(log_change))
    }
  }

  found = survey.of(journal)
  (totals, all_baskets, all_varieties) = (found.months[..], found.baskets[..], found.varieties)
  levels = found.levels(min_shared)
  base = find_base(totals, levels, chosen_base)
  spent = found.spent_by_month(levels)
  spec is_rated = levels.are_rated()
  base_when = base.map(at => totals[at].when)
  var months = List<Month>()
  for at, total in totals {
    invariant months.size == at
    invariant every i in 0..at {
      months[i].when == totals[i].when
        and months[i].spent == totals[i].spent
        and (months[i].rated is not none) == levels.is_rated(i)
    }

    invariant every i in 0..at { months[i].is_explained(found, is_rated, i, base_when) }

    var rated: Rated? = none
    if base is some(base_at) and levels.log_change(base_at, at) is some(log_change) {
      rated = rate(spent[base_at], spent[at], log_change) else fail Refusal.too_large(total.when)
    }

    months.push(Month {
      when: total.when,
      spent: total.spent,
      product_count: all_baskets[at].product_count,
      rated,
    })
  }

  prove months.map(month => month.rated is not none) == is_rated
  Findings {
    months,
    base: base_when,
    min_shared,
    shrinks: all_varieties.shrinks.sorted_by(shrink => shrink.since),
  }
}

pub fn index_of(log_change: F64) -> F64 {
  claim if log_change == 0.0 { result == 100.0 } by {
    prove identical(log_change, 0.0) or identical(log_change, -0.0)
    prove F64(0).exp() == 1.0 and (-0.0).exp() == 1.0
  }

  100.0 * log_change.exp()
}

// Returns none if a figure is too large to report, which takes absurd prices.
pub fn rate(base: Spent, month: Spent, log_change: F64) -> Rated? {
  claim if result is some(rated) { rated.causes.explain(base, month, rated.index) }
  claim if result is some(rated) { identical(rated.index, index_of(log_change)) }
  claim if result is some(rated) and log_change == 0.0 { rated.index == 100.0 }
  claim if causes.is_ordinary(month, index_of(log_change)) { result is not none }

  index = index_of(log_change)
  if index.to_int() is none { return none }
  Rated { index, causes: try causes.of(base, month, index) }
}

// Returns the position of the chosen base month, or else of the first month that's rated.
pub fn find_base(totals: [journal.Month], levels: Levels, chosen: YearMonth?) -> Size? {
  when = chosen else return levels.first_rated()
  at = totals.find_where(total => total.when == when) else fail Refusal.no_such_base(when)
  if not levels.is_rated(at) { fail Refusal.unrated_base(when) }
  at
}
