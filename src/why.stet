// Compares two periods, and works out the figures that the `--why` report shows.
import time { YearMonth }
import ./causes { Causes }
import ./inflation { Refusal }
import ./journal
import ./ledger { Entry }
import ./links { MinShared }
import ./periods { Periods }
import ./survey { Survey }

// `base` is only checked.
pub data Question { periods: Periods, min_shared: MinShared, base: YearMonth? }

// `index` is the later period's, where the earlier's is 100.
pub data Answer { periods: Periods, index: F64, pair_count: Size, causes: Causes }

pub data NoRatedPair { periods: Periods }

// The positions of two rated months, and the logarithm of the ratio of their indexes.
data Pair { earlier: Size, later: Size, log_change: F64 }

pub fn answer(entries: [Entry], question: Question) -> Answer {
  found = survey.of(journal.of(entries))
  levels = found.levels(question.min_shared)
  _ = inflation.find_base(found.months, levels, question.base)
  pairs = rated_pairs(question.periods, found.months, levels)
  if pairs.is_empty() { fail NoRatedPair { periods: question.periods } }

  log_change = pairs.sum(pair => pair.log_change) / F64(pairs.size)
  Answer {
    periods: question.periods,
    index: inflation.index_of(log_change),
    pair_count: pairs.size,
    causes: total_causes(found, pairs),
  }
}

fn rated_pairs(periods: Periods, months: [journal.Month], levels: [F64?]) -> List<Pair> {
  periods.pairs().filter_map(((from, to)) => {
    earlier = try months.find_where(month => month.when == from)
    later = try months.find_where(month => month.when == to)
    Pair { earlier, later, log_change: (try levels[later]) - (try levels[earlier]) }
  })
}

// Adds up what the monthly report shows for each later month, with the earlier as its base.
fn total_causes(found: Survey, pairs: [Pair]) -> Causes {
  var total = Causes { prices: 0, quantity: 0, other: 0 }
  for Pair { earlier, later, log_change } in pairs {
    rated = inflation.rate(found.spent(earlier), found.spent(later), log_change)
      else fail Refusal.too_large(found.months[later].when)
    total.prices += rated.causes.prices
    total.quantity += rated.causes.quantity
    total.other += rated.causes.other
  }

  total
}
