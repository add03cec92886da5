// Adds up each month's spending, exactly.
import time { YearMonth }
import ./ledger { Entry }

// No ledger that fits in memory can overflow this.
pub type Yen = i128

pub data Month { when: YearMonth, spent: Yen }

pub spec fn spent_in(entries: [Entry], when: YearMonth) -> Int {
  entries.sum(entry => if entry.date.year_month() == when { entry.yen } else { 0 })
}

// Returns the months that have entries, oldest first.
pub fn by_month(entries: [Entry]) -> List<Month> {
  claim every month in result { month.spent == spent_in(entries, month.when) }

  // No entry is left out, and no month is listed twice.
  claim every entry in entries { result.any(month => month.when == entry.date.year_month()) }
  claim every i in 1..result.size { result[i - 1].when < result[i].when }

  var totals = Map<YearMonth, Yen>()
  for at, entry in entries {
    invariant every when: YearMonth { (totals.get(when) else 0) == spent_in(entries[..at], when) }

    totals.get_or_insert(entry.date.year_month(), 0) += entry.yen
  }

  totals.map((when, spent) => Month { when, spent }).sorted_by(month => month.when)
}
