// Says what a month's spending is, exactly.
import time { YearMonth }
import ./ledger { Entry }

// No ledger that fits in memory can overflow this.
pub type Yen = i128

pub spec fn spent_in(entries: [Entry], when: YearMonth) -> Int {
  entries.sum(entry => if entry.date.year_month() == when { entry.yen } else { 0 })
}
