// Says what a month's spending is, exactly.
import time { YearMonth }
import ./ledger { Entry }

// No ledger that fits in memory can overflow this.
pub type Yen = i128

// What a month spent, going by the plain reader's entries.
pub spec fn total_of_entries(entries: [Entry], when: YearMonth) -> Int {
  entries.sum(entry => if entry.date.year_month() == when { entry.yen } else { 0 })
}

// What a row of the ledger was read as. Only proofs keep these.
pub spec data Row { when: YearMonth, yen: Int }

pub spec fn row_of(entry: Entry) -> Row { Row { when: entry.date.year_month(), yen: entry.yen } }

// The same, going by the rows that either reader gave to a journal.
pub spec fn total_of_rows(rows: [Row], when: YearMonth) -> Int {
  rows.sum(row => if row.when == when { row.yen } else { 0 })
}
