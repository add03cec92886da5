// Helpers that several modules' tests share.
import ./ledger { Entry }

// Reads rows of date, item, size, count and yen.
pub fn entries(rows: Str) -> List<Entry> { ledger.parse("date,item,size,count,yen\n{rows}") }
