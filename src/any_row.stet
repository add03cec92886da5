// Reads one row in any form that ./ledger accepts, and remembers what its cells meant.
import time
import unicode
import ./journal { Part }
import ./measures { Measure }
import ./typed { Positive }

// The row isn't sound. It's left to ./ledger to say why.
pub data GaveUp {}

pub data Row { date: [u8], item: [u8], size: [u8], count: [u8], yen: [u8] }

// A key in `products` is an item's cell, a byte that UTF-8 never has, and a unit.
pub type Reader {
  last_date: (List<u8>, time.Date)? = none,
  amounts: Map<List<u8>, Int> = Map(),
  sizes: Map<List<u8>, Measure?> = Map(),
  counts: Map<List<u8>, Positive> = Map(),
  products: Map<List<u8>, Size> = Map(),
  key: List<u8> = [],
}

pub fn Reader.new() -> Reader { Reader {} }

pub fn Reader.add(edit self, edit part: Part, row: Row) {
  date = @date(row.date) else {
    if [row.date, row.item, row.size, row.count, row.yen].all(cell => is_blank(cell)) { return }
    fail GaveUp {}
  }

  part.turn_to(date.year_month())
  yen = row.yen.parse_digits(10)
    else @amounts.get_or_insert_by(row.yen, () => typed.yen(tidied(row.yen)) else fail GaveUp {})
  size =
    @sizes.get_or_insert_by(row.size, () => read_size(row.size)) else return part.add_spending(yen)
  count = @counts.get_or_insert_by(row.count, () => read_count(row.count))

  // A gift or a refund has no unit price, but its cells have to be sound.
  if yen <= 0 {
    _ = label(row.item)
    return part.add_spending(yen)
  }

  @key.clear()
  @key.extend(row.item)
  @key.push(0xff)
  @key.extend(size.unit.text())
  product = @products.get_or_insert_by(@key[..], () => part.add_product(label(row.item), size.unit))
  part.add_purchase(product, date, size.amount, count, yen)
}

fn Reader.date(edit self, cell: [u8]) -> time.Date? {
  if @last_date is some((last_cell, date)) and last_cell == cell { return date }
  date = try (simple_date(cell) else typed.date(tidied(cell)))
  @last_date = (copy cell, date)
  date
}

// Reads a date such as 2024/1/5 or 2024-01-05.
pub fn simple_date(cell: [u8]) -> time.Date? {
  if cell.size < 8 or cell[4] is not '/' | '-' | '.' { return none }
  month_end = if cell[6] == cell[4] { 6 } else { 7 }
  if cell[month_end] != cell[4] { return none }
  time.Date.of(
    try cell[..4].parse_digits(10),
    try cell[5..month_end].parse_digits(10),
    try cell[month_end + 1..].parse_digits(10),
  )
}

fn read_size(cell: [u8]) -> Measure? {
  if is_blank(cell) { none } else { measures.parse(tidied(cell)) else fail GaveUp {} }
}

fn read_count(cell: [u8]) -> Positive {
  if is_blank(cell) { 1 } else { typed.positive(tidied(cell)) else fail GaveUp {} }
}

pub fn label(item: [u8]) -> Str {
  name = trimmed(item)
  if name.is_empty() { fail GaveUp {} }
  name
}

fn trimmed(cell: [u8]) -> Str { unicode.trim(cell.utf8() else fail GaveUp {}) }

fn is_blank(cell: [u8]) -> Bool { trimmed(cell).is_empty() }

pub fn tidied(cell: [u8]) -> Text { typed.tidy(trimmed(cell)) }
