// Reads one row in any form that ./ledger accepts, and remembers what its cells meant.
import time
import unicode
import ./journal { Part }
import ./measures { Measure }
import ./spending
import ./typed { Positive }

// The row isn't sound. It's left to ./ledger to say why.
pub data GaveUp {}

pub data Row { date: [u8], item: [u8], size: [u8], count: [u8], yen: [u8] }

// A key in `products` is an item's cell, a byte that UTF-8 never has, and a unit.
pub type Reader {
  last_date: (List<u8>, time.Date)? = none,
  amounts: Map<List<u8>, Int> = Map(),
  sizes: Map<List<u8>, Measure?> = Map(),
  counts: Map<List<u8>, Positive> = Map(),
  products: Map<List<u8>, Size> = Map(),
  key: List<u8> = [],
}
  claim if @last_date is some((cell, date)) { date_in(cell) == date }
  claim every cell, yen in @amounts { typed_yen(cell) == yen }

// What a row's cells say was spent, and in which month. That's nothing if they aren't sound.
pub spec fn spending_in(date: [u8], yen: [u8]) -> [spending.Row] {
  day = date_in(date) else return []
  amount = yen_in(yen) else return []
  [spending.Row { when: day.year_month(), yen: amount }]
}

pub spec fn yen_in(cell: [u8]) -> Int? { simple_yen(cell) else typed_yen(cell) }

pub spec fn date_in(cell: [u8]) -> time.Date? { simple_date(cell) else typed_date(cell) }

pub fn Reader.new() -> Reader { Reader {} }

pub fn Reader.add(edit self, edit part: Part, row: Row) {
  claim if succeeds { part.rows == old part.rows + spending_in(row.date, row.yen) }

  // Only a blank row is passed over.
  claim if succeeds and spending_in(row.date, row.yen).is_empty() { row.is_blank() returns true }

  date = @date(row.date) else {
    if row.is_blank() { return }
    fail GaveUp {}
  }

  part.turn_to(date.year_month())
  yen = simple_yen(row.yen)
    else @amounts.get_or_insert_by(row.yen, () => typed_yen(row.yen) else fail GaveUp {})
  size =
    @sizes.get_or_insert_by(row.size, () => read_size(row.size)) else return part.add_spending(yen)
  count = @counts.get_or_insert_by(row.count, () => read_count(row.count))

  // A gift or a refund has no unit price, but its cells have to be sound.
  if yen <= 0 {
    _ = label(row.item)
    return part.add_spending(yen)
  }

  @key.clear()
  @key.extend(row.item)
  @key.push(0xff)
  @key.extend(size.unit.text())
  product = @products.get_or_insert_by(@key[..], () => part.add_product(label(row.item), size.unit))
  part.add_purchase(product, date, size.amount, count, yen)
}

pub fn Row.is_blank(self) -> Bool {
  [@date, @item, @size, @count, @yen].all(cell => is_blank(cell))
}

fn Reader.date(edit self, cell: [u8]) -> time.Date? {
  claim result == date_in(cell)

  if @last_date is some((last_cell, date)) and last_cell == cell { return date }
  date = try (simple_date(cell) else typed_date(cell))
  @last_date = (copy cell, date)
  date
}

// Reads a date such as 2024/1/5 or 2024-01-05.
pub fn simple_date(cell: [u8]) -> time.Date? {
  if cell.size < 8 or cell[4] is not '/' | '-' | '.' { return none }
  month_end = if cell[6] == cell[4] { 6 } else { 7 }
  if cell[month_end] != cell[4] { return none }
  time.Date.of(
    try cell[..4].parse_digits(10),
    try cell[5..month_end].parse_digits(10),
    try cell[month_end + 1..].parse_digits(10),
  )
}

// Reads an amount such as 1280 or -50.
pub fn simple_yen(cell: [u8]) -> Int? {
  if cell.get(0) == '-' { -(try cell[1..].parse_digits(10)) } else { cell.parse_digits(10) }
}

fn typed_date(cell: [u8]) -> time.Date? {
  typed.date(tidied(cell) catch _ { return none })
}

fn typed_yen(cell: [u8]) -> Int? {
  typed.yen(tidied(cell) catch _ { return none })
}

fn read_size(cell: [u8]) -> Measure? {
  if is_blank(cell) { none } else { measures.parse(tidied(cell)) else fail GaveUp {} }
}

fn read_count(cell: [u8]) -> Positive {
  if is_blank(cell) { 1 } else { typed.positive(tidied(cell)) else fail GaveUp {} }
}

pub fn label(item: [u8]) -> Str {
  name = trimmed(item)
  if name.is_empty() { fail GaveUp {} }
  name
}

fn trimmed(cell: [u8]) -> Str { unicode.trim(cell.utf8() else fail GaveUp {}) }

fn is_blank(cell: [u8]) -> Bool { trimmed(cell).is_empty() }

pub fn tidied(cell: [u8]) -> Text { typed.tidy(trimmed(cell)) }
