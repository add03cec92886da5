// Reads one row in any form that ./ledger accepts, and remembers what its cells meant.
import time
import unicode
import ./journal_parts { Part }
import ./measures { Measure, Unit }
import ./products { Bought, Name, Purchase }
import ./spending
import ./typed { Positive }

// The row isn't sound. It's left to ./ledger to say why.
pub data GaveUp {}

pub data Row { date: [u8], item: [u8], size: [u8], count: [u8], yen: [u8] }

// A key in `products` is a unit, a space and an item's cell.
pub type Reader {
  last_date: (List<u8>, time.Date)? = none,
  amounts: Map<List<u8>, Int> = Map(),
  sizes: Map<List<u8>, Measure?> = Map(),
  counts: Map<List<u8>, Positive> = Map(),
  products: Map<List<u8>, Size> = Map(),
  key: List<u8> = [],
}
  claim if @last_date is some((cell, date)) { date_in(cell) == date }
  claim every cell, yen in @amounts { typed_yen(cell) == yen }
  claim every cell, size in @sizes { size_in(cell) == size }
  claim every cell, count in @counts { count_in(cell) == count }

// `names` is the part's that the rows have been added to.
pub spec fn Reader.knows(self, names: [Name]) -> Bool {
  every key, product in @products { product < names.size and name_of_key(key) == names[product] }
}

spec fn name_of_key(key: [u8]) -> Name? {
  opaque
  (unit, some(item)) = key.cut(' ') else return none
  if is_utf8(unit) { name_in(item, measures.unit_shown_as(unit)) } else { none }
}

pub spec fn name_in(item: [u8], unit: Unit) -> Name? {
  text = label_in(item) else return none
  products.name_for(text, unit)
}

// The purchase that a row's cells describe, if it has a unit price.
pub spec fn bought_in(date: [u8], item: [u8], size: [u8], count: [u8], yen: [u8]) -> [Bought] {
  opaque
  day = date_in(date) else return []
  paid = yen_in(yen) else return []
  package = size_in(size) else return []
  package_count = count_in(count) else return []
  if not (0 < paid <= Int.max_value()) { return [] }
  name = name_in(item, package.unit) else return []
  purchase = Purchase {
    day: day.day_number(),
    yen: paid,
    size: package.amount,
    count: package_count,
  }

  [Bought { when: day.year_month(), name, purchase }]
}

// What a row's cells say was spent, and in which month. That's nothing if they aren't sound.
pub spec fn spending_in(date: [u8], yen: [u8]) -> [spending.Row] {
  day = date_in(date) else return []
  amount = yen_in(yen) else return []
  [spending.Row { when: day.year_month(), yen: amount }]
}

pub spec fn yen_in(cell: [u8]) -> Int? { simple_yen(cell) else typed_yen(cell) }

pub spec fn date_in(cell: [u8]) -> time.Date? { simple_date(cell) else typed_date(cell) }

pub fn Reader.new() -> Reader { Reader {} }

pub fn Reader.add(edit self, edit part: Part, row: Row) {
  proved require @knows(part.names())
  claim @knows(part.names()) and (old part).names().is_prefix_of(part.names())
  claim if succeeds {
    part.bought == old part.bought + bought_in(row.date, row.item, row.size, row.count, row.yen)
  }

  claim if succeeds { part.rows == old part.rows + spending_in(row.date, row.yen) }

  // Only a blank row is passed over.
  claim if succeeds and spending_in(row.date, row.yen).is_empty() { row.is_blank() returns true }

  date = @date(row.date) else {
    if row.is_blank() { return }
    fail GaveUp {}
  }

  part.turn_to(date.year_month())
  yen = simple_yen(row.yen)
    else @amounts.get_or_insert_by(row.yen, () => typed_yen(row.yen) else fail GaveUp {})
  size =
    @sizes.get_or_insert_by(row.size, () => read_size(row.size)) else return part.add_spending(yen)
  count = @counts.get_or_insert_by(row.count, () => count_in(row.count) else fail GaveUp {})

  // A gift or a refund has no unit price, but its cells have to be sound.
  if yen <= 0 {
    _ = label(row.item)
    return part.add_spending(yen)
  }

  part.add_purchase(@product(edit part, row.item, size.unit), date, size.amount, count, yen)
}

// Returns the part's number for an item in a unit.
fn Reader.product(edit self, edit part: Part, item: [u8], unit: Unit) -> Size {
  proved require @knows(part.names())
  claim @knows(part.names()) and (old part).names().is_prefix_of(part.names())
  claim part.rows == old part.rows and part.bought == old part.bought and part.when == old part.when
  claim if succeeds {
    result < part.names().size and name_in(item, unit) == part.names()[result]
  }

  @key.clear()
  @key.extend(unit.text())
  @key.push(' ')
  @key.extend(item)
  prove name_of_key(@key) == name_in(item, unit) by { measures.text_names_its_unit(unit) }

  @products.get_or_insert_by(@key[..], () => part.add_product(label(item), unit))
}

pub fn Row.is_blank(self) -> Bool {
  [@date, @item, @size, @count, @yen].all(cell => is_blank(cell))
}

fn Reader.date(edit self, cell: [u8]) -> time.Date? {
  claim result == date_in(cell)

  if @last_date is some((last_cell, date)) and last_cell == cell { return date }
  date = try (simple_date(cell) else typed_date(cell))
  @last_date = (copy cell, date)
  date
}

// Reads a date such as 2024/1/5 or 2024-01-05.
pub fn simple_date(cell: [u8]) -> time.Date? {
  if cell.size < 8 or cell[4] is not '/' | '-' | '.' { return none }
  month_end = if cell[6] == cell[4] { 6 } else { 7 }
  if cell[month_end] != cell[4] { return none }
  time.Date.of(
    try cell[..4].parse_digits(10),
    try cell[5..month_end].parse_digits(10),
    try cell[month_end + 1..].parse_digits(10),
  )
}

// Reads an amount such as 1280 or -50.
pub fn simple_yen(cell: [u8]) -> Int? {
  if cell.get(0) == '-' { -(try cell[1..].parse_digits(10)) } else { cell.parse_digits(10) }
}

fn typed_date(cell: [u8]) -> time.Date? {
  typed.date(tidied(cell) catch _ { return none })
}

fn typed_yen(cell: [u8]) -> Int? {
  typed.yen(tidied(cell) catch _ { return none })
}

fn read_size(cell: [u8]) -> Measure? {
  size = size_in(cell)
  if size is none and not is_blank(cell) { fail GaveUp {} }
  size
}

fn size_in(cell: [u8]) -> Measure? {
  measures.parse(tidied(cell) catch _ { return none })
}

fn count_in(cell: [u8]) -> Positive? {
  text = trimmed(cell) catch _ { return none }
  if text.is_empty() { 1 } else { typed.positive(typed.tidy(text)) }
}

fn label_in(item: [u8]) -> Str? {
  name = unicode.trim(try item.utf8())
  if typed.is_blank_name(name) { none } else { name }
}

pub fn label(item: [u8]) -> Str { label_in(item) else fail GaveUp {} }

fn trimmed(cell: [u8]) -> Str { unicode.trim(cell.utf8() else fail GaveUp {}) }

fn is_blank(cell: [u8]) -> Bool { trimmed(cell).is_empty() }

pub fn tidied(cell: [u8]) -> Text { typed.tidy(trimmed(cell)) }
