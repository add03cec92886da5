// Reads a ledger's rows quickly, straight into a journal's part.
//
// It only reads sound rows. On anything else it gives up, and leaves it to ./ledger to say what's
// wrong. Cells in their commonest form are read here, and any other by the code that ./ledger uses.
import csv
import hint
import masks
import time
import unicode
import ./journal { Part, UsualProduct }
import ./ledger { Column, Layout }
import ./measures { Measure }
import ./memo { Cell, Memo }
import ./packed { UsualCount, UsualSize, UsualYen }
import ./typed { Positive }

pub data GaveUp {}

// `unit` is a position in `units`, and `usual` is the amount if that's a UsualSize, or else 0.
data KnownSize { amount: Positive, usual: u16, unit: u32 }

pub type Scanner {
  layout: Layout,
  part: Part = Part(),
  date_cell: List<u8> = [],
  date_size: Int = -1,
  units: List<measures.Unit> = [],
  unit_numbers: Map<Text, u32> = Map(),
  items: Memo<Size> = Memo.new(16_384),
  sizes: Memo<KnownSize?> = Memo.new(8192),
  counts: Memo<Positive> = Memo.new(256),
  amounts: Memo<Int> = Memo.new(2048),
}

pub fn Scanner.new(layout: Layout) -> Scanner { Scanner { layout } }

pub fn Scanner.into_part(take self) -> Part { @part }

// Reads the rows that start from `start` up to `stop`, and returns where the next one starts. If
// the ledger goes on after `text`, it leaves out a last row that may be cut short.
pub fn Scanner.scan(edit self, text: [u8], start: Size, stop: Size, is_all: Bool) -> Size {
  var bounds = List<Size>.filled(@layout.width + 1, 0), at = start
  loop {
    at = @scan_simple_rows(text, at, stop, edit bounds)
    if at >= stop { break }
    end = row_end(text, at) else if is_all { text.size } else { break }
    @add_csv_row(text[at..end])
    at = end
  }

  if text[start..at].utf8() is none { fail GaveUp {} }
  at
}

// Returns the position after the first line break that isn't in quotes.
pub fn row_end(text: [u8], start: Size) -> Size? {
  var is_quoted = false
  for at in start..text.size {
    if text[at] == '\n' and not is_quoted { return at + 1 }
    if text[at] == '"' { is_quoted = not is_quoted }
  }

  none
}

const block_size = 64

// Stops at the first row that has a quote or the wrong number of cells, or is too near the end of
// the text for a margin. It fills `bounds` with where each cell starts, and where one more would.
simd fn Scanner.scan_simple_rows(
  edit self,
  text: [u8],
  start: Size,
  stop: Size,
  edit bounds: [Size],
) -> Size {
  var at = start
  while at < stop {
    bounds[0] = at
    var count: Size = 1, from = at, breaks: u64 = 0
    loop {
      if from + block_size + memo.margin > text.size { return at }
      block = text[from..from + block_size]
      breaks = masks.bitmask_x64(k => (block[k] == '\n') | (block[k] == '\r') | (block[k] == '"'))
      var commas = masks.bitmask_x64(k => block[k] == ',') & (breaks ^ (breaks -% 1))
      while commas != 0 {
        if count >= bounds.size { return at }
        bounds[count] = from + masks.first_set_bit(commas) + 1
        count += 1
        commas = masks.clear_first_set_bit(commas)
      }

      if breaks != 0 { break }
      from += block_size
    }

    end = from + masks.first_set_bit(breaks)
    if count != bounds.size - 1 { return at }
    bounds[count] = end + 1
    if text[end] == '\n' {
      at = end + 1
    } else if text[end] == '\r' and text[end + 1] == '\n' {
      at = end + 2
    } else {
      return at
    }

    @add_row(text, bounds)
  }

  at
}

// Has the library split the row, and then lays its cells out as a simple row's are.
simd fn Scanner.add_csv_row(edit self, row: [u8]) {
  if row == "\n" or row == "\r\n" { return }
  var reader = csv.reader_with_blank_lines(row.utf8() else fail GaveUp {}, ',')
  has_row = reader.next() catch _ { fail GaveUp {} }
  if not has_row or reader.row.size != @layout.width { fail GaveUp {} }
  var text = List<u8>(), bounds: List<Size> = [0]
  for cell in reader.row {
    text.extend(cell)
    text.push(',')
    bounds.push(text.size)
  }

  text.grow_by(memo.margin, 0)
  @add_row(text, bounds)
}

inline fn Scanner.cell(self, text: [u8], bounds: [Size], column: Column) -> Cell {
  from text

  position = @layout.positions[Int(column)]
  Cell { text, start: bounds[position], end: bounds[position + 1] - 1 }
}

inline fn Scanner.add_row(edit self, text: [u8], bounds: [Size]) {
  date = @cell(text, bounds, :date)
  if date.size() != @date_size or not date.begins(@date_cell) {
    if not @turn_to(date) { return @expect_blank(text, bounds) }
  }

  yen_cell = @cell(text, bounds, :yen)
  yen = short_number(yen_cell)
    else @amounts.recall(yen_cell, 0, () => typed.yen(tidied(yen_cell)) else fail GaveUp {})
  size_cell = @cell(text, bounds, :size)
  size = @sizes.recall(size_cell, 0, () => read_size(size_cell, edit @units, edit @unit_numbers))
    else return @part.add_spending(yen)
  item = @cell(text, bounds, :item)
  count = @cell(text, bounds, :count)
  if yen <= 0 { return @add_unpaid(item, count, yen) }
  product = @items.recall(item, size.unit, () => @part.add_product(label(item), @units[size.unit]))
  if count.size() == 1
      and UsualCount.of(Int(count.text[count.start]) - '0') is some(packages)
      and packages <= 9
      and UsualProduct.of(product) is some(usual_product)
      and UsualSize.of(size.usual) is some(usual_size)
      and UsualYen.of(yen) is some(usual_yen) {
    @part.add_usual(usual_product, usual_size, packages, usual_yen)
  } else {
    hint.cold_path()
    @part.add_purchase(product, size.amount, @count(count), yen)
  }
}

// Returns false if the cell isn't a date.
fn Scanner.turn_to(edit self, cell: Cell) -> Bool {
  date = simple_date(cell.bytes()) else typed.date(tidied(cell)) else return false
  @part.turn_to(date)
  @date_size = cell.size()
  @date_cell.clear()
  @date_cell.extend(cell.text[cell.start..cell.end + memo.margin])
  true
}

fn Scanner.expect_blank(self, text: [u8], bounds: [Size]) {
  for column in Column.all {
    if not trimmed(@cell(text, bounds, column)).is_empty() { fail GaveUp {} }
  }
}

// A gift or a refund has no unit price, but its cells have to be sound.
fn Scanner.add_unpaid(edit self, item: Cell, count: Cell, yen: Int) {
  _ = (label(item), @count(count))
  @part.add_spending(yen)
}

fn Scanner.count(edit self, cell: Cell) -> Positive {
  @counts.recall(cell, 0, () => {
    if trimmed(cell).is_empty() { 1 } else { typed.positive(tidied(cell)) else fail GaveUp {} }
  })
}

// Returns none for a blank cell.
fn read_size(
  cell: Cell,
  edit units: List<measures.Unit>,
  edit numbers: Map<Text, u32>,
) -> KnownSize? {
  if trimmed(cell).is_empty() { return none }
  Measure { amount, unit } = measures.parse(tidied(cell)) else fail GaveUp {}
  number = numbers.get_or_insert(unit.text(), u32(units.size))
  if number == units.size { units.push(unit) }
  KnownSize { amount, usual: u16.of(packed.whole(amount) else 0) else 0, unit: number }
}

fn trimmed(cell: Cell) -> Str { unicode.trim(cell.bytes().utf8() else fail GaveUp {}) }

fn tidied(cell: Cell) -> Text { typed.tidy(trimmed(cell)) }

fn label(item: Cell) -> Str {
  name = trimmed(item)
  if name.is_empty() { fail GaveUp {} }
  name
}

// Reads one to eight digits, all at once.
inline fn short_number(cell: Cell) -> Int? {
  if not (1 <= cell.size() <= 8) { return none }
  digits = (cell.text.load_le64(cell.start) ^ 0x3030_3030_3030_3030) <<% (64 - 8 * cell.size())
  if (((digits +% 0x7676_7676_7676_7676) | digits) & 0x8080_8080_8080_8080) != 0 { return none }
  pairs = ((digits *% (1 + (10 << 8))) >> 8) & 0x00ff_00ff_00ff_00ff
  fours = ((pairs *% (1 + (100 << 16))) >> 16) & 0x0000_ffff_0000_ffff
  Int((fours *% (1 + (10_000 << 32))) >> 32)
}

// Reads a date such as 2024/1/5 or 2024-01-05.
fn simple_date(cell: [u8]) -> time.Date? {
  if cell.size < 8 or cell[4] is not '/' | '-' | '.' { return none }
  month_end = if cell[6] == cell[4] { 6 } else { 7 }
  if cell[month_end] != cell[4] { return none }
  time.Date.of(
    try cell[..4].parse_digits(10),
    try cell[5..month_end].parse_digits(10),
    try cell[month_end + 1..].parse_digits(10),
  )
}
