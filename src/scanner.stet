// Reads a ledger's rows quickly, straight into a journal's part.
//
// It only reads sound rows. On anything else it gives up, and leaves it to ./ledger to say what's
// wrong. Rows such as `2024/1/5,牛乳,900ml,2,420` are read here, a batch at a time, and any other
// goes to ./any_row.
part proofs/scanner

import csv
import time
import ./any_row { GaveUp, Row }
import ./batches { Batch, most_rows, window_size }
import ./journal_parts { Part }
import ./labels { Key, Labels, Meaning }
import ./lanes { Lanes, holds, holds_date, month_of, spelling_in, spells_whole }
import ./ledger { Layout }
import ./measures { Unit }
import ./packed { Packed, UsualSize }
import ./pages { UsualProduct }
import ./products { Bought, Name }
import ./spending
import ./words

// The most of a window that a piece of the ledger may fill.
pub const piece_size = (1 << 16) - 2

// `month` is how the open month's dates begin, and `day_count` is its length, or 0 if that's
// unknown. `units` has what each spelling of a unit stands for.
pub type Scanner {
  layout: Layout,
  part: Part = Part(),
  month: u64 = 0,
  day_count: u64 = 0,
  labels: Labels = Labels(),
  units: Map<u64, (Unit, u16)?> = Map(),
  others: any_row.Reader = any_row.Reader(),
}
  claim @day_count == 0 or (@part.when is some(when) and is_month(@month, @day_count, when))
  claim @others.knows(@part.names())
  claim every label in @labels.known { is_known(label, @part.names()) }
  claim every spelling, unit in @units { read_unit(spelling) == unit }

pub fn Scanner.new(layout: Layout) -> Scanner { Scanner { layout } }

pub fn Scanner.into_part(take self) -> Part { @part }

// The bytes of the ledger that a window begins with. `at` is their position in the ledger.
pub data Piece { at: Size, size: Size where it <= piece_size, is_last: Bool }

// Reads the rows that start from `start` up to `stop` in the window, and returns where the next one
// starts. Unless the ledger ends there, it leaves out a last row that may be cut short.
pub fn Scanner.scan(edit self, edit window: [u8], piece: Piece, start: Size, stop: Size) -> Size {
  require window.size == window_size, start <= piece.size

  @part.position = piece.at + start
  end = if piece.is_last {
    piece.size
  } else {
    start + (window[start..piece.size].find_last('\n') else return start) + 1
  }

  if window[start..end].utf8() is none { fail GaveUp {} }

  // A quote ends a run of simple rows, so nothing after it can be taken for one.
  window[end] = '"'
  var batch = Batch(@layout.width), lanes = Lanes {}, at = start
  while at < min(stop, end) {
    at = batch.split(window, u16(at), stop)
    if batch.row_count > 0 {
      lanes.fill(window, batch, @layout)
      @add_batch(window, batch, lanes)
    } else {
      next = row_end(window[..end], at) else if piece.is_last { end } else { break }
      @add_csv_row(window[at..next])
      at = next
    }
  }

  at
}

// Returns the position after the first line break that isn't in quotes.
pub fn row_end(text: [u8], start: Size) -> Size? {
  var is_quoted = false
  for at in start..text.size {
    if text[at] == '\n' and not is_quoted { return at + 1 }
    if text[at] == '"' { is_quoted = not is_quoted }
  }

  none
}

fn Scanner.add_csv_row(edit self, text: [u8]) {
  claim @layout == old @layout

  if text == "\n" or text == "\r\n" { return }
  var reader = csv.reader_with_blank_lines(text.utf8() else fail GaveUp {}, ',')
  has_row = reader.next() catch _ { fail GaveUp {} }
  if not has_row or reader.row.size != @layout.width { fail GaveUp {} }
  [date, item, size, count, yen] = @layout.positions
  cells = reader.row[..]
  @add_any_row(Row {
    date: cells[date],
    item: cells[item],
    size: cells[size],
    count: cells[count],
    yen: cells[yen],
  })
}

fn Scanner.add_any_row(edit self, row: Row) {
  claim @layout == old @layout
  claim if succeeds {
    @part.rows == old @part.rows + any_row.spending_in(row.date, row.yen)
  }

  claim if succeeds {
    @part.bought
      == old @part.bought + any_row.bought_in(row.date, row.item, row.size, row.count, row.yen)
  }

  @day_count = 0
  @others.add(edit @part, row)
}

inline fn Scanner.is_in_open_month(self, lanes: Lanes, row: Size) -> Bool {
  lanes.months[row] == @month and 1 <= lanes.days[row] <= @day_count
}

simd fn Scanner.add_batch(edit self, window: [u8], batch: Batch, lanes: Lanes) {
  require window.size == window_size
  proved require every row in 0..batch.row_count { lanes.has(row, window, batch, @layout) }
  claim @layout == old @layout

  // Each row is added once, with the yen and the month that its own cells give.
  claim if succeeds {
    @part.rows == old @part.rows + spending_before(batch.row_count, window, batch, @layout)
  }

  // Each purchase is filed under its own row's item and unit.
  claim if succeeds {
    adds_from_batch(old @part.bought, @part.bought, window, batch, @layout)
  }

  var ready = [u64(0); most_rows], row: Size = 0
  loop {
    invariant @part.rows == old @part.rows + spending_before(row, window, batch, @layout)

    invariant adds_from_batch(old @part.bought, @part.bought, window, batch, @layout)

    spec first = row
    var ready_count: Size = 0
    while row < batch.row_count {
      invariant row <= batch.row_count and ready_count == row - first
      invariant @are_rows(ready[..ready_count], first, window, batch)

      ready[ready_count] = @usual_purchase(window, batch, lanes, row) else break
      ready_count += 1
      row += 1
    }

    @part.add_usual(ready[..ready_count])
    if row == batch.row_count { return }
    if not @add_or_learn(window, batch, lanes, row) { continue }
    row += 1
  }
}

// Returns the row's purchase, if it's a usual one, in the open month and of a known product.
inline fn Scanner.usual_purchase(
  self,
  window: [u8],
  _batch: Batch,
  lanes: Lanes,
  row: Size,
) -> Packed? {
  proved require window.size == window_size
  proved require row < most_rows and lanes.has(row, window, _batch, @layout)
  claim if result is some(usual) { @is_row(usual, row, window, _batch) }

  if not @is_in_open_month(lanes, row) or lanes.purchases[row] == 0 { return none }
  meaning = try @labels.get(lanes.key(window, row))
  usual = try finished(lanes.purchases[row], meaning)
  proof row_is_right(self, lanes, row, window, _batch, packed.yen(lanes.purchases[row]))
  proof key_names_the_row(lanes, row, window, _batch, @layout)
  prove pages.unpacked(usual, @part.open_month()).yen == packed.yen(lanes.purchases[row])
  usual
}

// Puts in the product, and converts the size to its unit. Returns none if that's too large to pack.
inline fn finished(purchase: Packed, meaning: Meaning) -> Packed? {
  claim if result is some(usual) { packed.yen(usual) == packed.yen(purchase) }
  claim if result is some(usual) and packed.tag(purchase) < 32 {
    pages.product_of(usual) == meaning.product
  }

  size = try UsualSize.of(Int(packed.size(purchase)) * meaning.factor)
  pages.with_product(packed.with_size(purchase, size), try UsualProduct.of(meaning.product))
}

// Deals with a row that `add_batch` stopped at. Returns false if it has instead learned the month
// or the product, so that the row can be tried again.
simd fn Scanner.add_or_learn(
  edit self,
  window: [u8],
  batch: Batch,
  lanes: Lanes,
  row: Size,
) -> Bool {
  proved require window.size == window_size
  proved require row < batch.row_count and lanes.has(row, window, batch, @layout)
  claim @layout == old @layout
  claim if succeeds {
    @part.rows
      == old @part.rows + if result { spending_at(row, window, batch, @layout) } else { [] }
  }

  claim if succeeds {
    every each in @part.bought {
      (old @part.bought).has(each) or is_from_row(each, row, window, batch, @layout)
    }
  }

  proof unfold lanes.has(row, window, batch, @layout)
  [date, item, size, count, yen] = @layout.positions
  if not @is_in_open_month(lanes, row) {
    if lanes.days[row] != 0 and any_row.simple_date(batch.cell(window, row, date)) is some(day) {
      proof date_names_its_month(lanes.dates[row], batch.text(window, row, date), day)
      @part.turn_to(day.year_month())
      (@month, @day_count) = (lanes.months[row], u64(day.year_month().last_day().day))
      if lanes.days[row] <= @day_count { return false }
    }
  } else if words.size_of(lanes.sizes[row]) == 0 {
    if signed_number(lanes.yen[row]) is some(amount) {
      proof row_is_right(self, lanes, row, window, batch, amount)
      @part.add_spending(amount)
      return true
    }
  } else if lanes.purchases[row] != 0 and @learn(lanes.key(window, row)) {
    return false
  }

  @add_any_row(Row {
    date: batch.cell(window, row, date),
    item: batch.cell(window, row, item),
    size: batch.cell(window, row, size),
    count: batch.cell(window, row, count),
    yen: batch.cell(window, row, yen),
  })

  true
}

fn signed_number(word: u64) -> Int? {
  claim if result is some(amount) { spells_signed(word, amount) }

  size = words.size_of(word)
  if size == 8 { return none }
  is_negative = (word & 0xff) == '-' and size > 1
  amount =
    Int(if is_negative { words.number(word >> 8, size - 1) } else { words.number(word, size) })
  if amount == 0 { none } else if is_negative { -amount } else { amount }
}

// Returns false if the key was known already, or can't be kept.
inline fn Scanner.learn(edit self, key: Key) -> Bool {
  proved require 1 <= key.size <= labels.longest and key.shape >> 56 == key.size
  claim @layout == old @layout and @part.rows == old @part.rows and @part.bought == old @part.bought

  if @labels.get(key) is not none { return false }
  slot = @labels.free_slot(key) else return false
  spelling = key.shape & words.mask(7)
  (unit, factor) = @units.get_or_insert_by(spelling, () => read_unit(spelling)) else return false
  product = @part.add_product(any_row.label(key.bytes[..key.size]), unit)
  prove name_for(key.bytes[..key.size], spelling) == @part.names()[product]
  @labels.put(slot, key, Meaning { product: u32(product), factor })
  true
}

// Returns what a size stands for, for each 1 of its number, if that doesn't depend on the number.
fn read_unit(spelling: u64) -> (Unit, u16)? {
  bytes = spelling.le_bytes()
  one = any_row.tidied(concat(["1", bytes[..7].cut(0xff).0])) catch _ { return none }
  if one.get(1) is some('0'..='9' | '.' | ',') { return none }
  size = try measures.parse(one)
  (size.unit, try u16.of(try packed.whole(size.amount)))
}

// The rest of this file defines terms for claims.

// What a row's date and yen cells say, to the reader that takes any row.
spec fn spending_at(row: Int, window: [u8], batch: Batch, layout: Layout) -> [spending.Row] {
  opaque
  [date, _, _, _, yen] = layout.positions
  any_row.spending_in(batch.text(window, row, date), batch.text(window, row, yen))
}

spec fn spending_before(row: Int, window: [u8], batch: Batch, layout: Layout) -> [spending.Row] {
  if row <= 0 { return [] }
  spending_before(row - 1, window, batch, layout) + spending_at(row - 1, window, batch, layout)
}

// The purchase has the row's month, yen, item and unit.
spec fn is_from_row(bought: Bought, row: Int, window: [u8], batch: Batch, layout: Layout) -> Bool {
  opaque
  bought_at(row, window, batch, layout).has(bought)
    or (spending_at(row, window, batch, layout)
        == [spending.Row { when: bought.when, yen: bought.purchase.yen }]
      and name_at(row, window, batch, layout) == bought.name)
}

spec fn bought_at(row: Int, window: [u8], batch: Batch, layout: Layout) -> [Bought] {
  [date, item, size, count, yen] = layout.positions
  any_row.bought_in(
    batch.text(window, row, date),
    batch.text(window, row, item),
    batch.text(window, row, size),
    batch.text(window, row, count),
    batch.text(window, row, yen),
  )
}

// A row's item, and the unit that follows the number in its size.
spec fn name_at(row: Int, window: [u8], batch: Batch, layout: Layout) -> Name? {
  [_, item, size, _, _] = layout.positions
  cell = window.slice(batch.start(row, item), batch.start(row, item + 1) - 1) else return none
  word = window.le64(batch.start(row, size)) else return none
  name_for(cell, spelling_in(word))
}

spec fn name_for(item: [u8], spelling: u64) -> Name? {
  opaque
  (unit, _) = read_unit(spelling) else return none
  any_row.name_in(item, unit)
}

spec fn adds_from_batch(
  before: [Bought],
  after: [Bought],
  window: [u8],
  batch: Batch,
  layout: Layout,
) -> Bool {
  every each in after {
    before.has(each)
      or any row in 0..batch.row_count { is_from_row(each, row, window, batch, layout) }
  }
}
