// Reads the commonest forms of cell in a whole batch at once, with a row in each vector lane.
part proofs/lanes

import cpu/simd512
import ./batches { Batch, RowCount, most_rows, window_size }
import ./labels { Key }
import ./ledger { Layout }
import ./packed
import ./words

type Numbers = [u64; most_rows]

// The first eight bytes of each row's cells, and what they say if they're in their commonest form.
// - `items` has where the cell starts, and its size in the high half.
// - `months` has how each date begins, and `days` has its day, or 0.
// - `purchases` has the days into the month as its tag, and the size's number. It's 0 for a row
//   that isn't such a purchase.
// - `shapes` has the unit's spelling, and the item's size in its top byte.
pub data Lanes {
  dates: Numbers = [0; most_rows],
  date_ends: Numbers = [0; most_rows],
  items: [u32; most_rows] = [0; most_rows],
  names: Numbers = [0; most_rows],
  name_ends: Numbers = [0; most_rows],
  sizes: Numbers = [0; most_rows],
  counts: Numbers = [0; most_rows],
  yen: Numbers = [0; most_rows],
  months: Numbers = [0; most_rows],
  days: Numbers = [0; most_rows],
  purchases: Numbers = [0; most_rows],
  shapes: Numbers = [0; most_rows],
  homes: [u16; most_rows] = [0; most_rows],
}

pub inline fn Lanes.fill(edit self, window: [u8], batch: Batch, layout: Layout) {
  proved require batch.is_cut_from(window) and batch.width == layout.width
  claim every row in 0..batch.row_count { @has(row, window, batch, layout) }

  @load(window, batch, layout)
  @read(batch.row_count)
  prove every row in 0..batch.row_count { @has(row, window, batch, layout) } by {
    lanes_have_the_row(self, row, window, batch, layout)
  }
}

// This is bound by its stores, so it leaves the vector code to find where short cells end.
fn Lanes.load(edit self, window: [u8], batch: Batch, layout: Layout) {
  require window.size == window_size
  claim every row in 0..batch.row_count { @is_loaded(row, window, batch, layout) }

  [date, item, size, count, yen] = layout.positions
  for row in 0..batch.row_count {
    starts = batch.row(row)
    @dates[row] = window.load_le64(starts[date])
    @date_ends[row] = window.load_le64(Int(starts[date]) + 3)
    @sizes[row] = window.load_le64(starts[size])
    @counts[row] = window.load_le64(starts[count])
    @yen[row] = window.load_le64(starts[yen])

    // A last cell's CR is taken as part of the name here, and trimmed from the label later.
    (start, name_size) = (starts[item], starts[item + 1] - starts[item] - 1)
    @items[row] = u32(start) | (u32(name_size) << 16)
    @names[row] = window.load_le64(start)
    @name_ends[row] = window.load_le64(Int(start) + max(name_size, 8) - 8)
  }
}

// Every lane works out every answer, and keeps it only if the cell was in that form. So what's
// thrown away may have wrapped.
simd fn Lanes.read(edit self, row_count: RowCount) {
  claim every row in 0..row_count { @is_read(row) }

  simd512.enable()
  for row in 0..row_count {
    date = @dates[row]
    @months[row] = date & words.mask(words.month_size(date))
    @days[row] = words.day(date, @date_ends[row])
    name = words.mask(@items[row] >> 16)
    @homes[row] = u16(labels.home(@names[row] & name, @name_ends[row] & name))
  }

  for row in 0..row_count {
    invariant every done in 0..row { @has_read_yen(done) and @has_read_shape(done) }

    (size, name_size) = (words.size_of(@sizes[row]), u64(@items[row] >> 16))
    digit_count = words.digit_count(@sizes[row])
    amount = words.number(@sizes[row], digit_count)
    count = (@counts[row] & 0xff) ^ '0'
    yen = words.number(@yen[row], words.size_of(@yen[row]) & 7)
    is_simple = (digit_count < size)
      & (size < 8)
      & (name_size > 0)
      & (name_size <= labels.longest)
      & (words.size_of(@counts[row]) == 1)
      & (count <= 9)
    purchase = packed.of_any((@days[row] -% 1) & 31, amount, count, yen)
    prove purchase == 0 or spells_whole(@yen[row], packed.yen(purchase))
    @purchases[row] = if is_simple { purchase } else { 0 }
    @shapes[row] = words.rest(@sizes[row], size, digit_count) | (name_size <<% 56)
  }
}

pub inline fn Lanes.key(self, window: [u8], row: Size) -> Key {
  from window

  start = Int(@items[row] & 0xffff)
  Key {
    bytes: window[start..start + labels.longest],
    size: @items[row] >> 16,
    shape: @shapes[row],
    home: @homes[row],
  }
}
