// Finds the cells of a run of simple rows, 64 bytes at a time. A row is simple if it has no quote
// and no lone CR, and has as many cells as the header.
part proofs/batches

import masks
import cpu/simd512

// A window holds a piece of the ledger. It has room for any u16 position and a margin after it, so
// a cell can be loaded in whole words and vectors with no test of its position.
pub const window_size = (1 << 16) + 128

pub const most_rows = 128
pub type RowCount = Int where 0 <= it <= most_rows

// `starts` has where each cell starts, row after row, and then where the next row does.
pub type Batch {
  pub readonly width: Size,
  pub readonly starts: List<u16>,
  pub readonly row_count: RowCount = 0,
}

// The bytes before `next` are one whole cell and the comma or line break that ends it.
pub spec fn is_cell(window: [u8], start: Int, next: Int) -> Bool {
  0 <= start < next <= window.size
    and (window[next - 1] == ',' or window[next - 1] == '\n')
    and every at in start..next - 1 { is_in_cell(window, at) }
}

spec fn is_in_cell(window: [u8], at: Int) -> Bool {
  0 <= at < window.size - 1
    and window[at] != ','
    and window[at] != '\n'
    and (window[at] != '\r' or window[at + 1] == '\n')
}

// Where a cell starts. The position may be `width`, for where the next row does.
pub spec fn Batch.start(self, row: Int, position: Int) -> Int {
  Int(@starts.get(row * @width + position) else 0)
}

pub spec fn Batch.has_cell(self, window: [u8], row: Int, position: Int) -> Bool {
  is_cell(window, @start(row, position), @start(row, position + 1))
}

pub spec fn Batch.is_cut_from(self, window: [u8]) -> Bool {
  every row in 0..@row_count {
    every position in 0..@width { @has_cell(window, row, position) }
  }
}

pub spec fn text_between(window: [u8], start: Int, next: Int) -> [u8] {
  if not (0 <= start < next <= window.size) { return [] }
  window[start..if start < next - 1 and window[next - 2] == '\r' { next - 2 } else { next - 1 }]
}

pub spec fn Batch.text(self, window: [u8], row: Int, position: Int) -> [u8] {
  opaque
  text_between(window, @start(row, position), @start(row, position + 1))
}

const block_size = 64

pub fn Batch.new(width: Size) -> Batch {
  Batch { width, starts: List.filled(most_rows * width + block_size + 1, 0) }
}

// Takes the simple rows from `start` on that start before `stop`, as many as fit. Returns where the
// next row starts. The ledger's bytes have to be followed by a quote, at a position below 65,535.
pub simd fn Batch.split(edit self, window: [u8], start: u16, stop: Size) -> Size {
  require window.size == window_size
  proved require has_quote_from(window, start)
  claim @is_cut_from(window) and @width == old @width

  // No bytes fall between one batch and the next.
  claim @start(0, 0) == start and result == @start(@row_count, 0)

  simd512.enable()
  edit starts = @starts[..]
  starts[0] = start
  var from = start, cell_count: Size = 0, line_count: Size = 0
  loop {
    invariant has_quote_from(window, from) and starts[0] == start
    invariant are_cells(window, starts, cell_count) and starts[cell_count] <= from
    invariant every at in Int(starts[cell_count])..Int(from) { is_in_cell(window, at) }

    block = window[from..Int(from) + block_size + 1]
    crs = masks.bitmask_x64(k => block[k] == '\r')
    odd = masks.bitmask_x64(k => block[k] == '"')
      | (crs & masks.bitmask_x64(k => block[k + 1] != '\n'))
    before_odd = odd ^ (odd -% 1)
    line_ends = masks.bitmask_x64(k => block[k] == '\n') & before_odd
    cell_ends = (masks.bitmask_x64(k => block[k] == ',') & before_odd) | line_ends
    spec simple = odd.trailing_zeros()
    prove every k in 0..64 { has_bit(before_odd, k) == (k <= simple) }
    prove every k in 0..64 {
      has_bit(odd, k) == (block[k] == '"' or block[k] == '\r' and block[k + 1] != '\n')
    }

    prove every k in 0..64 {
      has_bit(cell_ends, k) == (k < simple and (block[k] == ',' or block[k] == '\n'))
    }

    prove has_quote_from(window, from + simple)
    prove marks_ends(window, from, cell_ends, simple)
    spec before = starts
    write_starts(edit starts[cell_count + 1..cell_count + 1 + block_size], from, cell_ends)
    prove every k in 0..cell_ends.count_ones() {
      starts[cell_count + 1 + k] == from + 1 + after_bits(cell_ends, k).trailing_zeros()
    }

    prove are_cells(window, starts, cell_count) and starts[cell_count] == before[cell_count]
    proof block_is_cut(window, starts, cell_count, from, cell_ends, simple, cell_ends.count_ones())
    proof bits_run_out(cell_ends, cell_ends.count_ones())
    cell_count += cell_ends.count_ones()
    line_count += line_ends.count_ones()
    if odd != 0 or cell_count + 1 + block_size >= starts.size { break }
    from += block_size
  }

  var row_count =
    min(count_whole_rows(window, starts[..cell_count + 1], @width, line_count), most_rows)
  while row_count > 0 and starts[(row_count - 1) * @width] >= stop { row_count -= 1 }
  prove row_count * @width <= cell_count
  prove every row in 0..row_count {
    every position in 0..@width { 0 <= row * @width + position < cell_count }
  }

  @row_count = row_count
  @starts[row_count * @width]
}

// A block seldom ends more cells than this. Writing this many whether it does or not takes no
// branch, and the next block writes over the spare ones, which may have wrapped.
const usual_ends = 12

inline fn write_starts(edit starts: [u16], from: u16, cell_ends: u64) {
  proved require every k in 0..64 { not has_bit(cell_ends, k) or from + 1 + k <= 0xffff }
  claim every k in 0..cell_ends.count_ones() {
    starts[k] == from + 1 + after_bits(cell_ends, k).trailing_zeros()
  }

  var left = cell_ends
  for k in 0..usual_ends {
    invariant left == after_bits(cell_ends, k)
    invariant every done in 0..min(k, cell_ends.count_ones()) {
      starts[done] == from + 1 + after_bits(cell_ends, done).trailing_zeros()
    }

    proof bits_run_out(cell_ends, k)
    starts[k] = u16.wrap(Int(from) + 1 + left.trailing_zeros())
    left &= left -% 1
  }

  for k in usual_ends..cell_ends.count_ones() {
    invariant left == after_bits(cell_ends, k)
    invariant every done in 0..min(k, cell_ends.count_ones()) {
      starts[done] == from + 1 + after_bits(cell_ends, done).trailing_zeros()
    }

    starts[k] = u16(Int(from) + 1 + left.trailing_zeros())
    left &= left -% 1
  }
}

// Counts the rows before the first that has the wrong number of cells.
inline fn count_whole_rows(window: [u8], starts: [u16], width: Size, line_count: Size) -> Size {
  claim result * width <= max(starts.size - 1, 0)

  row_count = (starts.size - 1) / width
  var in_place = 0
  for row in 1..row_count + 1 {
    in_place += Int(window[Int(starts[row * width]) - 1] == '\n')
  }

  if in_place == row_count and line_count == row_count { return row_count }

  for cell in 1..starts.size {
    if (window[Int(starts[cell]) - 1] == '\n') != (cell % width == 0) { return (cell - 1) / width }
  }

  row_count
}

pub inline fn Batch.cell(self, window: [u8], row: Size, position: Size) -> [u8] {
  from window
  claim if @has_cell(window, row, position) { result == @text(window, row, position) }

  at = row * @width + position
  bytes = window[@starts[at]..Int(@starts[at + 1]) - 1]
  bytes.strip_suffix("\r") else bytes
}

// Returns where each of a row's cells starts, and then where the next row does.
pub inline fn Batch.row(self, row: Size) -> [u16] { @starts[row * @width..][..@width + 1] }
