// Finds the cells of a run of simple rows, 64 bytes at a time. A row is simple if it has no quote
// and no lone CR, and has as many cells as the header.
import masks
import cpu/simd512

// A window holds a piece of the ledger. It has room for any u16 position and a margin after it, so
// a cell can be loaded in whole words and vectors with no test of its position.
pub const window_size = (1 << 16) + 128

pub const most_rows = 128
pub type RowCount = Int where 0 <= it <= most_rows

// `starts` has where each cell starts, row after row, and then where the next row does.
pub type Batch {
  width: Size,
  starts: List<u16>,
  pub readonly row_count: RowCount = 0,
  has_cr: Bool = false,
}

const block_size = 64

pub fn Batch.new(width: Size) -> Batch {
  Batch { width, starts: List.filled(most_rows * width + block_size + 1, 0) }
}

// Takes the simple rows from `start` on that start before `stop`, as many as fit. Returns where the
// next row starts. The ledger's bytes have to be followed by a quote, at a position below 65,535.
pub simd fn Batch.split(edit self, window: [u8], start: u16, stop: Size) -> Size {
  require window.size == window_size

  simd512.enable()
  edit starts = @starts[..]
  starts[0] = start
  var from = start, cell_count: Size = 0, line_count: Size = 0, any_cr: u64 = 0
  loop {
    block = window[from..Int(from) + block_size + 1]
    crs = masks.bitmask_x64(k => block[k] == '\r')
    odd = masks.bitmask_x64(k => block[k] == '"')
      | (crs & masks.bitmask_x64(k => block[k + 1] != '\n'))
    before_odd = odd ^ (odd -% 1)
    line_ends = masks.bitmask_x64(k => block[k] == '\n') & before_odd
    cell_ends = (masks.bitmask_x64(k => block[k] == ',') & before_odd) | line_ends
    write_starts(edit starts[cell_count + 1..cell_count + 1 + block_size], from, cell_ends)
    cell_count += cell_ends.count_ones()
    line_count += line_ends.count_ones()
    any_cr |= crs
    if odd != 0 or cell_count + 1 + block_size >= starts.size { break }
    from += block_size
  }

  var row_count =
    min(count_whole_rows(window, starts[..cell_count + 1], @width, line_count), most_rows)
  while row_count > 0 and starts[(row_count - 1) * @width] >= stop { row_count -= 1 }
  (@row_count, @has_cr) = (row_count, any_cr != 0)
  @starts[row_count * @width]
}

// A block seldom ends more cells than this. Writing this many whether it does or not takes no
// branch, and the next block writes over the spare ones.
const usual_ends = 12

inline fn write_starts(edit starts: [u16], from: u16, cell_ends: u64) {
  var left = cell_ends
  for k in 0..usual_ends {
    starts[k] = u16.wrap(Int(from) + 1 + left.trailing_zeros())
    left &= left -% 1
  }

  for k in usual_ends..cell_ends.count_ones() {
    starts[k] = u16(Int(from) + 1 + left.trailing_zeros())
    left &= left -% 1
  }
}

// Counts the rows before the first that has the wrong number of cells.
inline fn count_whole_rows(window: [u8], starts: [u16], width: Size, line_count: Size) -> Size {
  row_count = (starts.size - 1) / width
  var in_place = 0
  for row in 1..row_count + 1 {
    in_place += Int(window[Int(starts[row * width]) - 1] == '\n')
  }

  if in_place == row_count and line_count == row_count { return row_count }

  for cell in 1..starts.size {
    if (window[Int(starts[cell]) - 1] == '\n') != (cell % width == 0) { return (cell - 1) / width }
  }

  row_count
}

pub inline fn Batch.cell(self, window: [u8], row: Size, position: Size) -> [u8] {
  from window

  at = row * @width + position
  bytes = window[@starts[at]..Int(@starts[at + 1]) - 1]
  bytes.strip_suffix("\r") else bytes
}

// One cell of each row: where it starts, its size, and the eight bytes from its start, which may
// run on into the next cells.
pub data Cells {
  starts: [u16; most_rows] = [0; most_rows],
  sizes: [u16; most_rows] = [0; most_rows],
  words: [u64; most_rows] = [0; most_rows],
}

pub inline fn Batch.load(self, window: [u8], position: Size, edit cells: Cells) {
  require window.size == window_size

  starts = @starts[..]
  var at = position
  for row in 0..@row_count {
    (start, next) = (starts[at], starts[at + 1])
    (cells.starts[row], cells.sizes[row]) = (start, next -% start -% 1)
    cells.words[row] = window.load_le64(start)
    at += @width
  }

  if @has_cr and position == @width - 1 {
    for row in 0..@row_count { cells.sizes[row] = u16(@cell(window, row, position).size) }
  }
}
