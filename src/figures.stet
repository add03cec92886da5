// Lays out a table of figures, as `unicode.format_table` would, without a Text for each cell.
import ./spending { Yen }

// The first column is aligned left, and the others right. Every cell has to be printable ASCII, and
// every row needs at least two cells, the last of which isn't empty.
pub type Table {
  cells: List<u8> = [],
  cell_ends: List<Size> = [],
  row_sizes: List<Size> = [],
  widths: List<Size> = [],
  column: Size = 0,
}

pub fn Table.new() -> Table { Table {} }

pub fn Table.add(edit self, cell: Str) {
  @cells.extend(cell)
  @end_cell()
}

// Adds an amount with commas between its thousands, and with `plus` before it if it's above zero.
pub fn Table.add_yen(edit self, amount: Yen, plus: Str = "") {
  if amount > 0 { @cells.extend(plus) }
  small = u32.of(amount) else u32.of(-amount) else return @add(amount.text().with_commas())
  if amount < 0 { @cells.push('-') }
  @push_thousands(small)
  @end_cell()
}

fn Table.push_thousands(edit self, number: u32) {
  if number < 1000 { return @cells.extend_number(number, 10) }
  @push_thousands(number / 1000)
  @cells.extend([',', digit(number / 100), digit(number / 10), digit(number)])
}

fn digit(number: u32) -> u8 { '0' + u8(number % 10) }

fn Table.end_cell(edit self) {
  if @column == @widths.size { @widths.push(0) }
  @widths[@column] = max(@widths[@column], @cells.size - (@cell_ends.last() else 0))
  @cell_ends.push(@cells.size)
  @column += 1
}

pub fn Table.end_row(edit self) { @row_sizes.push(replace(edit @column, 0)) }

const gap = 2

pub fn Table.text(self) -> Text {
  var out = List<u8>.filled(@row_sizes.size * @widths.sum(width => width + gap), ' ')
  var at = 0, cell_count = 0, start = 0
  for row_size in @row_sizes {
    for column, end in @cell_ends[cell_count..cell_count + row_size] {
      cell = @cells[start..end]
      to = if column == 0 { at } else { at + gap + @widths[column] - cell.size }
      out[to..to + cell.size].copy_from(cell)
      at = if column == 0 { at + @widths[0] } else { to + cell.size }
      start = end
    }

    out[at] = '\n'
    at += 1
    cell_count += row_size
  }

  out.truncate(at)
  out.into_text() else panic("the cells are ASCII")
}
