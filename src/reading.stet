// Reads a whole ledger into a journal, with each core scanning a part of it.
import cores
import io
import parallel
import ./journal { Journal, Part }
import ./ledger { Layout }
import ./scanner { GaveUp, Scanner }

// Reads standard input if there's no path. A regular file is read a piece at a time.
pub fn journal_of(path: Path?) -> Journal {
  file = open_if_regular(path) else return from_bytes(io.reader_or_stdin(path).read_all())
  size = file.size()
  scan_file(file, size, part_count_for(size), piece_size) catch GaveUp(_) {
    journal.of(ledger.parse(file.read_all()))
  }
}

fn open_if_regular(path: Path?) -> io.File? {
  named = path else return io.open_stdin()
  if io.stat(named)?.kind == :file { io.open(named) } else { none }
}

fn from_bytes(text: [u8]) -> Journal {
  scan_bytes(text, part_count_for(text.size)) catch GaveUp(_) { journal.of(ledger.parse(text)) }
}

// A part has at least this many bytes, or it isn't worth a thread.
const least_part_size = 256 * 1024

fn part_count_for(size: Size) -> Size {
  if size < 2 * least_part_size { 1 } else { min(size / least_part_size, cores.count()) }
}

const piece_size = 64 * 1024

// Rows that start this near the end of a piece are left for the next, where they'll have a margin.
const piece_overlap = 256

fn scan_file(file: io.File, size: Size, part_count: Size, first_piece_size: Size) -> Journal {
  var head = List<u8>.filled(min(size, 4096), 0)
  read_fully(file, 0, edit head)
  (layout, first_row) = read_header(head, is_all: head.size == size)
  join(cores.map(List.filled_by(part_count, number => number), number => {
    (from, stop) = share(first_row, size, number, part_count)
    var buffer = List<u8>.filled(min(first_piece_size, size), 0), reader = Scanner(layout)
    start = next_line_start(file, size, from)
    var at = start
    while at < stop {
      edit piece = buffer.first_items(size - at)
      read_fully(file, at, edit piece)
      is_all = at + piece.size == size
      reach = if is_all { piece.size } else { max(piece.size - piece_overlap, 0) }
      scanned = reader.scan(piece, 0, min(reach, stop - at), is_all)
      if scanned == 0 { buffer.grow_by(buffer.size, 0) }
      at += scanned
    }

    Scanned { start, end: at, part: reader.into_part() }
  }))
}

// Returns the first position from `from` on that follows a line break, or else the file's size.
fn next_line_start(file: io.File, size: Size, from: Size) -> Size {
  var buffer = [u8(0); 512]
  for at in from - 1..size by buffer.size {
    edit piece = buffer.first_items(size - at)
    read_fully(file, at, edit piece)
    if piece.find('\n') is some(found) { return at + found + 1 }
  }

  size
}

// Gives up on a file that turns out to be shorter than it said.
fn read_fully(file: io.File, at: Size, edit piece: [u8]) {
  if file.read_at(at, edit piece) < piece.size { fail GaveUp {} }
}

fn scan_bytes(text: [u8], part_count: Size) -> Journal {
  (layout, first_row) = read_header(text, is_all: true)
  join(parallel.filled_by(part_count, number => {
    (from, stop) = share(first_row, text.size, number, part_count)
    start = min(from + text[from - 1..].find_or_end('\n'), text.size)
    var reader = Scanner(layout)
    end = reader.scan(text, start, stop, is_all: true)
    Scanned { start, end, part: reader.into_part() }
  }))
}

// Returns the layout, and where the first row starts.
fn read_header(text: [u8], is_all: Bool) -> (Layout, Size) {
  end = scanner.row_end(text, 0) else if is_all { text.size } else { fail GaveUp {} }
  (ledger.layout(text[..end]) else fail GaveUp {}, end)
}

// A part has the rows that start within its share of the bytes.
fn share(first_row: Size, size: Size, number: Size, part_count: Size) -> (Size, Size) {
  each = (size - first_row).ceil_div(part_count)
  (min(first_row + number * each, size), min(first_row + (number + 1) * each, size))
}

data Scanned { start: Size, end: Size, part: Part }

// A part guesses that a row starts after any line break. If that was in a quoted cell, the part
// before it ends somewhere else.
fn join(take scanned: List<Scanned>) -> Journal {
  for at in 1..scanned.size {
    if scanned[at].start != scanned[at - 1].end { fail GaveUp {} }
  }

  var parts = List<Part>()
  for each in take scanned { parts.push(each.part) }
  journal.join(parts)
}
