// Reads a whole ledger into a journal, with each core scanning a part of it.
import cores
import io
import parallel
import ./any_row { GaveUp }
import ./batches
import ./journal { Journal, Part }
import ./ledger { Layout }
import ./scanner { Scanner }

// Reads standard input if there's no path. A regular file is read a piece at a time.
pub fn journal_of(path: Path?) -> Journal {
  file = open_if_regular(path) else return from_bytes(io.reader_or_stdin(path).read_all())
  size = file.size()
  scan_file(file, size, part_count_for(size), scanner.piece_size) catch GaveUp(_) {
    journal.of(ledger.parse(file.read_all()))
  }
}

fn open_if_regular(path: Path?) -> io.File? {
  named = path else return io.open_stdin()
  if io.stat(named)?.kind == :file { io.open(named) } else { none }
}

fn from_bytes(text: [u8]) -> Journal {
  scan_bytes(text, part_count_for(text.size), scanner.piece_size) catch GaveUp(_) {
    journal.of(ledger.parse(text))
  }
}

// A part has at least this many bytes, or it isn't worth a thread.
const least_part_size = 256 * 1024

fn part_count_for(size: Size) -> Size {
  if size < 2 * least_part_size { 1 } else { min(size / least_part_size, cores.count()) }
}

fn scan_file(file: io.File, size: Size, part_count: Size, piece_size: Size) -> Journal {
  header = read_header(size, (at, edit piece) => read_fully(file, at, edit piece))
  join(cores.map(header.shares(size, part_count), share => {
    scan_share(
      header.layout,
      share,
      size,
      piece_size,
      (at, edit piece) => read_fully(file, at, edit piece),
    )
  }))
}

// Gives up on a file that turns out to be shorter than it said.
fn read_fully(file: io.File, at: Size, edit piece: [u8]) {
  if file.read_at(at, edit piece) < piece.size { fail GaveUp {} }
}

fn scan_bytes(text: [u8], part_count: Size, piece_size: Size) -> Journal {
  header = read_header(text.size, (at, edit piece) => piece.copy_from(text[at..at + piece.size]))
  join(parallel.map(header.shares(text.size, part_count), share => {
    scan_share(
      header.layout,
      share,
      text.size,
      piece_size,
      (at, edit piece) => piece.copy_from(text[at..at + piece.size]),
    )
  }))
}

data Header { layout: Layout, first_row: Size }

// `size` is the ledger's, and `fill` reads a piece of it from a position.
fn read_header<E>(size: Size, fill: fn(Size, edit [u8]) fails E | GaveUp) -> Header {
  var head = List<u8>.filled(min(size, 4096), 0)
  fill(0, edit head)
  end = scanner.row_end(head, 0) else if head.size == size { size } else { fail GaveUp {} }
  Header { layout: ledger.layout(head[..end]) else fail GaveUp {}, first_row: end }
}

// A part has the rows that start within its share of the bytes.
data Share { from: Size, stop: Size }

fn Header.shares(self, size: Size, part_count: Size) -> List<Share> {
  each = (size - @first_row).ceil_div(part_count)
  List.filled_by(part_count, number => Share {
    from: min(@first_row + number * each, size),
    stop: min(@first_row + (number + 1) * each, size),
  })
}

fn scan_share<E>(
  layout: Layout,
  share: Share,
  size: Size,
  piece_size: Size,
  fill: fn(Size, edit [u8]) fails E | GaveUp,
) -> Scanned {
  var window = List<u8>.filled(batches.window_size, 0), reader = Scanner(layout)
  var start = share.from - 1
  loop {
    edit piece = window[..min(512, size - start)]
    fill(start, edit piece)
    line_end = piece.find('\n')
    start += line_end.map(at => at + 1) else piece.size
    if line_end is not none or start == size { break }
  }

  var at = start
  while at < share.stop {
    filled = min(piece_size, size - at)
    fill(at, edit window[..filled])
    scanned = reader.scan(edit window, filled, 0, share.stop - at, is_last: at + filled == size)
    if scanned == 0 { fail GaveUp {} }  // The row is longer than a piece.
    at += scanned
  }

  Scanned { start, end: at, part: reader.into_part() }
}

data Scanned { start: Size, end: Size, part: Part }

// A part guesses that a row starts after any line break. If that was in a quoted cell, the part
// before it ends somewhere else.
fn join(take scanned: List<Scanned>) -> Journal {
  for at in 1..scanned.size {
    if scanned[at].start != scanned[at - 1].end { fail GaveUp {} }
  }

  var parts = List<Part>()
  for each in take scanned { parts.push(each.part) }
  journal.join(parts)
}
