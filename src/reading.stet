// Reads a whole ledger into a journal, with each core scanning a part of it.
import parallel
import ./journal { Journal, Part }
import ./ledger { Layout }
import ./scanner { GaveUp, Scanner }

// A part has at least this many bytes, or it isn't worth a thread.
const least_part_size = 256 * 1024

pub fn from_bytes(text: [u8], core_count: Int) -> Journal {
  scan_bytes(text, (text.size / least_part_size).clamp(1, core_count)) catch GaveUp(_) {
    journal.of(ledger.parse(text))
  }
}

fn scan_bytes(text: [u8], part_count: Size) -> Journal {
  (layout, first_row) = read_header(text, is_all: true)
  join(parallel.filled_by(part_count, number => {
    (from, stop) = share(first_row, text.size, number, part_count)
    start = min(from + text[from - 1..].find_or_end('\n'), text.size)
    var reader = Scanner(layout)
    end = reader.scan(text, start, stop, is_all: true)
    Scanned { start, end, part: reader.into_part() }
  }))
}

// Returns the layout, and where the first row starts.
fn read_header(text: [u8], is_all: Bool) -> (Layout, Size) {
  end = scanner.row_end(text, 0) else if is_all { text.size } else { fail GaveUp {} }
  (ledger.layout(text[..end]) else fail GaveUp {}, end)
}

// A part has the rows that start within its share of the bytes.
fn share(first_row: Size, size: Size, number: Size, part_count: Size) -> (Size, Size) {
  each = (size - first_row).ceil_div(part_count)
  (min(first_row + number * each, size), min(first_row + (number + 1) * each, size))
}

data Scanned { start: Size, end: Size, part: Part }

// A part guesses that a row starts after any line break. If that was in a quoted cell, the part
// before it ends somewhere else.
fn join(take scanned: List<Scanned>) -> Journal {
  for at in 1..scanned.size {
    if scanned[at].start != scanned[at - 1].end { fail GaveUp {} }
  }

  var parts = List<Part>()
  for each in take scanned { parts.push(each.part) }
  journal.join(parts)
}
