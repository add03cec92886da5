// Reads a whole ledger into a journal, on all cores.
//
// The ledger is cut into small shares, and each core scans one after another into a part of its
// own. So a core that starts late, or is shared with another program, holds nobody up.
import cores
import io
import unix { Process, ProcessControl }
import ./any_row { GaveUp }
import ./batches
import ./journal { Journal }
import ./journal_parts { Part }
import ./ledger { Layout }
import ./scanner { Piece, Scanner }

// Reads standard input if there's no path. A regular file is read a piece at a time.
pub fn journal_of(path: Path?) -> Journal {
  // The scanner never refuses a ledger. Only the plain reader does.
  claim if fails ledger.Mistakes(_) { ledger.parse failed _ }

  file = open_if_regular(path) else return from_bytes(io.reader_or_stdin(path).read_all())
  scanned = scan_if_sound(file.size(), (at, edit piece) => read_fully(file, at, edit piece))
  scanned else journal.of(ledger.parse(file.read_all()).entries)
}

fn open_if_regular(path: Path?) -> io.File? {
  named = path else return io.open_stdin()
  if io.stat(named)?.kind == :file { io.open(named) } else { none }
}

// Gives up on a file that turns out to be shorter than it said.
fn read_fully(file: io.File, at: Size, edit piece: [u8]) {
  if file.read_at(at, edit piece) < piece.size { fail GaveUp {} }
}

fn from_bytes(text: [u8]) -> Journal {
  scanned = scan_if_sound(text.size, (at, edit piece) => piece.copy_from(text[at..at + piece.size]))
  scanned else journal.of(ledger.parse(text).entries)
}

// A ledger needs this many bytes for each core, or it isn't worth a thread.
const bytes_for_a_core = 256 * 1024

// A share usually takes one piece, with this much to spare for a last row that runs past its end.
const spare_bytes = 512

// How the work is divided.
data Plan {
  core_count: Size,
  share_size: Size,
  piece_size: Size = scanner.piece_size,
  uses_every_cpu: Bool = false,
}

// `size` is the ledger's, and `fill` reads a piece of it from a position.
fn scan_if_sound(
  size: Size,
  fill: concurrent fn(Size, edit [u8]) fails GaveUp | io.Error,
) -> Journal? {
  if size >= 2 * bytes_for_a_core {
    core_count = min(size / bytes_for_a_core, cores.count())
    share_size = scanner.piece_size - spare_bytes
    plan = Plan { core_count, share_size, uses_every_cpu: core_count == Process.cpus().size }
    if scan(size, plan, fill) is some(all) { return all }
  }

  // In one share, a line break in a quoted cell can't be mistaken for the end of a row.
  scan(size, Plan { core_count: 1, share_size: max(size, 1) }, fill)
}

locked port Shares = Counter { next }

type Counter { dealt: Size = 0 }

fn Counter.next(edit self) -> Size { replace(edit @dealt, @dealt + 1) }

// The rows that were read for a share.
data Stretch { start: Size, end: Size }

fn scan(
  size: Size,
  plan: Plan,
  fill: concurrent fn(Size, edit [u8]) fails GaveUp | io.Error,
) -> Journal? {
  (layout, first_row) = read_header(size, fill) catch GaveUp(_) { return none }
  by_core = with Shares = Counter {} {
    cores.map(List.filled_by(plan.core_count, core => core), core => {
      if plan.uses_every_cpu { move_to_cpu(core) }
      var window = List<u8>.filled(batches.window_size, 0), reader = Scanner(layout)
      var stretches = List<Stretch>()
      loop {
        from = first_row + Shares.next() * plan.share_size
        if from >= size { break }
        share = Stretch { start: from, end: min(from + plan.share_size, size) }
        stretches.push(scan_share(edit reader, edit window, share, size, plan.piece_size, fill))
      }

      (reader.into_part(), stretches)
    }) catch GaveUp(_) {
      return none
    }
  }

  // A share guesses that a row starts after any line break. If that was in a quoted cell, the share
  // before it ends somewhere else.
  var parts = List<Part>(), stretches = List<Stretch>()
  for (part, of_core) in take by_core {
    parts.push(part)
    stretches.append(of_core)
  }

  stretches.sort_by(each => (each.start, each.end))
  for at in 1..stretches.size {
    if stretches[at].start != stretches[at - 1].end { return none }
  }

  journal.join(parts)
}

// Linux often starts two threads on one CPU, and leaves another idle for longer than a ledger
// takes. This moves the thread to a CPU of its own, and then frees it again. It's no matter if that
// fails.
fn move_to_cpu(core: Size) {
  cpus = Process.cpus()
  _ = ProcessControl.set_affinity([cpus.get(core) else return])
  _ = ProcessControl.set_affinity(cpus)
}

// Returns the layout, and where the first row starts.
fn read_header(size: Size, fill: fn(Size, edit [u8]) fails GaveUp | io.Error) -> (Layout, Size) {
  var head = List<u8>.filled(min(size, 4096), 0)
  fill(0, edit head)
  end = scanner.row_end(head, 0) else if head.size == size { size } else { fail GaveUp {} }
  (ledger.layout(head[..end]) else fail GaveUp {}, end)
}

// Reads the rows that start within the share.
fn scan_share(
  edit reader: Scanner,
  edit window: [u8],
  share: Stretch,
  size: Size,
  piece_size: Size,
  fill: fn(Size, edit [u8]) fails GaveUp | io.Error,
) -> Stretch {
  var at = share.start - 1, filled = min(piece_size, size - at)
  fill(at, edit window[..filled])
  line_end = window[..filled].find('\n')
    else if at + filled == size { filled - 1 } else { fail GaveUp {} }
  var from = line_end + 1
  start = at + from
  loop {
    end = reader.scan(
      edit window,
      Piece { at, size: filled, is_last: at + filled == size },
      from,
      share.end - at,
    )
    if end == 0 { fail GaveUp {} }  // The row is longer than a piece.
    at += end
    if at >= share.end { return Stretch { start, end: at } }
    (from, filled) = (0, min(piece_size, size - at))
    fill(at, edit window[..filled])
  }
}
