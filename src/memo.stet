// Remembers what each spelling of a cell turned out to mean, since a ledger repeats most of them.
import hint
import masks

// The bytes from `start` up to `end`. The text goes on for `margin` bytes more, so that a cell can
// be loaded in whole words and vectors, whatever its size.
pub data Cell { text: [u8], start: Size, end: Size }
  where start <= end and end + margin <= text.size

pub const margin = 32

pub inline fn Cell.size(self) -> Size { @end - @start }
pub inline fn Cell.bytes(self) -> [u8] { @text[@start..@end] }

// Says whether `other` begins with the cell's bytes. It needs a margin too.
pub inline fn Cell.begins(self, other: [u8]) -> Bool {
  if @size() > margin { return other.starts_with(@bytes()) }
  (ours, theirs) = (@text[@start..@start + margin], other[..margin])
  masks.bitmask_x32(k => ours[k] != theirs[k]).trailing_zeros() >= @size()
}

const low_bytes: List<u64> = List.filled_by(9, count => u64((i128(1) << (8 * count)) - 1))

// Mixes the first eight bytes and the last eight.
inline fn Cell.hash(self, salt: Size) -> u64 {
  mask = low_bytes[min(@size(), 8)]
  first = @text.load_le64(@start) & mask
  last = @text.load_le64(max(@end - 8, @start)) & mask
  ((first +% u64(salt)) *% 0x9e37_79b9_7f4a_7c15) +% (last *% 0xc2b2_ae3d_27d4_eb4f)
}

// A key is a cell's bytes and a salt. It's in one of the first few slots from where it hashes to,
// or if those were full, in `crowded`. So no choice of keys can make a search long.
pub type Memo<T> {
  slots: List<u16>,
  entries: List<Entry<T>> = [],
  spellings: List<u8> = List.filled(margin, 0),
  crowded: Map<(List<u8>, Size), T> = Map(),
}

data Entry<T> { spelling_at: Size, size: Size, salt: Size, meaning: T }

// A slot holds an entry's position plus 1, or 0 if it's free.
type SlotCount = Int where 0 < it < 1 << 16

const most_probes = 8

pub fn Memo.new<T>(slot_count: SlotCount) -> Memo<T> { Memo { slots: List.filled(slot_count, 0) } }

// Returns what the cell means, and calls `work_out` only if it's new.
pub inline fn Memo.recall<T: Plain, E>(
  edit self,
  cell: Cell,
  salt: Size,
  work_out: fn() -> T fails E,
) -> T fails E {
  home = Int(cell.hash(salt).mul_high(u64(@slots.size)))
  if @slots[home] != 0 {
    entry = @entries[@slots[home] - 1]
    if @matches(entry, cell, salt) { return entry.meaning }
  }

  hint.cold_path()
  if @search(cell, salt, home) is some(meaning) { return meaning }
  meaning = work_out()
  @add(cell, salt, home, meaning)
  meaning
}

inline fn Memo.matches<T>(self, entry: Entry<T>, cell: Cell, salt: Size) -> Bool {
  entry.size == cell.size() and entry.salt == salt and cell.begins(@spellings[entry.spelling_at..])
}

fn Memo.search<T: Plain>(self, cell: Cell, salt: Size, home: Size) -> T? {
  for slot in @slots[home..].first_items(most_probes) {
    if slot == 0 { return none }
    if @matches(@entries[slot - 1], cell, salt) { return @entries[slot - 1].meaning }
  }

  try @crowded.get((copy cell.bytes(), salt))
}

fn Memo.add<T: Plain>(edit self, cell: Cell, salt: Size, home: Size, meaning: T) {
  free = @slots[home..].first_items(most_probes).find(0) else {
    @crowded[(copy cell.bytes(), salt)] = meaning
    return
  }

  spelling_at = @spellings.size - margin
  @spellings.grow_by(cell.size(), 0)
  @spellings[spelling_at..spelling_at + cell.size()].copy_from(cell.bytes())
  @entries.push(Entry { spelling_at, size: cell.size(), salt, meaning })
  @slots[home + free] = u16(@entries.size)
}
