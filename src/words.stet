// Reads the commonest forms of cell from their first eight bytes. Nothing here branches, so a loop
// over a batch of rows reads several at once, one in each vector lane.
//
// A word has a cell's first byte in its lowest bits. `size` is the cell's, and the bytes past that
// may be anything.

const every_byte: u64 = 0x0101_0101_0101_0101

// Turns each digit into its value, and any other byte into something above 9.
inline fn values(word: u64) -> u64 { word ^ ('0' * every_byte) }

// Sets the top bit of the first byte that's above 9, and of no byte before it.
inline fn above_nine(bytes: u64) -> u64 {
  ((bytes +% (0x76 * every_byte)) | bytes) & (0x80 * every_byte)
}

// Returns the number that a cell of one to eight digits spells, or 0 for any other cell.
pub inline fn number(word: u64, size: u64) -> u64 {
  digits = values(word) <<% Int((0 -% 8 *% size) & 63)
  pairs = ((digits *% (1 + (10 << 8))) >> 8) & 0x00ff_00ff_00ff_00ff
  fours = ((pairs *% (1 + (100 << 16))) >> 16) & 0x0000_ffff_0000_ffff
  all = (fours *% (1 + (10_000 << 32))) >> 32
  if (size -% 1 < 8) & (above_nine(digits) == 0) { all } else { 0 }
}

// Counts the bytes before the first whose top bit is set. No other bit may be.
inline fn count_before(marks: u64) -> u64 {
  (((((marks -% 1) & ~marks) >> 7) & every_byte) *% every_byte) >> 56
}

// Returns how many digits a word begins with.
pub inline fn digit_count(word: u64) -> u64 { count_before(above_nine(values(word))) }

// Sets the top bit of the first byte that's equal to `byte`, and of no byte before it.
inline fn equal_to(word: u64, byte: u64) -> u64 {
  differences = word ^ (byte *% every_byte)
  (differences -% every_byte) & ~differences & (0x80 * every_byte)
}

// Returns the size of a cell in a simple row, or 8 if it's at least that.
pub inline fn size_of(word: u64) -> u64 {
  count_before(equal_to(word, ',') | equal_to(word, '\n') | equal_to(word, '\r'))
}

// Returns a mask of a cell's bytes in its word.
pub inline fn mask(size: u64) -> u64 {
  if size < 8 { (u64(1) <<% Int((8 *% size) & 63)) -% 1 } else { u64.max_value() }
}

// Returns the bytes of a cell of up to eight that follow its first `skipped`, which has to be from
// 1 to 7. They're padded to seven with 0xff, which UTF-8 never has.
pub inline fn rest(word: u64, size: u64, skipped: u64) -> u64 {
  ((word >> Int((8 *% skipped) & 63)) | ~mask(size -% skipped)) & mask(7)
}

// Returns how many bytes come before the day, in a date such as 2024/1/5 or 2024-01-05.
pub inline fn month_size(word: u64) -> u64 {
  if ((values(word) >> 48) & 0xff) <= 9 { 8 } else { 7 }
}

// Returns the day of such a date, or 0. `later` is the word that starts at its fourth byte.
pub inline fn day(word: u64, later: u64) -> u64 {
  digits = values(later) >> Int((8 *% (month_size(word) -% 3)) & 63)
  (first, second) = (digits & 0xff, (digits >> 8) & 0xff)
  day_size = 3 +% size_of(later) -% month_size(word)
  one = if (day_size == 1) & (first <= 9) { first } else { 0 }
  if (day_size == 2) & (first <= 9) & (second <= 9) { 10 * first + second } else { one }
}
