// Reads the commonest forms of cell from their first eight bytes. Nothing here branches, so a loop
// over a batch of rows reads several at once, one in each vector lane.
//
// A word has a cell's first byte in its lowest bits. `size` is the cell's, and the bytes past that
// may be anything.

const every_byte: u64 = 0x0101_0101_0101_0101

pub spec fn byte_of(word: u64, at: Int) -> u64 {
  if 0 <= at < 8 { (word >> (8 * at)) & 0xff } else { 0 }
}

pub spec fn is_digit(byte: u64) -> Bool { '0' <= byte <= '9' }

pub spec fn ends_a_cell(byte: u64) -> Bool { byte == ',' or byte == '\n' or byte == '\r' }

// The number that a word's first digits spell.
pub spec fn decimal(word: u64, size: Int) -> Int {
  if size <= 0 { 0 } else { 10 * decimal(word, size - 1) + byte_of(word, size - 1) - '0' }
}

pub spec fn spells(word: u64, size: Int, amount: Int) -> Bool {
  1 <= size <= 8
    and (every at in 0..8 { at >= size or is_digit(byte_of(word, at)) })
    and amount == decimal(word, size)
}

// Turns each digit into its value, and any other byte into something above 9.
inline fn values(word: u64) -> u64 { word ^ ('0' * every_byte) }

// Sets the top bit of the first byte that's above 9, and of no byte before it.
inline fn above_nine(bytes: u64) -> u64 {
  ((bytes +% (0x76 * every_byte)) | bytes) & (0x80 * every_byte)
}

// Returns the number that a cell of one to eight digits spells, or 0 for any other cell.
pub inline fn number(word: u64, size: u64) -> u64 {
  claim if result != 0 { spells(word, size, result) }

  digits = aligned(word, size)
  all = joined(digits)
  prove if 1 <= size <= 8 and above_nine(digits) == 0 { spells(word, size, all) } by {
    prove are_digits(digits) by bits
    prove every at in 0..8 {
      at >= size or byte_of(digits, at + 8 - size) + '0' == byte_of(word, at)
    }

    unfold decimal(word, size) 9
  }

  if (size -% 1 < 8) & (above_nine(digits) == 0) { all } else { 0 }
}

// Moves the values of a cell's digits to the end of the word, after zeros.
inline fn aligned(word: u64, size: u64) -> u64 {
  claim if 1 <= size <= 8 {
    every at in 0..8 {
      byte_of(result, at) == if at < 8 - size { 0 } else { byte_of(word, at + size - 8) ^ '0' }
    }
  }

  values(word) <<% Int((0 -% 8 *% size) & 63)
}

spec fn are_digits(digits: u64) -> Bool {
  every at in 0..8 { byte_of(digits, at) <= 9 }
}

// Returns the number that eight digits' values make.
inline fn joined(digits: u64) -> u64 {
  spec pair0 = 10 * byte_of(digits, 0) + byte_of(digits, 1)
  spec pair1 = 10 * byte_of(digits, 2) + byte_of(digits, 3)
  spec pair2 = 10 * byte_of(digits, 4) + byte_of(digits, 5)
  spec pair3 = 10 * byte_of(digits, 6) + byte_of(digits, 7)
  claim if are_digits(digits) {
    result == 1_000_000 * pair0 + 10_000 * pair1 + 100 * pair2 + pair3
  }

  pairs = ((digits *% (1 + (10 << 8))) >> 8) & 0x00ff_00ff_00ff_00ff
  to_eight(to_fours(pairs))
}

inline fn to_fours(pairs: u64) -> u64 {
  claim result & 0xffff_0000_ffff_0000 == 0
  claim if pairs & 0xff00_ff00_ff00_ff00 == 0 {
    result & 0xffff == 100 * byte_of(pairs, 0) + byte_of(pairs, 2)
  }

  claim if pairs & 0xff00_ff00_ff00_ff00 == 0 {
    result >> 32 == 100 * byte_of(pairs, 4) + byte_of(pairs, 6)
  }

  ((pairs *% (1 + (100 << 16))) >> 16) & 0x0000_ffff_0000_ffff
}

inline fn to_eight(fours: u64) -> u64 {
  claim if fours & 0xffff_0000_ffff_0000 == 0 {
    result == 10_000 * (fours & 0xffff) + (fours >> 32)
  }

  (fours *% (1 + (10_000 << 32))) >> 32
}

// Counts the bytes before the first whose top bit is set. No other bit may be.
inline fn count_before(marks: u64) -> u64 {
  (((((marks -% 1) & ~marks) >> 7) & every_byte) *% every_byte) >> 56
}

// Returns how many digits a word begins with.
pub inline fn digit_count(word: u64) -> u64 { count_before(above_nine(values(word))) }

// Sets the top bit of the first byte that's equal to `byte`, and of no byte before it.
inline fn equal_to(word: u64, byte: u64) -> u64 {
  differences = word ^ (byte *% every_byte)
  (differences -% every_byte) & ~differences & (0x80 * every_byte)
}

// Returns the size of a cell in a simple row, or 8 if it's at least that.
pub inline fn size_of(word: u64) -> u64 {
  claim result <= 8
  claim every at in 0..8 {
    if at <= result { ends_a_cell(byte_of(word, at)) == (at == result) }
  }

  count_before(equal_to(word, ',') | equal_to(word, '\n') | equal_to(word, '\r'))
}

// Returns a mask of a cell's bytes in its word.
pub inline fn mask(size: u64) -> u64 {
  if size < 8 { (u64(1) <<% Int((8 *% size) & 63)) -% 1 } else { u64.max_value() }
}

// Returns the bytes of a cell of up to eight that follow its first `skipped`, which has to be from
// 1 to 7. They're padded to seven with 0xff, which UTF-8 never has.
pub inline fn rest(word: u64, size: u64, skipped: u64) -> u64 {
  ((word >> Int((8 *% skipped) & 63)) | ~mask(size -% skipped)) & mask(7)
}

// Returns how many bytes come before the day, in a date such as 2024/1/5 or 2024-01-05.
pub inline fn month_size(word: u64) -> u64 {
  if ((values(word) >> 48) & 0xff) <= 9 { 8 } else { 7 }
}

// Returns the day of such a date, or 0. `later` is the word that starts at its fourth byte.
pub inline fn day(word: u64, later: u64) -> u64 {
  spec at = month_size(word) - 3
  claim if result != 0 {
    is_digit(byte_of(later, at))
      and if size_of(later) == at + 1 {
        result == byte_of(later, at) - '0'
      } else {
        size_of(later) == at + 2
          and is_digit(byte_of(later, at + 1))
          and result == 10 * (byte_of(later, at) - '0') + byte_of(later, at + 1) - '0'
      }
  }

  digits = values(later) >> Int((8 *% (month_size(word) -% 3)) & 63)
  (first, second) = (digits & 0xff, (digits >> 8) & 0xff)
  day_size = 3 +% size_of(later) -% month_size(word)
  one = if (day_size == 1) & (first <= 9) { first } else { 0 }
  if (day_size == 2) & (first <= 9) & (second <= 9) { 10 * first + second } else { one }
}
