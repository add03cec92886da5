// Whole ledgers are compared with the plain reader in reading.tests.

fn short(text: [u8]) -> Int? {
  short_number(Cell { text: text + List<u8>.filled(memo.margin, '7'), start: 0, end: text.size })
}

test "up to eight digits are read at once, and any other byte is noticed" {
  for size in 0..=9 {
    digits = "908172635"[..size].bytes
    expect short(digits) == if size <= 8 { digits.parse_digits(10) } else { none }
    for at in 0..min(size, 8) {
      for byte in 0..256 {
        var changed = copy digits.first_items(8)
        changed[at] = u8(byte)
        expect short(changed) == changed.parse_digits(10)
      }
    }
  }
}

test "a simple date is read as the plain code reads it" (day: time.Date, at: u8, byte: u8) {
  year = day.year.zero_pad(4)
  for text in ["{day}", "{year}/{day.month}/{day.day}", "{year}.{day.month}.{day.day}"] {
    expect simple_date(text) == day
    var changed = copy text.bytes
    changed[Int(at) % changed.size] = byte
    if simple_date(changed) is some(date) { expect typed.date(changed.utf8_lossy()) == date }
  }
}
