// Tries every byte at every position of a cell, which is followed by digits.
fn each_variant(cell: Str, check: fn([u8], u64)) {
  for at in 0..cell.size {
    for byte in 0..256 {
      var changed = concat([cell, "77777777"])
      changed[at] = u8(byte)
      check(changed, u64(cell.size))
    }
  }
}

test "up to eight digits are read at once, and any other byte is noticed" {
  expect number("77777777".load_le64(0), 0) == 0
  each_variant("908172635"[..each(1..=9)], (bytes, size) => {
    plain = if size <= 8 { bytes[..Int(size)].parse_digits(10) } else { none }
    expect Int(number(bytes.load_le64(0), size)) == (plain else 0)
  })
}

test "a size is cut after its digits" {
  each_variant(each("5g", "500ml", "10個", "1234567g"), (bytes, size) => {
    count = bytes[..8].find_where(byte => not byte.is_digit()) else 8
    expect Int(digit_count(bytes.load_le64(0))) == count
    if not (0 < count < Int(size)) { return }
    padded = (bytes[count..Int(size)] + List<u8>.filled(7, 0xff)).first_items(7).load_le64_padded()
    expect rest(bytes.load_le64(0), size, u64(count)) == padded
  })
}

test "a cell ends at a comma or a line end" {
  each_variant(each("12345678", "1円,2\n", "\r\n,", "ab\n"), (bytes, _) => {
    size = bytes[..8].find_where(byte => byte is ',' | '\n' | '\r') else 8
    expect Int(size_of(bytes.load_le64(0))) == size
  })
}

test "a day is the one or two digits after the month" {
  date = each("2024/1/,", "2024/1/5,", "2024/1/15,", "2024/12/5\n", "2024-01-05\r", "2024/1/015,")
  each_variant(date, (bytes, _) => {
    end = 3 + bytes[3..].find_in_or_end(ascii_set(",\n\r"))
    digits = bytes.slice(if bytes[6].is_digit() { 8 } else { 7 }, end) else []
    plain = if digits.size <= 2 { digits.parse_digits(10) } else { none }
    expect Int(day(bytes.load_le64(0), bytes.load_le64(3))) == (plain else 0)
  })
}
