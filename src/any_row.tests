test "a simple date is read as the plain code reads it" (day: time.Date, at: u8, byte: u8) {
  year = day.year.zero_pad(4)
  for text in ["{day}", "{year}/{day.month}/{day.day}", "{year}.{day.month}.{day.day}"] {
    expect simple_date(text) == day
    var changed = copy text.bytes
    changed[Int(at) % changed.size] = byte
    if simple_date(changed) is some(date) { expect typed.date(changed.utf8_lossy()) == date }
  }
}

test "a simple amount is read as the plain code reads it" (yen: i32, at: u8, byte: u8) {
  expect simple_yen("{yen}") == Int(yen)
  var changed = "{yen}".into_bytes()
  changed[Int(at) % changed.size] = byte
  if simple_yen(changed) is some(amount) { expect typed.yen(changed.utf8_lossy()) == amount }
}
