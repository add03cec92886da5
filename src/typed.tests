test tidy {
  " Milk "       => "milk"
  "　１．５㎏　" => "1.5kg"
  "ﾖｰｸﾞﾙﾄ"       => "ヨーグルト"
  "￥１，２８０" => "¥1,280"
}

test "a cell with ordinary forms is tidied just as any other would be" {
  for code in 0..0xa000 {
    c = Char.of(u32(code)) else continue
    cell = " か{c}A {c}"
    if has_ordinary_forms(cell) {
      expect tidy(cell) == unicode.name_key(unicode.nfkc(cell))
      expect name(cell) == tidy(cell) and not cell.contains("〜") and not is_zero_width(c)
    }
  }
}

test name {
  "お〜いお茶"                => "お~いお茶"
  "お～いお茶"                => "お~いお茶"
  "おーいお茶"                => "おーいお茶"
  "\u{200b} Soy\u{feff} Milk" => "soy milk"
}

test positive {
  "2"                   => 2
  "0.125"               => 0.125
  "1,000.5"             => 1000.5
  "1,5"                 => none
  "0,500"               => none
  "0"                   => none
  "-1"                  => none
  "1."                  => none
  "1.5e3"               => none
  "0.0001"              => none
  "9223372036854775807" => none
  ""                    => none
}

test yen {
  "1280"                 => 1280
  "¥1,280"               => 1280
  "\\1,280"              => 1280
  "1280円"               => 1280
  "0"                    => 0
  "-50"                  => -50
  "△50"                  => -50
  "-¥50"                 => -50
  "¥-50"                 => -50
  "--50"                 => none
  "12.5"                 => none
  "12,80"                => none
  "99999999999999999999" => none
  ""                     => none
}

test "any amount of yen reads back, with or without commas" (amount: Int) {
  if amount == Int.min_value() { return }
  expect yen("{amount}") == amount
  expect yen("¥{amount.with_commas()}") == amount
}

test "any date reads back, however it's written" (day: time.Date) {
  year = day.year.zero_pad(4)
  expect date("{day}") == day
  expect date("{year}/{day.month}/{day.day}") == day
  expect date("{year}.{day.month}.{day.day}") == day
  expect date("{year}年{day.month}月{day.day}日") == day
}

test "a date that's impossible or unclear is refused" {
  expect date(each("2023-02-29", "2024-13-01", "24/1/5", "1/5/2024", "2024-01", "r6.1.5", ""))
    is none
}
