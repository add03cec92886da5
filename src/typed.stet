// Reads names, numbers and dates as people in Japan type them.
import time
import unicode

// A number with up to three decimal places.
pub type Number = Decimal(3)
pub type Positive = Number where it > 0

// Trims a cell and lowers its case. Full-width letters and digits, and signs such as ㎏, become
// their ordinary forms.
pub fn tidy(cell: Str) -> Text {
  if has_ordinary_forms(cell) {
    cell.trim().lower_ascii()
  } else {
    unicode.name_key(unicode.nfkc(cell))
  }
}

// Tidies the name of an item or a category, so that two are equal just if they're the same name.
pub fn name(cell: Str) -> Text {
  if has_ordinary_forms(cell) { return cell.trim().lower_ascii() }
  var visible = ""
  for c in cell.chars {
    // Tidying turns the full-width ～ into ~, but not the wave dash.
    if not is_zero_width(c) {
      visible.push_char(if c == '〜' { '~' } else { c })
    }
  }

  tidy(visible)
}

pub fn is_blank_name(cell: Str) -> Bool {
  unicode.split_prefix_where(cell, c => c.is_space() or is_zero_width(c)).1.is_empty()
}

fn is_zero_width(c: Char) -> Bool { c is '\u{200b}' | '\u{feff}' }

// ASCII, full-width kana and the usual kanji have no other forms, and none joins with the one
// before.
fn has_ordinary_forms(cell: Str) -> Bool {
  for c in cell.chars {
    if c is not ' '..='~' | 'ぁ'..='ゖ' | 'ァ'..='ー' | '\u{4e00}'..='\u{9fff}' {
      return cell.is_ascii()
    }
  }

  true
}

// Reads digits whose commas, if there are any, mark thousands. So 1,5 is never taken for 15.
fn whole_number(text: Str) -> Int? {
  if not text.has(',') { return text.parse_digits(10) }
  number = try text.replace(",", "").parse_digits(10)
  if number.with_commas() == text { number } else { none }
}

// Reads a number above zero, such as 2, 1.5 or 1,000, from tidied text.
pub fn positive(text: Str) -> Positive? {
  (whole, fraction) = text.cut('.')
  places = fraction else "0"
  if places.is_empty() or not places.bytes.all(byte => byte.is_digit()) { return none }
  Positive.of(try Number.read("{try whole_number(whole)}.{places}"))
}

// Japanese accounts mark a negative amount with a triangle.
const minus_signs: List<Text> = ["-", "−", "△", "▲"]

fn strip_minus(text: Str) -> Str? {
  for sign in minus_signs {
    if text.strip_prefix(sign) is some(rest) { return rest }
  }

  none
}

// Reads a whole number of yen, such as 1280, ¥1,280, 1280円 or -50, from tidied text.
pub fn yen(text: Str) -> Int? {
  // A yen sign that has been through Shift JIS comes out as a backslash.
  signed = text.trim_prefix("¥").trim_prefix("\\").trim_suffix("円")
  digits = strip_minus(signed) else return whole_number(signed)
  -(try whole_number(digits.trim_prefix("¥").trim_prefix("\\")))
}

// Reads 2024-01-05, 2024/1/5, 2024.1.5 or 2024年1月5日 from tidied text. The year needs all four
// digits, since 06/1/5 could be a year of an era.
pub fn date(text: Str) -> time.Date? {
  date_between(text, "-", "-")
    else date_between(text, "/", "/")
    else date_between(text, ".", ".")
    else date_between(text.trim_suffix("日"), "年", "月")
}

const digit_bytes = ascii_set("0123456789")

fn date_between(text: Str, after_year: Str, after_month: Str) -> time.Date? {
  year = try text.bytes.slice(0, 4)
  rest = try text.bytes[4..].strip_prefix(after_year)
  month_end = rest.skip(0, digit_bytes)
  (month, day) = (rest[..month_end], try rest[month_end..].strip_prefix(after_month))
  time.Date.of(try year.parse_digits(10), try month.parse_digits(10), try day.parse_digits(10))
}
