// The size of a package, in a unit that's the same however the size was written.
import unicode
import ./typed { Number, Positive }

// A unit that can't be converted, such as 袋 (bags) or 枚 (slices), is only equal to itself.
pub type Unit = grams | milliliters | centimeters | pieces | other(Text)

pub data Measure { amount: Positive, unit: Unit }

// Returns the unit that a word is converted to, and how many of those it stands for.
table conversion(word: Str) -> (Unit, Int)? {
  "g" or "グラム"                      => (:grams, 1)
  "kg" or "キログラム"                 => (:grams, 1000)
  "ml" or "cc" or "ミリリットル"       => (:milliliters, 1)
  "l" or "リットル"                    => (:milliliters, 1000)
  "cm"                                 => (:centimeters, 1)
  "m" or "メートル"                    => (:centimeters, 100)
  "個" or "こ" or "コ" or "ケ" or "ヶ" => (:pieces, 1)
  "pc" or "pcs" or "piece" or "pieces" => (:pieces, 1)
  else                                 => none
}

const number_bytes = ascii_set("0123456789.,")

// Reads a size from tidied text: 500g, 1.5 l, 10個入り, or 45g×3 for a pack of three.
pub fn parse(text: Str) -> Measure? {
  (each, packed) = try split_multipack(text)
  number_end = each.skip(0, number_bytes)
  number = try typed.positive(each[..number_end])
  word = each[number_end..].trim().trim_suffix("入り").trim_suffix("入")
  if word.is_empty() or not word.char_list().all(c => unicode.is_letter(c)) { return none }

  (unit, factor) = conversion(word) else (:other(word), 1)
  units = try number.units.checked_mul(try factor.checked_mul(packed))
  Measure { amount: try Positive.of(Number.units(units)), unit }
}

const times_signs: List<Text> = ["×", "x", "*"]

// Returns the size of one part of a package, and the number of parts. A word after that number, as
// in 350ml×6本, adds nothing.
fn split_multipack(text: Str) -> (Str, Int)? {
  for sign in times_signs {
    (each, some(after)) = text.cut_text(sign) else continue
    (digits, word) = unicode.split_prefix_where(after.trim(), c => c.is_digit())
    if digits.is_empty() { continue }  // This is the x in a word such as "box".

    // In 2個×500g, the number after the sign is a weight, and not a number of parts.
    if conversion(word.trim()) is some((unit, _)) and unit is not :pieces { return none }
    if not word.trim().char_list().all(c => unicode.is_letter(c)) { return none }
    return (each.trim(), try digits.parse_digits(10))
  }

  (text, 1)
}

pub fn Unit.text(self) -> Str {
  match self {
    :grams => "g"
    :milliliters => "ml"
    :centimeters => "cm"
    :pieces => "pcs"
    :other(word) => word
  }
}

pub fn Measure.text(self) -> Text {
  "{@amount.text().without_trailing_zeros().with_commas()} {@unit.text()}"
}
