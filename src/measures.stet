// The size of a package, in a unit that's the same however the size was written.
import unicode
import ./typed { Number, Positive }

// A unit that can't be converted, such as 袋 (bags) or 枚 (slices), is only equal to itself.
pub type Unit =
  | grams
  | milliliters
  | centimeters
  | square_meters
  | cubic_meters
  | pieces
  | other(Word)

// No two units have the same text, and none has a space in it.
type Word = Text where not it.has(' ') and conversion(it) is none

pub data Measure { amount: Positive, unit: Unit }

// Returns the unit that a word is converted to, and how many of those it stands for.
table conversion(word: Str) -> (Unit, Int)? {
  "g" or "グラム"                      => (:grams, 1)
  "kg" or "キログラム" or "キロ"       => (:grams, 1000)
  "ml" or "cc" or "ミリリットル"       => (:milliliters, 1)
  "l" or "リットル"                    => (:milliliters, 1000)
  "cm"                                 => (:centimeters, 1)
  "m" or "メートル"                    => (:centimeters, 100)
  "m2"                                 => (:square_meters, 1)
  "m3"                                 => (:cubic_meters, 1)
  "個" or "こ" or "コ" or "ケ" or "ヶ" => (:pieces, 1)
  "pc" or "pcs" or "piece" or "pieces" => (:pieces, 1)
  else                                 => none
}

const number_bytes = ascii_set("0123456789.,")

// Reads a size from tidied text: 500g, 1.5 l, 10個入り, or 45g×3 for a pack of three.
pub fn parse(text: Str) -> Measure? {
  (left, right) = split_at_times(text) else return parse_single(text)
  each = try parse_single(left)
  (digits, word) = unicode.split_prefix_where(right, c => c.is_digit())

  // The parts may be named, as in 350ml×6本. But in 2個×500g or 5箱×150組, the unit that's wanted
  // may be the second.
  if not word.is_empty() {
    (part_unit, _) = try parse_unit(word)
    if each.unit.is_counted() or not part_unit.is_one_package() { return none }
  }

  Measure { amount: try times(each.amount, try digits.parse_digits(10)), unit: each.unit }
}

const times_signs: List<Text> = ["×", "x", "*"]

// A sign has to come before a digit, so that the x in "box" isn't one.
fn split_at_times(text: Str) -> (Str, Str)? {
  for sign in times_signs {
    (left, some(right)) = text.cut_text(sign) else continue
    if right.trim().get(0) is some(byte) and byte.is_digit() { return (left.trim(), right.trim()) }
  }

  none
}

fn parse_single(text: Str) -> Measure? {
  number_end = text.skip(0, number_bytes)
  number = try typed.positive(text[..number_end])
  (unit, factor) = try parse_unit(text[number_end..])
  Measure { amount: try times(number, factor), unit }
}

fn parse_unit(text: Str) -> (Unit, Int)? {
  word = text.trim().trim_suffix("入り").trim_suffix("入")
  if conversion(word) is some(known) { return known }
  if word.is_empty() or not word.char_list().all(c => unicode.is_letter(c)) { return none }
  (:other(word), 1)
}

fn times(amount: Positive, factor: Int) -> Positive? {
  Positive.of(Number.units(try amount.units.checked_mul(factor)))
}

fn Unit.is_counted(self) -> Bool { self is :pieces | :other(_) }

const package_words = """
  本 缶 袋 枚 玉 食 包 切 丁 連 パック p
  can cans bottle bottles bag bags pack packs
  """

// Any other word may stand for several packages, as ダース and ケース do.
fn Unit.is_one_package(self) -> Bool {
  self is :pieces or (self is :other(word) and package_words.words().has(word))
}

pub fn Unit.text(self) -> Str {
  match self {
    :grams => "g"
    :milliliters => "ml"
    :centimeters => "cm"
    :square_meters => "m2"
    :cubic_meters => "m3"
    :pieces => "pcs"
    :other(word) => word
  }
}

// The opposite of `Unit.text`.
pub fn unit_shown_as(text: Str) -> Unit { conversion(text)?.0 else :other(text) }

pub proof fn text_names_its_unit(unit: Unit) {
  claim unit_shown_as(unit.text()) == unit and not unit.text().has(' ')
}

pub fn Measure.text(self) -> Text {
  "{@amount.text().without_trailing_zeros().with_commas()} {@unit.text()}"
}
