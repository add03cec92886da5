import random
import ./samples { one_of }

fn shown(text: Str) -> Text? { parse(typed.tidy(text)).map(measure => measure.text()) }

test shown {
  "500g"        => "500 g"
  "1.5 KG"      => "1,500 g"
  "５㎏"        => "5,000 g"
  "0.5g"        => "0.5 g"
  "1L"          => "1,000 ml"
  "1.8ℓ"        => "1,800 ml"
  "1,000cc"     => "1,000 ml"
  "10個入り"    => "10 pcs"
  "5キロ"       => "5,000 g"
  "20㎥"        => "20 m3"
  "1.5m²"       => "1.5 m2"
  "6枚"         => "6 枚"
  "1 box"       => "1 box"
  "45g×3"       => "135 g"
  "350ml x 6本" => "2,100 ml"
  "150組×5"     => "750 組"
  "25m*12"      => "30,000 cm"
  "350ml×24"    => "8,400 ml"
  "1ダース"     => "1 ダース"
}

test "a size that's unclear is refused" {
  expect shown(each("", "500", "g", "0g", "-1g", "1,5kg", "1/2個", "2-3個", "約300g")) is none
  expect shown(each("3×45g", "2個×500g", "45g×", "45g×0", "45g×1.5", "45g×3×2")) is none
  expect shown(each("5箱×150組", "10個×2パック", "45g×1.5個")) is none
  expect shown(each("20m4", "20m33", "1m2m", "2m×3m2", "100g×2キロ")) is none
  expect shown("9223372036854775kg") is none
}

test "two words have the same unit only if they measure the same thing" {
  kinds: List<List<Text>> = [
    ["g", "kg", "グラム", "キログラム", "キロ"],
    ["ml", "cc", "l", "ミリリットル", "リットル"],
    ["cm", "m", "メートル"],
    ["個", "こ", "コ", "ケ", "ヶ", "pc", "pcs", "piece", "pieces"],
    ["m2"],
    ["m3"],
    ["袋"],
    ["本"],
    ["パック"],
  ]

  for kind, words in kinds {
    for other_kind, other_words in kinds {
      for word in words {
        for other_word in other_words {
          measure = parse("1{word}") else panic("that's a size")
          other = parse("1{other_word}") else panic("that's a size")
          expect (measure.unit == other.unit) == (kind == other_kind)
        }
      }
    }
  }
}

// From the owner's list, with the other spellings of 個.
const one_package = """
  個 こ コ ケ ヶ pc pcs piece pieces 本 缶 袋 枚 玉 食 包 切 丁 連 パック p
  can cans bottle bottles bag bags pack packs
  """

fn expect_read_only_if_listed(word: Str) {
  is_listed = one_package.words().has(typed.tidy(word))
  for ending in ["", "入", "入り"] {
    expect shown("350ml×6{word}{ending}") == if is_listed { "2,100 ml" } else { none }
  }
}

test "a multipack is read with a listed word, and refused with any other" (seed: u32) {
  var rng = random.new(seed)
  listed = one_package.words().list()
  others = "ダース ケース 箱 組 束 セット dozen case box oz mm g s れ".words().list()
  for word in listed + others {
    expect_read_only_if_listed(word)
    expect_read_only_if_listed(" {word.upper_ascii()}")
    expect_read_only_if_listed("{word}{one_of(edit rng, listed + others)}")
  }
}

test "no other letter, kana or kanji is taken for one package" {
  for code in 0..0xa000 {
    if Char.of(u32(code)) is some(c) and unicode.is_letter(c) { expect_read_only_if_listed("{c}") }
  }
}
