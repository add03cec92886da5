fn shown(text: Str) -> Text? { parse(typed.tidy(text)).map(measure => measure.text()) }

test shown {
  "500g"        => "500 g"
  "1.5 KG"      => "1,500 g"
  "５㎏"        => "5,000 g"
  "0.5g"        => "0.5 g"
  "1L"          => "1,000 ml"
  "1.8ℓ"        => "1,800 ml"
  "1,000cc"     => "1,000 ml"
  "10個入り"    => "10 pcs"
  "6枚"         => "6 枚"
  "1 box"       => "1 box"
  "45g×3"       => "135 g"
  "350ml x 6本" => "2,100 ml"
  "150組×5"     => "750 組"
  "25m*12"      => "30,000 cm"
}

test "a size that's unclear is refused" {
  expect shown(each("", "500", "g", "0g", "-1g", "1,5kg", "1/2個", "2-3個", "約300g")) is none
  expect shown(each("3×45g", "2個×500g", "45g×", "45g×0", "45g×1.5", "45g×3×2")) is none
  expect shown(each("5箱×150組", "10個×2パック", "45g×1.5個")) is none
  expect shown("9223372036854775kg") is none
}

test "two words have the same unit only if they measure the same thing" {
  kinds: List<List<Text>> = [
    ["g", "kg", "グラム", "キログラム"],
    ["ml", "cc", "l", "ミリリットル", "リットル"],
    ["cm", "m", "メートル"],
    ["個", "こ", "コ", "ケ", "ヶ", "pc", "pcs", "piece", "pieces"],
    ["袋"],
    ["本"],
    ["パック"],
  ]

  for kind, words in kinds {
    for other_kind, other_words in kinds {
      for word in words {
        for other_word in other_words {
          measure = parse("1{word}") else panic("that's a size")
          other = parse("1{other_word}") else panic("that's a size")
          expect (measure.unit == other.unit) == (kind == other_kind)
        }
      }
    }
  }
}
