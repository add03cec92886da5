import ./samples { header }

fn day(text: Str) -> time.Date { time.Date.parse(text) else panic("that's a date") }

fn mistakes(bytes: [u8]) -> List<Text> {
  _ = parse(bytes) catch e { return e.messages }
  []
}

test "a row is read with its label, and with its goods if it has a size" {
  milk = Goods { item: "milk", size: Measure { amount: 1000, unit: :milliliters }, count: 2 }
  rows = "2024-01-05, Milk ,1L,2,420\n2024-01-06,,,,-50\n2024-01-06, MILK ,,,-20\n"
  expect parse("{header}{rows}").entries == [
    Entry { date: day("2024-01-05"), label: "Milk", yen: 420, goods: milk },
    Entry { date: day("2024-01-06"), label: "", yen: -50, goods: none },
    Entry { date: day("2024-01-06"), label: "MILK", yen: -20, goods: none },
  ]
}

test "a Japanese spreadsheet is read, with its columns in any order" {
  sheet = "\u{feff}金額,店,品名,日付,数量,内容量\r\n\"￥2,180\",西友,米,2024/1/5,,５㎏\r\n,,,,,\r\n"
  rice = Goods { item: "米", size: Measure { amount: 5000, unit: :grams }, count: 1 }
  expect parse(sheet).entries
    == [Entry { date: day("2024-01-05"), label: "米", yen: 2180, goods: rice }]
}

test "every bad row is reported, with its line" {
  rows = """
    2024-02-30,milk,1L,1,210
    2024-01-05,milk,1L,1,210
    2024-01-05,,1L,1,210
    2024-01-05,milk,big,1,210
    2024-01-05,milk,1L,0,210
    2024-01-05,milk,1L,1,\u{1b}[2J
    2024-01-05,milk,1L,1,
    """
  expect mistakes("{header}{rows}") == [
    `line 2: date should be like 2024-01-05, not "2024-02-30"`,
    `line 4: item should be like milk, not ""`,
    `line 5: size should be like 500g, 1.5L, 10個 or 45g×3, not "big"`,
    `line 6: count should be like 2 or 0.5, not "0"`,
    "line 7: yen should be like 1280 or -50, not \"\u{fffd}[2J\"",
    `line 8: yen should be like 1280 or -50, not ""`,
  ]
}

test "a comma in an amount that isn't quoted can't cut the amount short" {
  expect mistakes("{header}2024-01-05,rice,5kg,1,2,180\n")
    == ["a row has a different number of cells than the header, on line 2"]
}

test "each column needs exactly one heading" {
  expect mistakes("") == ["the first line needs one of these headings: date, 日付, 年月日"]
  expect mistakes("date,item,size,count\n")
    == ["the first line needs one of these headings: yen, 金額"]
  expect mistakes("date,item,size,count,yen,金額\n")
    == ["the first line has more than one of these headings: yen, 金額"]
}

test "a ledger in Shift JIS is refused, with advice" {
  expect mistakes([0x93, 0xfa, 0x95, 0x74])
    == [`the ledger isn't UTF-8. In Excel, save it as "CSV UTF-8"`]
}

test "each entry's category is in the leftmost column that's headed as one, if there is one" {
  rows = "A ,2024-01-05,milk,1L,1,210,b\nc,,,,,,d\n,2024-01-06,,,,-50,e\n"
  heading = each("category", "費目", "分類", " Ｃategory")
  text = "{heading},date,item,size,count,yen,CATEGORY\n{rows}"
  expect parse(text, with_categories: true)
    == Sheet { entries: parse(text).entries, categories: ["A", ""] }
  expect parse("shop,date,item,size,count,yen,note\n{rows}", with_categories: true).categories
    is none
}
