import ./journal
import ./samples

// Gives each product's category, when only January 2024 is rated.
fn categories_in(rows: Str) -> List<Text> {
  sheet = samples.sheet([rows])
  all = journal.of(sheet.entries).products
  cells = sheet.categories else panic("it has the column")
  found = of(sheet.entries, cells, all, when => when == YearMonth { year: 2024, month: 1 })
  expect found.labels.map(label => typed.name(label)).is_sorted()
  found.of_product.map(at => found.labels[at])
}

test "the category with the most yen wins, counting only priced rows in rated months" {
  rows = """
    2024-01-01,bread,6枚,1,100,staples
    2024-01-02,bread,6枚,1,100,staples
    2024-01-03,bread,6枚,1,150,sweets
    2024-01-04,bread,6枚,9,900,
    2024-01-05,bread,6枚,1,-100,staples
    2024-01-06,bread,,,900,sweets
    2024-02-01,bread,6枚,9,900,sweets
    2024-01-01,bread,500g,1,100,sweets
    2024-01-01,milk,1L,1,200,"\u{3000}"
    2024-02-01,milk,1L,1,200,dairy
    """
  expect categories_in(rows) == ["sweets", "staples", "(none)"]
}

test "cells are matched as items are, and shown as they were first typed with a unit price" {
  rows = """
    2024-01-01,gas,,,900,FOOD
    2024-02-01,tea,1L,1,100, Ｆｏｏｄ
    2024-01-01,Rice,5kg,1,100,food
    2024-01-01,rice,2000g,1,100,FOOD
    2024-01-01,rice,5kg,1,150,drink
    2024-01-01,salt,1kg,1,100,（None）
    """
  expect categories_in(rows) == ["Ｆｏｏｄ", "(none)", "(none)"]
}

test "a tie between categories goes by name, in either order of rows" {
  rows = ["2024-01-01,tea,1L,1,100,Snacks\n", "2024-01-01,tea,1L,1,100,drinks\n"]
  expect categories_in(each(rows.join(""), rows.reversed().join(""))) == ["drinks"]
}

test "yen beyond 64 bits still decide a category exactly" {
  row = "2024-01-01,tea,1L,1,{Int.max_value()}"
  expect categories_in("{"{row},a\n{row},b\n".repeat(2)}2024-01-01,tea,1L,1,1,b") == ["b"]
}
