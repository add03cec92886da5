import ./samples

// Gives each row's yen, after the discounts.
fn yen_in(rows: Str) -> List<Int> {
  take_off(Sheet { entries: samples.entries(rows) }).entries.map(entry => entry.yen)
}

// The same for rows of item, size, count and yen, between spaces, that are all on one day.
fn on_one_day(rows: Str) -> List<Int> {
  yen_in(rows.words().map(row => "2024-01-06,{row}\n").join(""))
}

test "a discount comes off the item that it names, wherever it's written" {
  expect on_one_day("pork,500g,1,1000 milk,1L,1,200 pork,,,-300") == [700, 200, 0]
  expect on_one_day("ＰＯＲＫ,,9,△300 pork,,many,-50 Pork,500g,1,1000") == [0, 0, 650]
}

test "every other row stays as it is" {
  rows = """
    2024-01-06,milk,1L,2,400
    2024-01-06,milk,1L,1,-200
    2024-01-06,milk,,,150
    2024-01-06,points,,,-120
    2024-01-06,,,,-7
    2024-01-07,milk,,,-50
    2024-02-06,milk,,,-51
    2025-01-06,milk,,,-52
    2024-01-06,gas,,,8000
    2024-01-06,gas,,,-500
    2024-01-06,tea,1L,1,0
    2024-01-06,tea,1L,1,-90
    2024-01-06,tea,,,-10
    """
  expect take_off(Sheet { entries: samples.entries(rows) }).entries == samples.entries(rows)
  expect yen_in("").is_empty()
}

test "a return or a free row takes no share" {
  expect on_one_day("milk,1L,1,-200 milk,1L,1,0 milk,1L,2,400 milk,,,-300") == [-200, 0, 100, 0]
}

test "a discount keeps what's left once its purchases are free" {
  expect on_one_day("tofu,300g,1,80 tofu,,,-80") == [0, 0]
  expect on_one_day("tofu,300g,1,80 tofu,150g,1,50 tofu,,,-100 tofu,,,-45") == [0, 0, 0, -15]
}

test "several purchases share a discount in proportion to their yen, whatever their units" {
  expect on_one_day("milk,1L,1,200 milk,1L,1,200 milk,,,-200") == [100, 100, 0]
  expect on_one_day("rice,5kg,1,2200 rice,,,-340 rice,2kg,1,1200") == [1980, 0, 1080]
  expect on_one_day("tomato,1袋,1,300 tomato,500g,1,600 tomato,,,-90") == [270, 540, 0]
}

test "a tenth off is a tenth off each size, even if no row's tenth is whole" {
  expect on_one_day("tea,1L,1,105 tea,2L,1,205 tea,1L,1,105 tea,2L,1,205 tea,,,-62")
    == [95, 185, 94, 184, 0]
}

test "an odd yen goes by the rows' cells, and not by their order" {
  expect on_one_day("tea,1L,1,100 tea,2L,1,100 tea,,,-1") == [100, 99, 0]
  expect on_one_day("tea,2L,1,100 tea,1L,1,100 tea,,,-1") == [99, 100, 0]

  entries = samples.entries("2024-01-06,tea,1L,1,100\n".repeat(2) + "2024-01-06,tea,,,-1")
  (categories, yen) = each((["a", "b", ""], [100, 99, 0]), (["b", "a", ""], [99, 100, 0]))
  lowered = take_off(Sheet { entries, categories: categories.map(cell => Text(cell)) })
  expect lowered.entries.map(entry => entry.yen) == yen
}

test "yen that add up beyond 64 bits are still shared exactly" {
  most = Int.max_value()
  (purchase, discount) = ("salt,1g,1,{most} ", "salt,,,-{most} ")
  expect on_one_day(purchase.repeat(4) + discount.repeat(2))
    == [most / 2 + 1, most / 2, most / 2 + 1, most / 2, 0, 0]
  expect on_one_day("salt,1g,1,5 {discount.repeat(3)}") == [0, 5 - most, -most, -most]
}
