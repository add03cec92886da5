test "two months or two years are read, and shown as they were written" {
  text = each("2024-01..2024-02", "2023-12..2024-01", "2024..2025", "0000..9999")
  expect Periods.read(text)?.text() == text
}

test "periods that are malformed, of two kinds or out of order aren't read" {
  malformed = "|..|2024|2024..|..2025|2024...2025|2024..2025..2026|24..25|+024..2025|2024 ..2025"
  bad_months = "2024-1..2024-2|2024-01..2024-13|2024/01..2024/02|2024-01-01..2024-02-01"
  mismatched = "2024..2025-01|2024-01..2025|2024..2024|2025..2024|2024-02..2024-02|2024-02..2024-01"
  for text in "{malformed}|{bad_months}|{mismatched}".split('|') {
    expect Periods.read(text) is none
  }
}

test "two years pair January with January, and so on to December" {
  pairs = Periods.years(2022, 2024).pairs().map(((from, to)) => "{from} {to}")
  expect pairs.size == 12
  expect [pairs[0], pairs[11]] == ["2022-01 2024-01", "2022-12 2024-12"]
}
