// Lays out the report.
import unicode
import ./spending { Month, Yen }

pub fn text(months: [Month]) -> Text {
  var rows: List<List<Text>> = [["Month", "Spent"]]
  for month in months { rows.push(["{month.when}", yen(month.spent)]) }
  unicode.format_table(rows, [:left, :right])
}

fn yen(amount: Yen) -> Text { amount.text().with_commas() }
