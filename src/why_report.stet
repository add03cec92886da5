// Lays out the report that `--why` prints.
import unicode
import ./figures
import ./points
import ./report
import ./why { Answer }

pub fn text(answer: Answer) -> Text {
  (from, to) = answer.periods.names()
  headline = report.price_change(from, to, answer.periods.months_apart(), answer.index / 100.0)
  [headline, spending_table(answer), item_table(answer), legend].join("\n")
}

const legend = "Points are parts of the percentage change in your prices.\n"

fn spending_table(answer: Answer) -> Text {
  var sheet = figures.Table()
  for heading in ["Months", "Change", "Prices", "Quantity", "Other"] { sheet.add(heading) }
  sheet.end_row()
  sheet.add("{answer.pair_count}")
  report.add_causes(edit sheet, answer.causes)
  sheet.end_row()
  sheet.text()
}

fn item_table(answer: Answer) -> Text {
  var rows: List<List<Text>> = [["Item", "Unit", "Unit price", "Points"]]
  for item in answer.items {
    unit_price = item.unit_price.map(ratio => report.signed_percent(ratio)) else ""
    rows.push([item.product.label, item.product.unit.text(), unit_price, points.text(item.points)])
  }

  if answer.others is some(others) { rows.push(["Others", "", "", points.text(others)]) }
  rows.push(["Total", "", "", points.text(answer.total)])
  unicode.format_table(rows, [:left, :left, :right, :right])
}
