// Lays out the report that `--why` prints.
import unicode
import ./figures
import ./points { Points }
import ./report
import ./why { Answer, Category }

pub fn text(answer: Answer) -> Text {
  (from, to) = answer.periods.names()
  headline = report.price_change(from, to, answer.periods.months_apart(), answer.index / 100.0)
  var sections: List<Text> = [headline, spending_table(answer)]
  if answer.categories is some(listed) { sections.push(category_table(listed, answer.total)) }
  sections.append([item_table(answer), legend])
  sections.join("\n")
}

const legend = "Points are parts of the percentage change in your prices.\n"

fn spending_table(answer: Answer) -> Text {
  var sheet = figures.Table()
  for heading in ["Months", "Change", "Prices", "Quantity", "Other"] { sheet.add(heading) }
  sheet.end_row()
  sheet.add("{answer.pair_count}")
  report.add_causes(edit sheet, answer.causes)
  sheet.end_row()
  sheet.text()
}

fn category_table(categories: [Category], total: Points) -> Text {
  var rows: List<List<Text>> = [["Category", "Points"]]
  for category in categories { rows.push([category.label, points.text(category.points)]) }
  rows.push(["Total", points.text(total)])
  unicode.format_table(rows, [:left, :right])
}

const category_column = 2

fn item_table(answer: Answer) -> Text {
  var rows: List<List<Text>> = [["Item", "Unit", "Category", "Unit price", "Points"]]
  for item in answer.items {
    rows.push([
      item.product.label,
      item.product.unit.text(),
      item.category else "",
      item.unit_price.map(ratio => report.signed_percent(ratio)) else "",
      points.text(item.points),
    ])
  }

  if answer.others is some(others) { rows.push(["Others", "", "", "", points.text(others)]) }
  rows.push(["Total", "", "", "", points.text(answer.total)])
  var alignments: List<unicode.Align> = [:left, :left, :left, :right, :right]
  if answer.categories is none {
    for edit row in rows { _ = row.remove(category_column) }
    _ = alignments.remove(category_column)
  }

  unicode.format_table(rows, alignments)
}
