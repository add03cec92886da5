// Lays out the report that `--why` prints.
import ./figures
import ./report
import ./why { Answer }

pub fn text(answer: Answer) -> Text {
  (from, to) = answer.periods.names()
  headline = report.price_change(from, to, answer.periods.months_apart(), answer.index / 100.0)
  [headline, spending_table(answer)].join("\n")
}

fn spending_table(answer: Answer) -> Text {
  var sheet = figures.Table()
  for heading in ["Months", "Change", "Prices", "Quantity", "Other"] { sheet.add(heading) }
  sheet.end_row()
  sheet.add("{answer.pair_count}")
  report.add_causes(edit sheet, answer.causes)
  sheet.end_row()
  sheet.text()
}
