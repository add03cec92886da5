// Lays out the report.
import time { YearMonth }
import unicode
import ./inflation { Findings, Month }
import ./spending { Yen }

pub fn text(findings: Findings) -> Text {
  if findings.months.is_empty() { return "The ledger has no entries.\n" }
  [headline(findings), month_table(findings.months), legend(findings)].join("\n")
}

// Goes from the base to the last rated month, or from the first if the base is the last.
fn headline(findings: Findings) -> Text {
  base = findings.base else return "No two months share enough items to compare their prices.\n"
  rated = findings.months.filter_map(month => month.index.map(index => (month.when, index)))
  (last, last_index) = rated[rated.size - 1]
  (first, first_index) = if base == last { rated[0] } else { (base, 100.0) }
  ratio = last_index / first_index
  amount = percent(ratio)
  span = "from {first} to {last}"
  if amount == "0.0%" { return "Your prices were unchanged {span}.\n" }

  verb = if ratio > 1.0 { "rose" } else { "fell" }
  years = F64(first.months_until(last)) / 12.0
  yearly = if years > 1.0 { ", or {percent(ratio.pow(1.0 / years))} a year" } else { "" }
  "Your prices {verb} {amount} {span}{yearly}.\n"
}

fn month_table(months: [Month]) -> Text {
  indexes = Map.of(months, month => (month.when, month.index))
  var rows: List<List<Text>> = [["Month", "Spent", "Items", "Index", "12 months"]]
  for month in months {
    var row: List<Text> = ["{month.when}", yen(month.spent), "{month.product_count}"]
    if month.index is some(index) {
      row.push(index.to_fixed(1))
      row.push(yearly_change(indexes, month.when, index) else "")
    } else {
      row.push("unrated")
    }

    rows.push(row)
  }

  unicode.format_table(rows, [:left, :right, :right, :right, :right])
}

// Compares a month with the same month a year before, which had the same foods in season.
fn yearly_change(indexes: Map<YearMonth, F64?>, when: YearMonth, index: F64) -> Text? {
  before = try try indexes.get(try when.plus_months(-12))
  signed_percent(index / before)
}

fn legend(findings: Findings) -> Text {
  var lines = ""
  if findings.base is some(base) {
    lines.add("The index is 100 in {base}. Amounts are in yen.\n")
  }

  if findings.months.any(month => month.index is none) {
    items = findings.min_shared.with_noun("item", "items")
    lines.add("A month is unrated unless it shares at least {items} with a rated month.\n")
  }

  lines
}

fn yen(amount: Yen) -> Text { amount.text().with_commas() }

// How far a ratio is from 1, in either direction.
fn percent(ratio: F64) -> Text { "{((ratio - 1.0).abs() * 100.0).to_fixed(1)}%" }

fn signed_percent(ratio: F64) -> Text {
  amount = percent(ratio)
  if amount == "0.0%" { amount } else if ratio > 1.0 { "+{amount}" } else { "-{amount}" }
}
