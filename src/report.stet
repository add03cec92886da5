// Lays out the report.
import parallel
import time { YearMonth }
import unicode
import ./causes { Causes }
import ./figures
import ./inflation { Findings, Month }
import ./measures { Measure, Unit }
import ./products { Purchase }
import ./shrinkage { Shrink }

pub fn text(findings: Findings) -> Text {
  if findings.months.is_empty() { return "The ledger has no entries.\n" }
  (months, shrinks) = if findings.months.size < many_months {
    (month_table(findings.months), shrink_table(findings.shrinks))
  } else {
    parallel.both_complete(() => month_table(findings.months), () => shrink_table(findings.shrinks))
  }

  [headline(findings), months, legend(findings), shrinks].join("\n")
}

// With fewer than this, the tables aren't worth a thread.
const many_months = 120

data RatedMonth { when: YearMonth, product_count: Size, index: F64 }

// Goes from the base to the last month that counts, or from the first if the base is that month.
fn headline(findings: Findings) -> Text {
  base = findings.base else return "No two months share enough items to compare their prices.\n"
  var months = findings.months.filter_map(month => RatedMonth {
    when: month.when,
    product_count: month.product_count,
    index: try month.rated?.index,
  })

  left_out = if ends_thin(months, base) { months.pop() } else { none }
  last = months[months.size - 1]
  first = months[..months.size - 1].first_where(month => month.when == base) else months[0]
  months_apart = first.when.months_until(last.when)
  change = price_change("{first.when}", "{last.when}", months_apart, last.index / first.index)
  thin = left_out else return change
  items = thin.product_count.with_noun("item", "items")
  "{change}{thin.when} is left out, as it has only {items}.\n"
}

// A ledger usually ends partway through a month, whose few purchases mustn't decide the headline.
fn ends_thin(months: [RatedMonth], base: YearMonth) -> Bool {
  if months.size <= 2 { return false }
  (before, last) = (months[months.size - 2], months[months.size - 1])
  last.when != base and 2 * last.product_count <= before.product_count
}

// Words a headline. `ratio` is the later prices over the earlier.
pub fn price_change(from: Str, to: Str, months_apart: Int, ratio: F64) -> Text {
  amount = percent(ratio)
  span = "from {from} to {to}"
  if amount == "0.0%" { return "Your prices were unchanged {span}.\n" }

  verb = if ratio > 1.0 { "rose" } else { "fell" }
  years = F64(months_apart) / 12.0
  yearly = if years > 1.0 { ", or {percent(ratio.pow(1.0 / years))} a year" } else { "" }
  "Your prices {verb} {amount} {span}{yearly}.\n"
}

const headings: List<Text> = [
  "Month", "Spent", "Items", "Index", "12 months", "Change", "Prices", "Quantity", "Other",
]

fn month_table(months: [Month]) -> Text {
  var sheet = figures.Table()
  for heading in headings { sheet.add(heading) }
  sheet.end_row()
  for at, month in months {
    sheet.add("{month.when}")
    sheet.add_yen(month.spent)
    sheet.add("{month.product_count}")
    if month.rated is some(rated) {
      sheet.add(rated.index.to_fixed(1))
      sheet.add(yearly_change(months[..at], month.when, rated.index) else "")
      add_causes(edit sheet, rated.causes)
    } else {
      sheet.add("unrated")
    }

    sheet.end_row()
  }

  sheet.text()
}

// Adds the cells for Change, Prices, Quantity and Other.
pub fn add_causes(edit sheet: figures.Table, of_change: Causes) {
  Causes { prices, quantity, other } = of_change
  for amount in [prices + quantity + other, prices, quantity, other] {
    sheet.add_yen(amount, plus: "+")
  }
}

// Compares a month with the same month a year before, which had the same foods in season.
fn yearly_change(earlier: [Month], when: YearMonth, index: F64) -> Text? {
  year_before = try when.plus_months(-12)
  before = try earlier.last_items(12).first_where(month => month.when == year_before)
  signed_percent(index / try before.rated?.index)
}

fn legend(findings: Findings) -> Text {
  var lines = ""
  if findings.base is some(base) {
    lines.add("""
      The index is 100 in {base}. Change is the yen spent above that month, in three parts:
      Prices is from paying more for each unit, Quantity is from buying more, and Other is
      from entries that have no unit price.

      """)
  }

  if findings.months.any(month => month.rated is none) {
    items = findings.min_shared.with_noun("item", "items")
    lines.add("A month is unrated unless it shares at least {items} with a rated month.\n")
  }

  lines
}

fn shrink_table(shrinks: [Shrink]) -> Text {
  if shrinks.is_empty() { return "No package was seen to shrink.\n" }
  var rows: List<List<Text>> = [["Since", "Item", "Was", "Became", "Unit price"]]
  for shrink in shrinks {
    rise = products.unit_price([shrink.after]) / products.unit_price([shrink.before])
    rows.push([
      "{shrink.since}",
      shrink.label,
      package(shrink.before, shrink.unit),
      package(shrink.after, shrink.unit),
      signed_percent(rise),
    ])
  }

  "Packages that shrank:\n" + unicode.format_table(rows, [:left, :left, :left, :left, :right])
}

fn package(purchase: Purchase, unit: Unit) -> Text {
  size = Measure { amount: purchase.size, unit }
  "{size.text()} for ¥{purchase.package_price().to_fixed(0).with_commas()}"
}

// How far a ratio is from 1, in either direction.
fn percent(ratio: F64) -> Text { "{((ratio - 1.0).abs() * 100.0).to_fixed(1)}%" }

pub fn signed_percent(ratio: F64) -> Text {
  amount = percent(ratio)
  if amount == "0.0%" { amount } else if ratio > 1.0 { "+{amount}" } else { "-{amount}" }
}
