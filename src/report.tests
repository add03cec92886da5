import random
import ./journal
import ./samples

// Up to six months, with gaps. Each has from one to seven items, so with two to be shared, some are
// unrated.
fn random_findings(edit rng: random.Rng) -> Findings {
  var rows = ""
  for month in 1..=6 {
    if rng.chance(0.2) { continue }
    for item in 0..rng.between(1, 7) {
      rows.add("2024/{month}/1,item {item},1kg,1,{rng.between(100, 200)}\n")
    }
  }

  (all, min_shared) = (journal.of(samples.entries(rows)), rng.between(1, 2))
  rated = inflation.measure(all, min_shared, none).months.filter(month => month.rated is not none)
  inflation.measure(all, min_shared, rng.choice(rated)?.when)
}

// What the headline says if `months` are all that are rated.
fn headline_over(months: [Month], base: YearMonth) -> Text {
  last = months[months.size - 1]
  first = months.first_where(month => month.when == base and base != last.when) else months[0]
  [from, to] = [first, last].filter_map(month => month.rated?.index) else panic("they're rated")
  price_change("{first.when}", "{last.when}", first.when.months_until(last.when), to / from)
}

test "the headline leaves out a thin last month and no other, and the table has every month" (
  seed: u32,
) {
  var rng = random.new(seed)
  for _ in 0..10 {
    findings = random_findings(edit rng)
    base = findings.base else continue
    rated = findings.months.filter(month => month.rated is not none)
    (earlier, last) = (rated[..rated.size - 1], rated[rated.size - 1])
    is_thin = last.product_count <= earlier[earlier.size - 1].product_count / 2
    expected = if is_thin and rated.size > 2 and last.when != base {
      items = if last.product_count == 1 { "1 item" } else { "{last.product_count} items" }
      "{headline_over(earlier, base)}{last.when} is left out, as it has only {items}.\n"
    } else {
      headline_over(rated, base)
    }

    expect text(findings).starts_with("{expected}\n{month_table(findings.months)}\n")
  }
}
