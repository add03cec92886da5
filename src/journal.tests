import random
import ./samples { expect_journal_of }

test "a journal has the plain version's purchases and totals, however it's cut into parts" (
  seed: u32,
) {
  var rng = random.new(seed)
  entries = samples.entries(samples.odd_rows(edit rng))
  expect_journal_of(of(entries), entries)
  [a, b] = [rng.between(0, entries.size), rng.between(0, entries.size)].sorted() else return
  parts =
    [(b, entries.size), (0, a), (a, b)].map(((start, end)) => part_of(entries[start..end], start))
  expect_journal_of(join(parts), entries)
}

test "a part may have more products than a tag can hold" {
  var part = Part()
  for _ in 0..=1 << 17 { _ = part.add_product("a", :grams) }
  last = part.add_product("B", :grams)
  date = time.Date { year: 2024, month: 1, day: 31 }
  part.turn_to(date.year_month())
  for product in [last - 2, last - 1, last] { part.add_purchase(product, date, 500, 1, 100) }
  expect samples.histories_in(join([part])).map(each => (each.product.label, each.purchases.size))
    == [("a", 2), ("B", 1)]
}
