import random
import ./journal
import ./plain
import ./samples

// Lists the grams of each variety's purchases.
fn sizes(history: Str) -> Text {
  rows = samples.history_rows(history)
  all = samples.varieties_of(rows)
  var grams = List.filled(all.product_of.size, List<Text>())
  for purchase in plain.histories(samples.entries(rows))[0].purchases {
    grams[all.number(0, purchase)].push("{purchase.amount() / 1000}")
  }

  grams.map(of_variety => of_variety.join(" ")).join(" | ")
}

test "a size is the same however it's written, and apart from any other" {
  expect sizes("1kg@500 2kg@900 1000g@500 500g×4@900") == "1000 1000 | 2000 2000"
  expect sizes("500g@200 500g@200 100g@90 500g@200") == "100 | 500 500 500"
}

test "a package that shrank continues its old size, however often it shrinks" {
  expect sizes("500g@200 500g@200 450g@200 450g@200 400g@200 400g@200 360g@200")
    == "500 500 450 450 400 400 360"
  expect sizes("5kg@2000 2kg@900 5kg@2000 2kg@900 4.5kg@2000 1.8kg@900 4.5kg@2000 1.8kg@900")
    == "2000 2000 1800 1800 | 5000 5000 4500 4500"
}

test "a size that replaces another without being listed starts afresh" {
  expect sizes("500g@200 500g@200 450g@180 450g@180") == "450 450 | 500 500"
  expect sizes("500g@200 500g@200 450g@200 450g@200 {"480g@250 ".repeat(6)}430g@250")
    == "480 480 480 480 480 480 430 | 500 500 450 450"
}

test "a size that was only tried stays apart, and the old size's shrinks go on" {
  expect sizes("500g@200 500g@200 450g@200 450g@200 480g@250 480g@250 430g@250")
    == "480 480 | 500 500 450 450 430"
}

test "weighed goods are one variety" { expect sizes("312g@400 290g@390 505g@700") == "312 290 505" }

test "the shrinks are the plain version's, however the work is divided" (seed: u32) {
  var rng = random.new(seed)
  entries = samples.entries(samples.odd_rows(edit rng))
  expect samples.varieties_in(journal.of(entries), rng.between(1, 5)).shrinks
    == plain.histories(entries).flat_map(history => plain.shrinks(history))
}
