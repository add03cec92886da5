import random
import ./plain
import ./samples

test "each product with several sizes has the plain version's purchases, in order" (seed: u32) {
  var rng = random.new(seed), purchases = List<Purchase>()
  entries = samples.entries(samples.odd_rows(edit rng))
  all = of(journal.of(entries), rng.between(1, 5))
  for product, history in plain.histories(entries) {
    if all.has(product) {
      all.read(product, edit purchases)
      expect purchases == history.purchases
    } else {
      expect history.purchases.all(purchase => purchase.size == history.purchases[0].size)
    }
  }
}

test "a list is sorted however far it is from sorted" (items: List<u64>) {
  var sorted = items + List.filled_by(each(0, 40), at => u64(40 - at))
  expected = sorted.sorted()
  sort_nearly_sorted(edit sorted)
  expect sorted == expected
}
