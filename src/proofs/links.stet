// Shows that the counts in a band's lanes are the numbers of shared products.
part of links

spec fn is_linked(months: [Basket], a: Int, b: Int, product_of: [u32], min_shared: Int) -> Bool {
  0 <= a < months.size
    and 0 <= b < months.size
    and a != b
    and shared_count(months[a], months[b], product_of) >= min_shared
}

proof fn sharing_is_mutual(a: Basket, b: Basket, product_of: [u32]) {
  claim shared_count(a, b, product_of) == shared_count(b, a, product_of)

  of_a = a.varieties.filter(variety => b.varieties.has(variety))
  of_b = b.varieties.filter(variety => a.varieties.has(variety))
  baskets.fewer_varieties(of_a, of_b, product_of)
  baskets.fewer_varieties(of_b, of_a, product_of)
}

proof fn shared_is_at_most_bought(a: Basket, b: Basket, product_of: [u32]) {
  claim shared_count(a, b, product_of) <= baskets.count_products(b.varieties, product_of)
}

// Those of the varieties that the month in this lane bought.
spec fn bought_by(varieties: [u32], buyers: [u64], lane: Int) -> [u32] {
  varieties.filter(variety => has_bit(buyers.get(variety) else 0, lane))
}

spec fn lane_count(varieties: [u32], product_of: [u32], buyers: [u64], lane: Int) -> Int {
  baskets.count_products(bought_by(varieties, buyers, lane), product_of)
}

proof fn lane_has_shared(a: Basket, b: Basket, product_of: [u32], buyers: [u64], lane: Int) {
  require every variety in a.varieties {
    variety < buyers.size and has_bit(buyers[variety], lane) == b.varieties.has(variety)
  }

  claim lane_count(a.varieties, product_of, buyers, lane) == shared_count(a, b, product_of)
}

// What taking the variety at `at` does to a lane, given whether the lane has its product already.
spec fn lane_step(
  varieties: [u32],
  at: Int,
  product_of: [u32],
  buyers: [u64],
  lane: Int,
  is_counted: Bool,
) -> Bool {
  require 0 <= at < varieties.size

  is_bought = has_bit(buyers.get(varieties[at]) else 0, lane)
  product = Int(product_of.get(varieties[at]) else 0)
  count = lane_count(varieties[..at + 1], product_of, buyers, lane)
  count == lane_count(varieties[..at], product_of, buyers, lane) + Int(is_bought and not is_counted)
    and count <= lane_count(varieties, product_of, buyers, lane)
    and baskets.has_product(bought_by(varieties[..at + 1], buyers, lane), product_of, product)
      == (is_bought or is_counted)
}

proof fn lane_takes_variety(
  varieties: [u32],
  at: Int,
  product_of: [u32],
  buyers: [u64],
  lane: Int,
  is_counted: Bool,
) {
  require 0 <= at < varieties.size, baskets.is_by_product(varieties, product_of)

  spec (done, product) = (bought_by(varieties[..at], buyers, lane), product_of[varieties[at]])

  require is_counted
    == (at > 0
      and product_of[varieties[at - 1]] == product
      and baskets.has_product(done, product_of, product))

  claim lane_step(varieties, at, product_of, buyers, lane, is_counted)

  next = bought_by(varieties[..at + 1], buyers, lane)
  prove every variety in done {
    at > 0 and product_of[variety] <= product_of[varieties[at - 1]]
  }

  baskets.one_more_variety(done, varieties[at], product_of)
  baskets.fewer_varieties(next, bought_by(varieties, buyers, lane), product_of)
}

// The number that a lane's first few digits make.
spec fn count_in(digits: [u64; 64], digit_count: Int, lane: Int) -> Int {
  claim 0 <= result < 1 << max(digit_count, 0)

  if digit_count <= 0 { return 0 }
  top = digit_count - 1
  count_in(digits, top, lane) + if top < 64 and has_bit(digits[top], lane) { 1 << top } else { 0 }
}

proof fn digits_spell(digits: [u64; 64], digit_count: Int, lane: Int, number: Int) {
  require 0 <= digit_count < 64, 0 <= number < 1 << 63
  require every d in 0..digit_count { has_bit(digits[d], lane) == ((number >> d) & 1 == 1) }
  decreases digit_count
  claim count_in(digits, digit_count, lane) == number % (1 << digit_count)

  if digit_count > 0 { digits_spell(digits, digit_count - 1, lane, number) }
}
