// Follows a month's purchases into its totals, and counts its products.
part of baskets

// `totals` and `is_bought` have these purchases, and no others.
spec fn is_added(
  totals: [Total],
  is_bought: [u8],
  bought: [(Int, Purchase)],
  all: Varieties,
) -> Bool {
  (every each in bought { 0 <= all.variety(each.0, each.1) < is_bought.size })
    and totals.size <= is_bought.size
    and (every variety, total in totals {
      identical(total, products.total_of(of_variety(bought, all, variety)))
    })
    and every variety, mark in is_bought {
      (mark == 0) == of_variety(bought, all, variety).is_empty()
    }
}

proof fn one_more_purchase(
  bought: [(Int, Purchase)],
  all: Varieties,
  product: Int,
  purchase: Purchase,
) {
  claim every variety: Int {
    of_variety(bought + [(product, purchase)], all, variety)
      == of_variety(bought, all, variety)
        + if variety == all.variety(product, purchase) { [purchase] } else { [] }
  }
}

pub proof fn one_more_variety(varieties: [u32], variety: u32, product_of: [u32]) {
  require variety < product_of.size
  claim count_products(varieties + [variety], product_of)
    == count_products(varieties, product_of)
      + Int(not has_product(varieties, product_of, product_of[variety]))

  count_differs_at(
    range_list(0, 1 << 32),
    product_of[variety],
    product => has_product(varieties + [variety], product_of, product),
    product => has_product(varieties, product_of, product),
  )
}

pub proof fn fewer_varieties(some_of: [u32], varieties: [u32], product_of: [u32]) {
  require every variety in some_of { varieties.has(variety) }
  claim count_products(some_of, product_of) <= count_products(varieties, product_of)
}

spec fn is_rising(varieties: [u32]) -> Bool {
  every later in 0..varieties.size {
    every at in 0..later { varieties[at] < varieties[later] }
  }
}

// `found` has the positions of the marks before `end`, in order.
spec fn lists_marks(found: [u32], marks: [u8], end: Int) -> Bool {
  is_rising(found)
    and (every at in found { at < min(end, marks.size) and marks[at] != 0 })
    and every at in 0..min(end, marks.size) { marks[at] == 0 or found.has(at) }
}
