// Works out what each month's purchases cost for each unit.
import masks
import parallel
import ./journal { Month }
import ./products { Purchase, Total }
import ./spending { Yen }
import ./varieties { Varieties }

// What a month spent on one variety, and the logarithm of its unit price there.
pub data Line { yen: F64, log_price: F64 }

// A month's purchases that have unit prices. It has a line for each variety that it bought, in
// order.
pub data Basket {
  varieties: List<u32> = [],
  lines: List<Line> = [],
  product_count: Size = 0,
  spent: Yen = 0,
} where lines.size == varieties.size

// Returns a basket for each month. Their pages are dropped on the way, to make room for the
// baskets. `numbers` is the journal's.
pub fn of(
  edit months: [Month],
  numbers: [List<u32>],
  all: Varieties,
  job_count: Size,
) -> List<Basket> {
  require job_count > 0

  bounds = List.filled_by(job_count + 1, job => months.size * job / job_count)
  by_job = parallel.map_parts(edit months, bounds, (_, edit some_months) => {
    var totals = List.filled(all.product_of.size, Total {}), made = List<Basket>()
    var is_bought = List<u8>.filled(totals.size.round_up(64), 0)
    for edit month in some_months {
      made.push(basket(month, numbers, all, edit totals, edit is_bought))
      month.pages = []
    }

    made
  })

  var baskets = List<Basket>()
  for made in take by_job { baskets.append(made) }
  baskets
}

// Floats add whole numbers exactly, and so in any order, while the sum stays below this.
const exact_limit = 9_007_199_254_740_992.0

// `totals` and `is_bought` have a place for each variety, and are all zeros before and after.
simd fn basket(
  month: Month,
  numbers: [List<u32>],
  all: Varieties,
  edit totals: [Total],
  edit is_bought: [u8],
) -> Basket {
  month.each_purchase(numbers, (product, purchase) => {
    variety = all.number(product, purchase)
    totals[variety].add(purchase)
    is_bought[variety] = 1
  })

  spent = month.priced()
  varieties = take_marked(edit is_bought)
  sums = varieties.map(variety => replace(edit totals[variety], Total {}))
  is_exact = sums.count(sum => (sum.yen >= exact_limit) | (sum.millionths >= exact_limit)) == 0
  lines = if is_exact {
    sums.map(sum => Line { yen: sum.yen, log_price: sum.unit_price().ln() })
  } else {
    lines_in_order(month, numbers, all)
  }

  var product_count: Size = 0, last_product = -1
  for variety in varieties {
    product_count += Int(all.product_of[variety] != last_product)
    last_product = all.product_of[variety]
  }

  Basket { varieties, lines, product_count, spent }
}

// Returns the positions of the marks that are 1, and clears them.
inline fn take_marked(edit marks: [u8]) -> List<u32> {
  var found = List<u32>.filled(marks.sum(mark => Int(mark)), 0), count: Size = 0
  for first in 0..marks.size by 64 {
    block = marks[first..first + 64]
    var mask = masks.bitmask_x64(k => block[k] != 0)
    while mask != 0 {
      found[count] = u32(first + masks.first_set_bit(mask))
      count += 1
      mask = masks.clear_first_set_bit(mask)
    }
  }

  marks.fill(0)
  found
}

// Works out each line again, for a month whose sums are so large that their order matters.
fn lines_in_order(month: Month, numbers: [List<u32>], all: Varieties) -> List<Line> {
  var bought = List<(Size, Purchase)>()
  month.each_purchase(numbers, (product, each) => bought.push((all.number(product, each), each)))
  bought.sort_by(((variety, purchase)) => (variety, purchase.order()))
  bought.chunks_by(each => each.0).map(of_variety => {
    purchases = of_variety.map(each => each.1)
    yen = purchases.sum(purchase => Yen(purchase.yen))
    Line { yen: F64(yen), log_price: products.unit_price(purchases).ln() }
  })
}
