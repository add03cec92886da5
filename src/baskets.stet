// Works out what each month's purchases cost for each unit.
import masks
import parallel
import ./journal { Month }
import ./products { Purchase, Total }
import ./spending { Yen }
import ./varieties { Varieties }

// What a month spent on one variety, and the logarithm of its unit price there.
pub data Line { yen: F64, log_price: F64 }

// A month's purchases that have unit prices. It has a line for each variety that it bought, in
// order.
pub data Basket {
  varieties: List<u32> = [],
  lines: List<Line> = [],
  product_count: Size = 0,
  spent: Yen = 0,
} where lines.size == varieties.size

// Whether any of the varieties is of this product. `product_of` has each variety's product.
pub spec fn has_product(varieties: [u32], product_of: [u32], product: Int) -> Bool {
  any variety in varieties { variety < product_of.size and product_of[variety] == product }
}

// How many products the varieties are of.
pub spec fn count_products(varieties: [u32], product_of: [u32]) -> Int {
  opaque
  range_list(0, 1 << 32).count(product => has_product(varieties, product_of, product))
}

// Each product's varieties are next to each other.
pub spec fn is_by_product(varieties: [u32], product_of: [u32]) -> Bool {
  (every variety in varieties { variety < product_of.size }) and every later in 0..varieties.size {
    every at in 0..later { product_of[varieties[at]] <= product_of[varieties[later]] }
  }
}

pub spec fn Basket.is_counted(self, product_of: [u32]) -> Bool {
  is_by_product(@varieties, product_of) and @product_count == count_products(@varieties, product_of)
}

pub spec fn are_counted(months: [Basket], product_of: [u32]) -> Bool {
  every month in months { month.is_counted(product_of) }
}

pub proof fn one_more_variety(varieties: [u32], variety: u32, product_of: [u32]) {
  require variety < product_of.size
  claim count_products(varieties + [variety], product_of)
    == count_products(varieties, product_of)
      + Int(not has_product(varieties, product_of, product_of[variety]))

  count_differs_at(
    range_list(0, 1 << 32),
    product_of[variety],
    product => has_product(varieties + [variety], product_of, product),
    product => has_product(varieties, product_of, product),
  )
}

pub proof fn fewer_varieties(some_of: [u32], varieties: [u32], product_of: [u32]) {
  require every variety in some_of { varieties.has(variety) }
  claim count_products(some_of, product_of) <= count_products(varieties, product_of)

  prove every product in 0..1 << 32 {
    if has_product(some_of, product_of, product) { has_product(varieties, product_of, product) }
  }
}

// Returns a basket for each month. Their pages are dropped on the way, to make room for the
// baskets. `numbers` is the journal's.
pub fn of(
  edit months: [Month],
  numbers: [List<u32>],
  all: Varieties,
  job_count: Size,
) -> List<Basket> {
  require job_count > 0
  claim are_counted(result, all.product_of)
  claim result.size == months.size

  bounds = List.filled_by(job_count + 1, job => months.size * job / job_count)
  by_job = parallel.map_parts(
    edit months,
    bounds,
    (_, edit some_months) => of_run(edit some_months, numbers, all),
  )
  prove every job in 0..job_count { by_job[job].size == bounds[job + 1] - bounds[job] }

  var baskets = List<Basket>()
  for job, made in take by_job {
    invariant baskets.size == bounds[job]

    baskets.append(made)
  }

  baskets
}

fn of_run(edit months: [Month], numbers: [List<u32>], all: Varieties) -> List<Basket> {
  claim result.size == months.size and are_counted(result, all.product_of)

  var totals = List.filled(all.product_of.size, Total {}), made = List<Basket>()
  var is_bought = List<u8>.filled(totals.size.round_up(64), 0)
  for edit month in months {
    made.push(basket(month, numbers, all, edit totals, edit is_bought))
    month.pages = []
  }

  made
}

// Floats add whole numbers exactly, and so in any order, while the sum stays below this.
const exact_limit = 9_007_199_254_740_992.0

// `totals` and `is_bought` have a place for each variety, and are all zeros before and after.
simd fn basket(
  month: Month,
  numbers: [List<u32>],
  all: Varieties,
  edit totals: [Total],
  edit is_bought: [u8],
) -> Basket {
  claim result.is_counted(all.product_of)

  month.each_purchase(numbers, (product, purchase) => {
    variety = all.number(product, purchase)
    totals[variety].add(purchase)
    is_bought[variety] = 1
  })

  spent = month.priced()
  varieties = take_marked(edit is_bought)
  sums = varieties.map(variety => replace(edit totals[variety], Total {}))
  is_exact = sums.count(sum => (sum.yen >= exact_limit) | (sum.millionths >= exact_limit)) == 0
  lines = if is_exact {
    sums.map(sum => Line { yen: sum.yen, log_price: sum.unit_price().ln() })
  } else {
    lines_in_order(month, numbers, all)
  }

  Basket { varieties, lines, product_count: product_count(varieties, all), spent }
}

inline fn product_count(varieties: [u32], all: Varieties) -> Size {
  proved require is_rising(varieties)
  claim is_by_product(varieties, all.product_of)
  claim result == count_products(varieties, all.product_of)

  var count: Size = 0, last_product = -1
  for at, variety in varieties {
    invariant every done in varieties[..at] { done < all.product_of.size }
    invariant last_product == if at == 0 { -1 } else { Int(all.product_of[varieties[at - 1]]) }
    invariant count == count_products(varieties[..at], all.product_of)

    count += Int(all.product_of[variety] != last_product)
    prove has_product(varieties[..at], all.product_of, all.product_of[variety])
      == (all.product_of[variety] == last_product)
    prove varieties[..at + 1] == varieties[..at] + [variety]
    proof one_more_variety(varieties[..at], variety, all.product_of)
    last_product = all.product_of[variety]
  }

  count
}

spec fn is_rising(varieties: [u32]) -> Bool {
  every later in 0..varieties.size {
    every at in 0..later { varieties[at] < varieties[later] }
  }
}

// Returns the positions of the marks that are 1, and clears them.
inline fn take_marked(edit marks: [u8]) -> List<u32> {
  claim is_rising(result)
  claim every at in result { at < marks.size and (old marks)[at] != 0 }
  claim every at, mark in old marks { mark == 0 or result.has(at) }
  claim every mark in marks { mark == 0 }

  var found = List<u32>.filled(marks.sum(mark => Int(mark)), 0), count: Size = 0
  for block_number in 0..marks.size.ceil_div(64) {
    invariant count <= found.size and lists_marks(found[..count], marks, 64 * block_number)

    first = 64 * block_number
    block = marks[first..first + 64]
    var mask = masks.bitmask_x64(k => block[k] != 0)
    while mask != 0 {
      invariant count <= found.size
        and lists_marks(found[..count], marks, first + mask.trailing_zeros())
      invariant every k in 0..64 {
        has_bit(mask, k) == (k >= mask.trailing_zeros() and block[k] != 0)
      }

      spec before = found[..count]
      found[count] = u32(first + masks.first_set_bit(mask))
      count += 1
      prove found[..count] == before + [u32(first + mask.trailing_zeros())]
      mask = masks.clear_first_set_bit(mask)
    }
  }

  marks.fill(0)
  found.truncate(count)
  found
}

// `found` has the positions of the marks before `end`, in order.
spec fn lists_marks(found: [u32], marks: [u8], end: Int) -> Bool {
  is_rising(found)
    and (every at in found { at < min(end, marks.size) and marks[at] != 0 })
    and every at in 0..min(end, marks.size) { marks[at] == 0 or found.has(at) }
}

// Works out each line again, for a month whose sums are so large that their order matters.
fn lines_in_order(month: Month, numbers: [List<u32>], all: Varieties) -> List<Line> {
  var bought = List<(Size, Purchase)>()
  month.each_purchase(numbers, (product, each) => bought.push((all.number(product, each), each)))
  bought.sort_by(((variety, purchase)) => (variety, purchase.order()))
  bought.chunks_by(each => each.0).map(of_variety => {
    purchases = of_variety.map(each => each.1)
    yen = purchases.sum(purchase => Yen(purchase.yen))
    Line { yen: F64(yen), log_price: products.unit_price(purchases).ln() }
  })
}
