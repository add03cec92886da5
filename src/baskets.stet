// Works out what each month's purchases cost for each unit.
part proofs/baskets

import masks
import parallel
import ./journal { Month }
import ./packed
import ./pages
import ./products { Purchase, Total }
import ./spending { Yen }
import ./varieties { Varieties }

// What a month spent on one variety, and the logarithm of its unit price there.
pub data Line { yen: F64, log_price: F64 }

// A month's purchases that have unit prices. It has a line for each variety that it bought, in
// order, and `priced` is their yen.
pub data Basket {
  varieties: List<u32> = [],
  lines: List<Line> = [],
  product_count: Size = 0,
  priced: Yen = 0,
} where lines.size == varieties.size

// The basket has a line for each variety that the month bought. Its unit price is worked out from
// all the month's purchases of that variety, and no others.
pub spec fn Basket.is_of(self, month: Month, numbers: [List<u32>], all: Varieties) -> Bool {
  opaque
  bought = month.purchases(numbers)
  (every each in bought { @varieties.has(all.variety(each.0, each.1)) })
    and every at, variety in @varieties { @lines[at].is_of(of_variety(bought, all, variety)) }
}

spec fn of_variety(bought: [(Int, Purchase)], all: Varieties, variety: Int) -> [Purchase] {
  bought.filter(each => all.variety(each.0, each.1) == variety).map(each => each.1)
}

spec fn Line.is_of(self, purchases: [Purchase]) -> Bool {
  not purchases.is_empty()
    and (@is_added_from(purchases)
      or any order: List<Purchase> { is_permutation(order, purchases) and @is_added_from(order) })
}

spec fn Line.is_added_from(self, purchases: [Purchase]) -> Bool {
  identical(@log_price, products.total_of(purchases).unit_price().ln())
}

// No variety's unit price differs between two months, and no figure is absurd.
pub spec fn are_steady(months: [Basket]) -> Bool {
  every a in months {
    every i, variety in a.varieties {
      a.lines[i].is_ordinary() and every b in months {
        every j, other in b.varieties {
          other != variety or b.lines[j].log_price == a.lines[i].log_price
        }
      }
    }
  }
}

pub spec fn Line.is_ordinary(self) -> Bool {
  1.0 <= @yen <= 1e20 and -1000.0 <= @log_price <= 1000.0
}

// Whether any of the varieties is of this product. `product_of` has each variety's product.
pub spec fn has_product(varieties: [u32], product_of: [u32], product: Int) -> Bool {
  any variety in varieties { variety < product_of.size and product_of[variety] == product }
}

// How many products the varieties are of.
pub spec fn count_products(varieties: [u32], product_of: [u32]) -> Int {
  opaque
  range_list(0, 1 << 32).count(product => has_product(varieties, product_of, product))
}

// Each product's varieties are next to each other.
pub spec fn is_by_product(varieties: [u32], product_of: [u32]) -> Bool {
  (every variety in varieties { variety < product_of.size }) and every later in 0..varieties.size {
    every at in 0..later { product_of[varieties[at]] <= product_of[varieties[later]] }
  }
}

pub spec fn Basket.is_counted(self, product_of: [u32]) -> Bool {
  is_by_product(@varieties, product_of) and @product_count == count_products(@varieties, product_of)
}

pub spec fn are_counted(months: [Basket], product_of: [u32]) -> Bool {
  every month in months { month.is_counted(product_of) }
}

// Returns a basket for each month. Their pages are dropped on the way, to make room for the
// baskets. `numbers` is the journal's.
pub fn of(
  edit months: [Month],
  numbers: [List<u32>],
  all: Varieties,
  job_count: Size,
) -> List<Basket> {
  require job_count > 0
  claim are_counted(result, all.product_of)
  claim result.size == months.size
  claim every at, month in old months { result[at].is_of(month, numbers, all) }

  bounds = List.filled_by(job_count + 1, job => months.size * job / job_count)
  by_job = parallel.map_parts(
    edit months,
    bounds,
    (_, edit some_months) => of_run(edit some_months, numbers, all),
  )
  prove every job in 0..job_count { by_job[job].size == bounds[job + 1] - bounds[job] }
  prove every job in 0..job_count {
    every at, made in by_job[job] { made.is_of((old months)[bounds[job] + at], numbers, all) }
  }

  var baskets = List<Basket>()
  for job, made in take by_job {
    invariant baskets.size == bounds[job]

    baskets.append(made)
  }

  baskets
}

fn of_run(edit months: [Month], numbers: [List<u32>], all: Varieties) -> List<Basket> {
  claim result.size == months.size and are_counted(result, all.product_of)
  claim every at, month in old months { result[at].is_of(month, numbers, all) }

  var totals = List.filled(all.product_of.size, Total {}), made = List<Basket>()
  var is_bought = List<u8>.filled(totals.size.round_up(64), 0)
  for at, edit month in months {
    invariant is_added(totals, is_bought, [], all) and made.size == at

    made.push(basket(month, numbers, all, edit totals, edit is_bought))
    month.pages = []
  }

  made
}

// Floats add whole numbers exactly, and so in any order, while the sum stays below this.
const exact_limit = 9_007_199_254_740_992.0

// `totals` and `is_bought` have a place for each variety, and are all zeros before and after.
simd fn basket(
  month: Month,
  numbers: [List<u32>],
  all: Varieties,
  edit totals: [Total],
  edit is_bought: [u8],
) -> Basket {
  proved require is_added(totals, is_bought, [], all)
  claim is_added(totals, is_bought, [], all)
  claim result.is_counted(all.product_of) and result.is_of(month, numbers, all)

  add_up(month, numbers, all, edit totals, edit is_bought)
  priced = month.priced()
  varieties = take_marked(edit is_bought)
  sums = take_totals(edit totals, varieties)
  is_exact = sums.count(sum => (sum.yen >= exact_limit) | (sum.millionths >= exact_limit)) == 0
  lines = if is_exact {
    sums.map(sum => Line { yen: sum.yen, log_price: sum.unit_price().ln() })
  } else {
    lines_in_order(month, numbers, all, varieties)
  }

  Basket { varieties, lines, product_count: product_count(varieties, all), priced }
}

inline fn add_up(
  month: Month,
  numbers: [List<u32>],
  all: Varieties,
  edit totals: [Total],
  edit is_bought: [u8],
) {
  proved require is_added(totals, is_bought, [], all)
  claim is_added(totals, is_bought, month.purchases(numbers), all)

  first_day = month.when.first_day().day_number()
  for page_at, page in month.pages {
    spec before = month.pages[..page_at].flat_map(done => done.placed(month.when, numbers))

    invariant is_added(totals, is_bought, before, all)

    spec placed = page.placed(month.when, numbers)
    positions = numbers[page.part][..]
    for at, usual in page.usual {
      invariant is_added(totals, is_bought, before + placed[..at], all)

      product = positions[pages.product_of(usual)]
      purchase = packed.purchase(usual, first_day + pages.days_into_month(usual))
      add_one(
        edit totals,
        edit is_bought,
        all,
        product,
        purchase,
        proof_only(before + placed[..at]),
      )
    }

    for at, (product, purchase) in page.unusual {
      spec count = page.usual.size + at

      invariant is_added(totals, is_bought, before + placed[..count], all)

      position = positions[product]
      add_one(
        edit totals,
        edit is_bought,
        all,
        position,
        purchase,
        proof_only(before + placed[..count]),
      )
    }
  }
}

inline fn add_one(
  edit totals: [Total],
  edit is_bought: [u8],
  all: Varieties,
  product: Size,
  purchase: Purchase,
  before: ProofOnly<List<(Int, Purchase)>>,
) {
  proved require is_added(totals, is_bought, before, all)
  claim is_added(totals, is_bought, before + [(Int(product), purchase)], all)

  variety = all.number(product, purchase)
  totals[variety].add(purchase)
  is_bought[variety] = 1
}

// Returns the varieties' totals, and clears them.
inline fn take_totals(edit totals: [Total], varieties: [u32]) -> List<Total> {
  proved require is_rising(varieties)
  claim result.size == varieties.size
  claim every at, variety in varieties {
    variety < totals.size and identical(result[at], (old totals)[variety])
  }

  claim every variety, total in totals {
    identical(total, if varieties.has(variety) { Total {} } else { (old totals)[variety] })
  }

  sums = varieties.map(variety => totals[variety])
  for variety in varieties { totals[variety] = Total {} }
  sums
}

inline fn product_count(varieties: [u32], all: Varieties) -> Size {
  proved require is_rising(varieties)
  claim is_by_product(varieties, all.product_of)
  claim result == count_products(varieties, all.product_of)

  var count: Size = 0, last_product = -1
  for at, variety in varieties {
    invariant last_product == if at == 0 { -1 } else { Int(all.product_of[varieties[at - 1]]) }

    // A product is new just if it isn't the last one, since its varieties are next to each other.
    invariant count == count_products(varieties[..at], all.product_of)

    count += Int(all.product_of[variety] != last_product)
    proof one_more_variety(varieties[..at], variety, all.product_of)
    last_product = all.product_of[variety]
  }

  count
}

// Returns the positions of the marks that are 1, and clears them.
inline fn take_marked(edit marks: [u8]) -> List<u32> {
  claim is_rising(result)
  claim every at in result { at < marks.size and (old marks)[at] != 0 }
  claim every at, mark in old marks { mark == 0 or result.has(at) }
  claim every mark in marks { mark == 0 }

  var found = List<u32>.filled(marks.sum(mark => Int(mark)), 0), count: Size = 0
  for block_number in 0..marks.size.ceil_div(64) {
    invariant count <= found.size and lists_marks(found[..count], marks, 64 * block_number)

    first = 64 * block_number
    block = marks[first..first + 64]
    var mask = masks.bitmask_x64(k => block[k] != 0)
    while mask != 0 {
      invariant count <= found.size
        and lists_marks(found[..count], marks, first + mask.trailing_zeros())
      invariant every k in 0..64 {
        has_bit(mask, k) == (k >= mask.trailing_zeros() and block[k] != 0)
      }

      spec before = found[..count]
      found[count] = u32(first + masks.first_set_bit(mask))
      count += 1
      prove found[..count] == before + [u32(first + mask.trailing_zeros())]
      mask = masks.clear_first_set_bit(mask)
    }
  }

  marks.fill(0)
  found.truncate(count)
  found
}

// Works out each line again, for a month whose sums are so large that their order matters.
fn lines_in_order(
  month: Month,
  numbers: [List<u32>],
  all: Varieties,
  varieties: [u32],
) -> List<Line> {
  claim result.size == varieties.size
  claim every at, variety in varieties {
    result[at].is_of(of_variety(month.purchases(numbers), all, variety))
  }

  bought = month.unpack(numbers)
  var groups = Map<Int, List<Purchase>>()
  for at, (product, purchase) in bought {
    invariant every variety: Int {
      own = of_variety(bought[..at], all, variety)
      if groups.get(variety) is some(group) {
        group == own and not own.is_empty()
      } else {
        own.is_empty()
      }
    }

    proof one_more_purchase(bought[..at], all, product, purchase)
    groups.get_or_insert(all.number(product, purchase), []).push(purchase)
  }

  varieties.map(variety => line_in_order(groups.get(variety) else panic("it was bought")))
}

fn line_in_order(purchases: [Purchase]) -> Line {
  claim purchases.is_empty() or result.is_of(purchases)

  in_order = purchases.sorted_by(purchase => purchase.order())
  yen = in_order.sum(purchase => Yen(purchase.yen))
  Line { yen: F64(yen), log_price: products.unit_price(in_order).ln() }
}
