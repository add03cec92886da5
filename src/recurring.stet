// Adds up each month's yen for the products that recur, which are those that two rated months
// bought. Any other is compared with nothing, so no part of its yen is due to a change in prices.
import ./baskets { Basket }
import ./levels { Levels }

// `product_of` has each variety's product.
spec data Shopping { months: List<Basket>, is_rated: List<Bool>, product_of: List<u32> }

spec fn Shopping.bought(self, at: Int, product: Int) -> Bool {
  0 <= at < @months.size
    and @is_rated.get(at) == true
    and baskets.has_product(@months[at].varieties, @product_of, product)
}

spec fn Shopping.recurs(self, product: Int) -> Bool {
  any later in 0..@months.size {
    any earlier in 0..later { @bought(earlier, product) and @bought(later, product) }
  }
}

// The yen on those of a month's first `count` lines whose product recurs.
spec fn Shopping.yen_in(self, month: Basket, count: Int) -> F64 {
  if not (0 < count <= month.varieties.size) { return 0.0 }
  recurs = @product_of.get(month.varieties[count - 1]) is some(product) and @recurs(product)
  @yen_in(month, count - 1) + if recurs { month.lines[count - 1].yen } else { 0.0 }
}

pub spec fn yen_of(month: Basket, months: [Basket], is_rated: [Bool], product_of: [u32]) -> F64 {
  opaque
  Shopping { months, is_rated, product_of }.yen_in(month, month.varieties.size)
}

// These are added up, and not taken from the month's total, so that no rounding of the other
// products' yen can get in.
pub fn yen_by_month(months: [Basket], levels: Levels, product_of: [u32]) -> List<F64> {
  claim result.size == months.size
  claim every at, month in months {
    identical(result[at], yen_of(month, months, levels.are_rated(), product_of))
  }

  spec all = Shopping { months, is_rated: levels.are_rated(), product_of }
  recurs = by_variety(months, levels, product_of)
  var by_month = List.filled(months.size, 0.0)
  for at, month in months {
    invariant every done in 0..at {
      identical(by_month[done], all.yen_in(months[done], months[done].varieties.size))
    }

    var yen = 0.0
    for line, variety in month.varieties {
      yen += if recurs[variety] { month.lines[line].yen } else { 0.0 }
    }

    by_month[at] = yen
  }

  by_month
}

// The first and the last rated month that bought a product.
data FirstAndLast { first: Size, last: Size }

spec fn FirstAndLast.is_of(self, product: Int, all: Shopping, end: Int) -> Bool {
  (every at in 0..end { not all.bought(at, product) or @first <= at <= @last })
    and ((@first == all.months.size and @last == 0)
      or (all.bought(@first, product) and all.bought(@last, product)))
}

// Says for each variety whether its product recurs, in that variety or in any other.
fn by_variety(months: [Basket], levels: Levels, product_of: [u32]) -> List<Bool> {
  spec all = Shopping { months, is_rated: levels.are_rated(), product_of }
  claim result.size == product_of.size
  claim every variety, product in product_of { result[variety] == all.recurs(product) }

  var ends =
    List.filled(Int(product_of.max() else 0) + 1, FirstAndLast { first: months.size, last: 0 })
  for at, month in months {
    if not levels.is_rated(at) { continue }
    for line, variety in month.varieties {
      invariant every product, seen in ends { seen.is_of(product, all, at) }
      invariant every done in month.varieties[..line] {
        product_of.get(done) is some(product) and ends[product].first <= at <= ends[product].last
      }

      edit seen = ends[product_of[variety]]
      seen = FirstAndLast { first: min(seen.first, at), last: at }
    }
  }

  product_of.map(product => ends[product].first < ends[product].last)
}
