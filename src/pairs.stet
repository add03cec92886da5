// Compares every pair of months directly, on the products that both of them bought.
//
// A comparison is a Törnqvist index. It averages the changes in the logarithms of unit prices,
// weighting each product by the mean of its shares of the two months' spending on shared products.
import ./baskets { Basket }

// `log_change` is the logarithm of the ratio of two months' prices, or 0 if nothing is shared.
pub data Comparison { shared: Size, log_change: F64 }

// Each month has a row, which compares it with each earlier month.
pub type Pairs { rows: List<List<Comparison>> } where every later, row in rows { row.size == later }

pub fn Pairs.month_count(self) -> Size { @rows.size }

// Returns the change in prices from one month to another, in either direction.
pub fn Pairs.between(self, from: Size, to: Size) -> Comparison {
  require from < @rows.size, to < @rows.size, from != to

  if from < to { return @rows[to][from] }
  forward = @rows[from][to]
  Comparison { ..forward, log_change: -forward.log_change }
}

pub fn compare(months: [Basket]) -> Pairs {
  Pairs {
    rows: List.filled_by(
      months.size,
      later => months[..later].map(earlier => compare_two(earlier, months[later])),
    ),
  }
}

fn compare_two(earlier: Basket, later: Basket) -> Comparison {
  var shared = 0, earlier_yen = 0.0, later_yen = 0.0, by_earlier = 0.0, by_later = 0.0
  for before in earlier.lines {
    after = later.lines.first_where(line => line.product == before.product) else continue
    change = after.log_price - before.log_price
    shared += 1
    earlier_yen += before.yen
    later_yen += after.yen
    by_earlier += before.yen * change
    by_later += after.yen * change
  }

  if shared == 0 { return Comparison { shared, log_change: 0.0 } }
  Comparison { shared, log_change: (by_earlier / earlier_yen + by_later / later_yen) / 2.0 }
}
