// Compares every pair of months directly, on the varieties that both of them bought.
//
// A comparison is a Törnqvist index. It averages the changes in the logarithms of unit prices,
// weighting each variety by the mean of its shares of the two months' spending on shared varieties.
import ./baskets { Basket, Line }

// `shared` counts products, each once however many of its varieties both months bought.
// `log_change` is the logarithm of the ratio of two months' prices, or 0 if nothing is shared.
pub data Comparison { shared: Size, log_change: F64 }

// Each month has a row, which compares it with each earlier month.
pub type Pairs { rows: List<List<Comparison>> } where every later, row in rows { row.size == later }

pub fn Pairs.month_count(self) -> Size { @rows.size }

// Returns the change in prices from one month to another, in either direction.
pub fn Pairs.between(self, from: Size, to: Size) -> Comparison {
  require from < @rows.size, to < @rows.size, from != to

  if from < to { return @rows[to][from] }
  forward = @rows[from][to]
  Comparison { ..forward, log_change: -forward.log_change }
}

// The work runs eight later months side by side, one in each vector lane. A month buys few of all
// the varieties, so it's much less work to walk its own lines than a row of every variety. No sum
// crosses lanes either, so each is added in the same order as a plain loop would add it.
const lanes = 8

// One variety in each lane's month. Where it wasn't bought, `yen` is 0, which is the mask.
data Across { yen: [F64; lanes] = [0.0; lanes], log_price: [F64; lanes] = [0.0; lanes] }

pub fn compare(months: [Basket], variety_count: Size) -> Pairs {
  var rows = List.filled(months.size, List<Comparison>())
  var by_variety = List.filled(variety_count, Across {})
  for first in 0..months.size by lanes {
    end = min(first + lanes, months.size)
    for lane, month in months[first..end] {
      for line in month.lines {
        by_variety[line.variety].yen[lane] = line.yen
        by_variety[line.variety].log_price[lane] = line.log_price
      }
    }

    for earlier in 0..end - 1 {
      comparisons = compare_lanes(months[earlier].lines, by_variety)
      for later in max(first, earlier + 1)..end { rows[later].push(comparisons[later - first]) }
    }

    for month in months[first..end] {
      for line in month.lines { by_variety[line.variety] = Across {} }
    }
  }

  Pairs { rows }  // allow(slow-guard): this looks at one size for each month, once.
}

// Compares one month's lines with the month in each lane.
simd fn compare_lanes(lines: [Line], by_variety: [Across]) -> [Comparison; lanes] {
  // A product's lines are next to each other, so a lane only needs the last one that it counted.
  var shared = [0.0; lanes], last_counted = [-1.0; lanes]
  var earlier_yen = [0.0; lanes], later_yen = [0.0; lanes]
  var by_earlier = [0.0; lanes], by_later = [0.0; lanes]
  for before in lines {
    after = by_variety[before.variety]
    product = F64(before.product)
    for k in 0..lanes {
      is_shared = after.yen[k] > 0.0
      before_yen = if is_shared { before.yen } else { 0.0 }
      change = after.log_price[k] - before.log_price
      counted = if is_shared { product } else { last_counted[k] }
      shared[k] += if counted != last_counted[k] { 1.0 } else { 0.0 }
      last_counted[k] = counted
      earlier_yen[k] += before_yen
      later_yen[k] += after.yen[k]
      by_earlier[k] += before_yen * change
      by_later[k] += after.yen[k] * change
    }
  }

  var comparisons = [Comparison { shared: 0, log_change: 0.0 }; lanes]
  for k in 0..lanes {
    if shared[k] == 0.0 { continue }
    comparisons[k] = Comparison {
      shared: shared[k].to_int(0, lines.size) else panic("each line adds at most 1"),
      log_change: (by_earlier[k] / earlier_yen[k] + by_later[k] / later_yen[k]) / 2.0,
    }
  }

  comparisons
}
