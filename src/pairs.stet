// Compares every pair of months directly, on the varieties that both of them bought.
//
// A comparison is a Törnqvist index. It averages the changes in the logarithms of unit prices,
// weighting each variety by the mean of its shares of the two months' spending on shared varieties.
import ./baskets { Basket, Line }
import ./links { Links }

// The work runs eight later months side by side, one in each vector lane. A month buys few of all
// the varieties, so it's much less work to walk its own lines than a row of every variety. No sum
// crosses lanes either, so each is added in the same order as a plain loop would add it.
const lanes = 8

// One variety in each lane's month. Where it wasn't bought, `yen` is 0, which is the mask.
data Across { yen: [F64; lanes] = [0.0; lanes], log_price: [F64; lanes] = [0.0; lanes] }

// Returns, for each month, the sum of the changes in prices to it from each month that it's linked
// with, oldest first. A change is the logarithm of the ratio of two months' prices.
pub fn total_changes(months: [Basket], variety_count: Size, links: Links) -> List<F64> {
  var totals = List.filled(months.size, 0.0)
  var by_variety = List.filled(variety_count, Across {})
  for first in 0..months.size by lanes {
    end = min(first + lanes, months.size)
    for lane, month in months[first..end] {
      for line in month.lines {
        by_variety[line.variety].yen[lane] = line.yen
        by_variety[line.variety].log_price[lane] = line.log_price
      }
    }

    for earlier in 0..end - 1 {
      changes = compare_lanes(months[earlier].lines, by_variety)
      for later in max(first, earlier + 1)..end {
        if not links.has(earlier, later) { continue }
        totals[later] += changes[later - first]
        totals[earlier] -= changes[later - first]
      }
    }

    for month in months[first..end] {
      for line in month.lines { by_variety[line.variety] = Across {} }
    }
  }

  totals
}

// Compares one month's lines with the month in each lane. A lane that shares nothing gets NaN.
simd fn compare_lanes(lines: [Line], by_variety: [Across]) -> [F64; lanes] {
  var earlier_yen = [0.0; lanes], later_yen = [0.0; lanes]
  var by_earlier = [0.0; lanes], by_later = [0.0; lanes]
  for before in lines {
    after = by_variety[before.variety]
    for k in 0..lanes {
      is_shared = after.yen[k] > 0.0
      change = if is_shared { after.log_price[k] - before.log_price } else { 0.0 }
      earlier_yen[k] = if is_shared { earlier_yen[k] + before.yen } else { earlier_yen[k] }
      later_yen[k] += after.yen[k]
      by_earlier[k] += before.yen * change
      by_later[k] += after.yen[k] * change
    }
  }

  var changes = [0.0; lanes]
  for k in 0..lanes {
    changes[k] = (by_earlier[k] / earlier_yen[k] + by_later[k] / later_yen[k]) / 2.0
  }

  changes
}
