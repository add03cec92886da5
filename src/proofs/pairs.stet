// Shows that a lane's comparison is 0 if its shared varieties kept their unit prices.
part of pairs

spec fn have_own_rows(months: [Basket], row_of: [u32]) -> Bool {
  every month in months {
    every variety in month.varieties {
      variety < row_of.size
        and every other, row in row_of { other == variety or row != row_of[variety] }
    }
  }
}

spec fn row_for(variety: Int, row_of: [u32], rows: [Across]) -> Across {
  row = row_of.get(variety) else return Across {}
  rows.get(row) else Across {}
}

// The lane has the month's first few lines, and zeros for every other variety.
spec fn is_filled(
  rows: [Across],
  row_of: [u32],
  lane: Int,
  month: Basket,
  line_count: Int,
) -> Bool {
  0 <= lane < lanes
    and 0 <= line_count <= month.varieties.size
    and every variety in 0..row_of.size {
      row = row_for(variety, row_of, rows)
      if any line in 0..line_count { month.varieties[line] == variety } {
        any line in 0..line_count {
          month.varieties[line] == variety
            and identical(row.yen[lane], huge * month.lines[line].yen)
            and identical(row.log_price[lane], month.lines[line].log_price)
        }
      } else {
        row.yen[lane] == 0.0 and row.log_price[lane] == 0.0
      }
    }
}

// A lane either didn't buy the line's variety, or paid the same for it.
spec fn is_unchanged(line: Line, yen: F64, log_price: F64) -> Bool {
  line.is_ordinary()
    and ((yen == 0.0 and log_price == 0.0) or (1.0 <= yen <= 1e59 and log_price == line.log_price))
}

spec fn is_steady(earlier: Basket, row_of: [u32], rows: [Across], lane: Int) -> Bool {
  0 <= lane < lanes and every line, variety in earlier.varieties {
    row = row_for(variety, row_of, rows)
    is_unchanged(earlier.lines[line], row.yen[lane], row.log_price[lane])
  }
}

// The lane bought the variety of one of the first few lines.
spec fn shares(earlier: Basket, line_count: Int, row_of: [u32], rows: [Across], lane: Int) -> Bool {
  0 <= lane < lanes and any line in 0..min(line_count, earlier.varieties.size) {
    row_for(earlier.varieties[line], row_of, rows).yen[lane] > 0.0
  }
}

proof fn lane_is_steady(
  months: [Basket],
  earlier: Int,
  later: Int,
  row_of: [u32],
  rows: [Across],
  lane: Int,
) {
  require baskets.are_steady(months), linking.have_one_in_common(months, earlier, later)
  require is_filled(rows, row_of, lane, months[later], months[later].varieties.size)
  require every variety in months[later].varieties { variety < row_of.size }

  spec month = months[earlier]
  claim is_steady(month, row_of, rows, lane)
    and shares(month, month.varieties.size, row_of, rows, lane)
}

spec fn are_flat(
  earlier_yen: F64,
  later_yen: F64,
  by_earlier: F64,
  by_later: F64,
  is_shared: Bool,
) -> Bool {
  by_earlier == 0.0
    and by_later == 0.0
    and earlier_yen >= 0.0
    and later_yen >= 0.0
    and (not is_shared or (earlier_yen > 0.0 and later_yen > 0.0))
}

spec fn step_is_flat(
  earlier_yen: F64,
  later_yen: F64,
  by_earlier: F64,
  by_later: F64,
  is_shared: Bool,
  line: Line,
  yen: F64,
  log_price: F64,
) -> Bool {
  masked_yen = if yen < line.yen { yen } else { line.yen }
  change = log_price - line.log_price
  not (is_unchanged(line, yen, log_price)
      and are_flat(earlier_yen, later_yen, by_earlier, by_later, is_shared))
    or are_flat(
      earlier_yen + masked_yen,
      later_yen + yen,
      by_earlier + masked_yen * change,
      by_later + yen * change,
      is_shared or yen > 0.0,
    )
}

proof fn flat_sums_stay_flat(
  earlier_yen: F64,
  later_yen: F64,
  by_earlier: F64,
  by_later: F64,
  is_shared: Bool,
  line: Line,
  yen: F64,
  log_price: F64,
) {
  claim step_is_flat(earlier_yen, later_yen, by_earlier, by_later, is_shared, line, yen, log_price)
}
