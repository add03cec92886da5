// Compares every pair of months directly, on the varieties that both of them bought.
//
// A comparison is a Törnqvist index. It averages the changes in the logarithms of unit prices,
// weighting each variety by the mean of its shares of the two months' spending on shared varieties.
part proofs/pairs

import parallel
import ./baskets { Basket, Line }
import ./links as linking { Links }

// The work runs eight later months side by side, one in each vector lane. A month buys few of all
// the varieties, so it's much less work to walk its own lines than a row of every variety. No sum
// crosses lanes either, so each is added in the same order as a plain loop would add it.
const lanes = 8

// One variety in each lane's month. Where it wasn't bought, `yen` is 0, which is the mask.
// Elsewhere it's multiplied by `huge`, so that the smaller of it and another month's yen is that
// yen, masked.
data Across { yen: [F64; lanes] = [0.0; lanes], log_price: [F64; lanes] = [0.0; lanes] }

// No month could spend this much. It's 2^128, so it changes no digit of a sum, and cancels exactly.
const huge = 340_282_366_920_938_463_463_374_607_431_768_211_456.0

// One core's job is to compare the months in the lanes, from `first_later` on, with a range of
// earlier months.
data Tile { first_later: Size where it % lanes == 0, first_earlier: Size, earlier_end: Size }

// The last few lanes' worth of months are cut into short tiles, so that the cores finish together.
const last_months = 4 * lanes
const short_tile = 128

// Returns, for each month, the sum of the changes in prices to it from each month that it's linked
// with, oldest first. A change is the logarithm of the ratio of two months' prices.
pub fn total_changes(months: [Basket], variety_count: Size, links: Links) -> List<F64> {
  // This follows from the claims on `compare_tile` and `Tally.finish_tile`, but a proof can't see
  // into `work_through`, which joins them.
  tested claim if baskets.are_steady(months) and links.overlap(months) { are_zero(result) }

  var tiles = List<Tile>()
  for first_later in 0..months.size by lanes {
    end = min(first_later + lanes, months.size) - 1
    tile_months = if first_later < months.size - last_months { end } else { short_tile }
    for first_earlier in 0..end by tile_months {
      tiles.push(Tile {
        first_later,
        first_earlier,
        earlier_end: min(first_earlier + tile_months, end),
      })
    }
  }

  finished = parallel.work_through(
    Tally {
      totals: List.filled(months.size.round_up(lanes), 0.0),
      waiting: List.filled(tiles.size, []),
    },
    at_once: if tiles.size < few_tiles { 1 } else { tiles.size },
    next: tally => tally.start_tile(),
    run: number => (number, compare_tile(tiles[number], months, variety_count, links)),
    finish: (tally, done) => {
      (number, changes) = take done
      tally.finish_tile(tiles, number, changes)
    },
  )
  finished.totals[..months.size]
}

// Fewer than this take less time than starting the threads does.
const few_tiles = 12

// Tiles finish in any order, but floats have to be added in one. So each tile's changes wait until
// all the tiles before it have been added, and are then dropped.
type Tally {
  totals: List<F64>,
  waiting: List<List<[F64; lanes]>>,
  started: Size = 0,
  added: Size = 0,
}

fn Tally.start_tile(edit self) -> Size? {
  if @started == @waiting.size { return none }
  @started += 1
  @started - 1
}

pub spec fn are_zero(changes: [F64]) -> Bool {
  every change in changes { change == 0.0 }
}

spec fn are_all_zero(changes: [[F64; lanes]]) -> Bool {
  every by_lane in changes { are_zero(by_lane) }
}

spec fn Tally.is_zero(self) -> Bool {
  are_zero(@totals) and every changes in @waiting { are_all_zero(changes) }
}

fn Tally.finish_tile(edit self, tiles: [Tile], number: Size, take changes: List<[F64; lanes]>) {
  spec is_flat = (old self).is_zero() and are_all_zero(old changes)
  claim if is_flat { @is_zero() }

  @waiting[number] = changes
  while @added < tiles.size and not @waiting[@added].is_empty() {
    add_tile(edit @totals, tiles[@added], @waiting[@added].take())
    @added += 1
  }
}

simd fn add_tile(edit totals: [F64], tile: Tile, changes: [[F64; lanes]]) {
  spec is_flat = are_zero(old totals) and are_all_zero(changes)
  claim if is_flat { are_zero(totals) }

  for at, by_lane in changes {
    edit later = totals[tile.first_later..tile.first_later + lanes]
    for k in 0..lanes { later[k] += by_lane[k] }

    var total = totals[tile.first_earlier + at]
    for k in 0..lanes {
      invariant if is_flat { total == 0.0 }

      total -= by_lane[k]
    }

    totals[tile.first_earlier + at] = total
  }
}

// Returns the changes from each of the tile's earlier months. One is 0 unless the lane's month is
// later than that month, and linked with it.
simd fn compare_tile(
  tile: Tile,
  months: [Basket],
  variety_count: Size,
  links: Links,
) -> List<[F64; lanes]> {
  // If no unit price changes, no comparison shows a change, whatever was spent.
  spec is_flat = baskets.are_steady(months) and links.overlap(months)
  claim if is_flat { are_all_zero(result) }

  later_months = months[tile.first_later..].first_items(lanes)
  (row_of, row_count) = number_rows(later_months, variety_count)
  rows = fill_rows(later_months, row_of, row_count)
  List.filled_by(tile.earlier_end - tile.first_earlier, at => {
    earlier = tile.first_earlier + at
    linked = links.bits_from(tile.first_later, earlier)
      & (u64.max_value() <<% max(earlier + 1 - tile.first_later, 0))
    var changes = compare_lanes(months[earlier], row_of, rows)
    prove every k in 0..lanes { not is_flat or not has_bit(linked, k) or changes[k] == 0.0 } by {
      if is_flat and has_bit(linked, k) {
        prove linking.have_one_in_common(months, earlier, tile.first_later + k)
        lane_is_steady(months, earlier, tile.first_later + k, row_of, rows, k)
      }
    }

    for k in 0..lanes {
      changes[k] = if ((linked >> k) & 1) == 1 { changes[k] } else { 0.0 }
    }

    changes
  })
}

// Only the varieties that some lane bought get a row. All the others share row 0. Returns each
// variety's row, and how many rows there are.
inline fn number_rows(later_months: [Basket], variety_count: Size) -> (List<u32>, Size) {
  claim have_own_rows(later_months, result.0)

  var row_of = List<u32>.filled(variety_count, 0), last_row: u32 = 0
  for lane, month in later_months {
    invariant every done in later_months[..lane] {
      every variety in done.varieties { row_of.get(variety) == 1 }
    }

    for line, variety in month.varieties {
      invariant every done in later_months[..lane] {
        every each in done.varieties { row_of.get(each) == 1 }
      }

      invariant every each in month.varieties[..line] { row_of.get(each) == 1 }

      row_of[variety] = 1
    }
  }

  spec marks = row_of
  for at, edit row in row_of {
    invariant every done in 0..at {
      row_of[done] <= last_row and (row_of[done] == 0) == (marks[done] == 0)
    }

    invariant every done in 0..at {
      every before in 0..done { row_of[done] == 0 or row_of[before] < row_of[done] }
    }

    last_row += row
    row *= last_row
  }

  (row_of, Int(last_row) + 1)
}

inline fn fill_rows(later_months: [Basket], row_of: [u32], row_count: Size) -> List<Across> {
  proved require have_own_rows(later_months, row_of) and later_months.size <= lanes
  claim every lane, month in later_months {
    is_filled(result, row_of, lane, month, month.varieties.size)
  }

  var rows = List.filled(row_count, Across {})
  for lane, month in later_months {
    invariant every k, each in later_months {
      is_filled(rows, row_of, k, each, if k < lane { each.varieties.size } else { 0 })
    }

    for line, variety in month.varieties {
      invariant every k, each in later_months {
        is_filled(
          rows,
          row_of,
          k,
          each,
          if k < lane { each.varieties.size } else if k == lane { line } else { 0 },
        )
      }

      edit row = rows[row_of[variety]]
      (row.yen[lane], row.log_price[lane]) =
        (huge * month.lines[line].yen, month.lines[line].log_price)
    }
  }

  rows
}

// Compares one month's lines with the month in each lane. A lane that shares nothing gets NaN.
inline fn compare_lanes(earlier: Basket, row_of: [u32], rows: [Across]) -> [F64; lanes] {
  claim every k in 0..lanes {
    if is_steady(earlier, row_of, rows, k)
        and shares(earlier, earlier.varieties.size, row_of, rows, k) {
      result[k] == 0.0
    }
  }

  var earlier_yen = [0.0; lanes], later_yen = [0.0; lanes]
  var by_earlier = [0.0; lanes], by_later = [0.0; lanes]
  for line, variety in earlier.varieties {
    invariant every k in 0..lanes {
      if is_steady(earlier, row_of, rows, k) {
        are_flat(
          earlier_yen[k],
          later_yen[k],
          by_earlier[k],
          by_later[k],
          shares(earlier, line, row_of, rows, k),
        )
      }
    }

    Line { yen, log_price } = earlier.lines[line]
    after = rows[row_of[variety]]
    prove every k in 0..lanes {
      step_is_flat(
        earlier_yen[k],
        later_yen[k],
        by_earlier[k],
        by_later[k],
        shares(earlier, line, row_of, rows, k),
        earlier.lines[line],
        after.yen[k],
        after.log_price[k],
      )
    } by {
      flat_sums_stay_flat(
        earlier_yen[k],
        later_yen[k],
        by_earlier[k],
        by_later[k],
        shares(earlier, line, row_of, rows, k),
        earlier.lines[line],
        after.yen[k],
        after.log_price[k],
      )
    }

    for k in 0..lanes {
      masked_yen = if after.yen[k] < yen { after.yen[k] } else { yen }
      change = after.log_price[k] - log_price
      earlier_yen[k] += masked_yen
      later_yen[k] += after.yen[k]
      by_earlier[k] += masked_yen * change
      by_later[k] += after.yen[k] * change
    }
  }

  var changes = [0.0; lanes]
  for k in 0..lanes {
    changes[k] = (by_earlier[k] / earlier_yen[k] + by_later[k] / later_yen[k]) / 2.0
  }

  changes
}
