// Compares every pair of months directly, on the varieties that both of them bought.
//
// A comparison is a Törnqvist index. It averages the changes in the logarithms of unit prices,
// weighting each variety by the mean of its shares of the two months' spending on shared varieties.
import parallel
import ./baskets { Basket }
import ./links { Links }

// The work runs eight later months side by side, one in each vector lane. A month buys few of all
// the varieties, so it's much less work to walk its own lines than a row of every variety. No sum
// crosses lanes either, so each is added in the same order as a plain loop would add it.
const lanes = 8

// One variety in each lane's month. Where it wasn't bought, `yen` is 0, which is the mask.
data Across { yen: [F64; lanes] = [0.0; lanes], log_price: [F64; lanes] = [0.0; lanes] }

// One core's job is to compare the months in the lanes, from `first_later` on, with a range of
// earlier months. The range is kept short, so that the cores finish together.
data Tile { first_later: Size, first_earlier: Size, earlier_end: Size }

const tile_months = 256

// Returns, for each month, the sum of the changes in prices to it from each month that it's linked
// with, oldest first. A change is the logarithm of the ratio of two months' prices.
pub fn total_changes(months: [Basket], variety_count: Size, links: Links) -> List<F64> {
  var tiles = List<Tile>()
  for first_later in 0..months.size by lanes {
    end = min(first_later + lanes, months.size) - 1
    for first_earlier in 0..end by tile_months {
      tiles.push(Tile {
        first_later,
        first_earlier,
        earlier_end: min(first_earlier + tile_months, end),
      })
    }
  }

  finished = parallel.work_through(
    Tally { totals: List.filled(months.size, 0.0), waiting: List.filled(tiles.size, []) },
    at_once: if tiles.size < few_tiles { 1 } else { tiles.size },
    next: tally => tally.start_tile(),
    run: number => (number, compare_tile(tiles[number], months, variety_count)),
    finish: (tally, done) => {
      (number, changes) = take done
      tally.waiting[number] = changes
      tally.add_waiting(tiles, links)
    },
  )
  finished.totals
}

// Fewer than this take less time than starting the threads does.
const few_tiles = 12

// Tiles finish in any order, but floats have to be added in one. So each tile's changes wait until
// all the tiles before it have been added, and are then dropped.
type Tally {
  totals: List<F64>,
  waiting: List<List<[F64; lanes]>>,
  started: Size = 0,
  added: Size = 0,
}

fn Tally.start_tile(edit self) -> Size? {
  if @started == @waiting.size { return none }
  @started += 1
  @started - 1
}

fn Tally.add_waiting(edit self, tiles: [Tile], links: Links) {
  while @added < tiles.size and not @waiting[@added].is_empty() {
    add_tile(edit @totals, tiles[@added], @waiting[@added].take(), links)
    @added += 1
  }
}

fn add_tile(edit totals: [F64], tile: Tile, changes: [[F64; lanes]], links: Links) {
  end = min(tile.first_later + lanes, totals.size)
  for at, by_lane in changes {
    earlier = tile.first_earlier + at
    var total = totals[earlier]
    for later in max(tile.first_later, earlier + 1)..end {
      if not links.has(earlier, later) { continue }
      totals[later] += by_lane[later - tile.first_later]
      total -= by_lane[later - tile.first_later]
    }

    totals[earlier] = total
  }
}

// Returns the changes from each of the tile's earlier months.
simd fn compare_tile(tile: Tile, months: [Basket], variety_count: Size) -> List<[F64; lanes]> {
  // Only the varieties that some lane bought get a row. All the others share row 0.
  later_months = months[tile.first_later..].first_items(lanes)
  var row_of = List<u32>.filled(variety_count, 0), last_row: u32 = 0
  for month in later_months {
    for variety in month.varieties { row_of[variety] = 1 }
  }

  for edit row in row_of {
    last_row += row
    row *= last_row
  }

  var rows = List.filled(Int(last_row) + 1, Across {})
  for lane, month in later_months {
    for line, variety in month.varieties {
      edit row = rows[row_of[variety]]
      (row.yen[lane], row.log_price[lane]) = (month.yen[line], month.log_prices[line])
    }
  }

  months[tile.first_earlier..tile.earlier_end].map(month => compare_lanes(month, row_of, rows))
}

// Compares one month's lines with the month in each lane. A lane that shares nothing gets NaN.
inline fn compare_lanes(earlier: Basket, row_of: [u32], rows: [Across]) -> [F64; lanes] {
  var earlier_yen = [0.0; lanes], later_yen = [0.0; lanes]
  var by_earlier = [0.0; lanes], by_later = [0.0; lanes]
  for line, variety in earlier.varieties {
    (yen, log_price) = (earlier.yen[line], earlier.log_prices[line])
    after = rows[row_of[variety]]
    for k in 0..lanes {
      is_shared = after.yen[k] > 0.0
      change = if is_shared { after.log_price[k] - log_price } else { 0.0 }
      earlier_yen[k] = if is_shared { earlier_yen[k] + yen } else { earlier_yen[k] }
      later_yen[k] += after.yen[k]
      by_earlier[k] += yen * change
      by_later[k] += after.yen[k] * change
    }
  }

  var changes = [0.0; lanes]
  for k in 0..lanes {
    changes[k] = (by_earlier[k] / earlier_yen[k] + by_later[k] / later_yen[k]) / 2.0
  }

  changes
}
