// Finds which months share enough products to be compared.
//
// Two months share a product if both bought some variety of it, and it counts once however many.
part proofs/links

import parallel
import ./baskets { Basket }

// The fewest products that two months have to share for their comparison to count.
pub type MinShared = Int where it >= 1

// A band is this many months in a row, which have a bit each in a u64.
const band_size = 64

// `bands[b][month]` has the months in band b that `month` is linked with.
pub type Links { pub readonly month_count: Size, bands: List<List<u64>> }
  where bands.size == (month_count + band_size - 1) / band_size
    and every band in bands { band.size == month_count }

pub fn Links.has(self, a: Size, b: Size) -> Bool {
  require a < @month_count, b < @month_count

  a != b and (@bits_from(max(a, b), min(a, b)) & 1) == 1
}

// Says in bit k whether `month` is linked with `first + k`, up to the end of that one's band.
pub fn Links.bits_from(self, first: Size, month: Size) -> u64 {
  require first < @month_count, month < @month_count

  @bands[first / band_size][month] >> (first % band_size)
}

// Returns how many months this one is linked with.
pub fn Links.count(self, month: Size) -> Size { @bands.sum(band => band[month].count_ones()) }

// Two months share a product if both bought some one variety of it.
pub spec fn shared_count(a: Basket, b: Basket, product_of: [u32]) -> Int {
  baskets.count_products(a.varieties.filter(variety => b.varieties.has(variety)), product_of)
}

pub spec fn Links.are_of(self, months: [Basket], product_of: [u32], min_shared: Int) -> Bool {
  @month_count == months.size and every a in 0..months.size {
    every b in 0..months.size {
      @has(a, b) == (a != b and shared_count(months[a], months[b], product_of) >= min_shared)
    }
  }
}

// Each bit is for two months that have some variety in common.
pub spec fn Links.overlap(self, months: [Basket]) -> Bool {
  @month_count == months.size and every band in 0..@bands.size {
    every month in 0..months.size {
      every k in 0..band_size {
        not has_bit(@bands[band][month], k)
          or have_one_in_common(months, month, band * band_size + k)
      }
    }
  }
}

pub spec fn have_one_in_common(months: [Basket], a: Int, b: Int) -> Bool {
  0 <= a < months.size
    and 0 <= b < months.size
    and months[a].varieties.any(variety => months[b].varieties.has(variety))
}

// `product_of` has each variety's product.
pub fn of(months: [Basket], product_of: [u32], min_shared: MinShared) -> Links {
  proved require baskets.are_counted(months, product_of)
  claim result.are_of(months, product_of, min_shared)
  claim result.overlap(months)

  bands = parallel.filled_by(
    months.size.ceil_div(band_size),
    band => links_with_band(months, band * band_size, product_of, min_shared),
  )
  prove every a in 0..months.size {
    every b in 0..months.size {
      shared_count(months[a], months[b], product_of)
        == shared_count(months[b], months[a], product_of)
    }
  } by {
    sharing_is_mutual(months[a], months[b], product_of)
  }

  prove every a in 0..months.size {
    every b in 0..months.size {
      not is_linked(months, a, b, product_of, min_shared) or have_one_in_common(months, a, b)
    }
  }

  Links { month_count: months.size, bands }
}

fn links_with_band(
  months: [Basket],
  first: Size,
  product_of: [u32],
  min_shared: MinShared,
) -> List<u64> {
  proved require baskets.are_counted(months, product_of)
  claim result.size == months.size
  claim every month in 0..months.size {
    every k in 0..band_size {
      has_bit(result[month], k) == is_linked(months, month, first + k, product_of, min_shared)
    }
  }

  // A month with too few products has no links, and is left out so that no count waits for it.
  var buyers = List<u64>.filled(product_of.size, 0), candidates: u64 = 0
  for at, month in months[first..].first_items(band_size) {
    invariant buyers.size == product_of.size
    invariant every k in 0..band_size {
      has_bit(candidates, k) == (k < at and months[first + k].product_count >= min_shared)
    }

    invariant every variety in 0..buyers.size {
      every k in 0..band_size {
        has_bit(buyers[variety], k)
          == (has_bit(candidates, k) and months[first + k].varieties.has(variety))
      }
    }

    if month.product_count < min_shared { continue }
    candidates |= u64(1) << at
    mark_buyer(edit buyers, month.varieties, at)
  }

  List.filled_by(months.size, at => {
    itself = if first <= at < first + band_size { u64(1) << (at - first) } else { 0 }
    linked =
      sharing_enough(months[at].varieties, product_of, buyers, candidates & ~itself, min_shared)
    prove every k in 0..band_size {
      has_bit(candidates & ~itself, k) == (has_bit(candidates, k) and first + k != at)
    }

    prove every k in 0..band_size {
      has_bit(linked, k) == is_linked(months, at, first + k, product_of, min_shared)
    } by {
      if first + k < months.size {
        shared_is_at_most_bought(months[at], months[first + k], product_of)
        if has_bit(candidates, k) {
          lane_has_shared(months[at], months[first + k], product_of, buyers, k)
        }
      }
    }

    linked
  })
}

inline fn mark_buyer(edit buyers: [u64], varieties: [u32], lane: Size) {
  claim every variety in 0..buyers.size {
    every k in 0..band_size {
      has_bit(buyers[variety], k)
        == (has_bit((old buyers)[variety], k) or k == lane and varieties.has(variety))
    }
  }

  for variety in varieties { buyers[variety] |= u64(1) << lane }
}

// Returns those of the candidates that share enough of a month's products. `buyers` has the months
// that bought each variety.
//
// All the candidates count down from `min_shared - 1` together, in binary: `digits[d]` has digit d
// of every count. One that goes below zero has enough. Months usually share far more than that, so
// this seldom reads more than the first few varieties.
fn sharing_enough(
  varieties: [u32],
  product_of: [u32],
  buyers: [u64],
  candidates: u64,
  min_shared: MinShared,
) -> u64 {
  proved require baskets.is_by_product(varieties, product_of)
  claim every k in 0..band_size {
    has_bit(result, k)
      == (has_bit(candidates, k) and lane_count(varieties, product_of, buyers, k) >= min_shared)
  }

  digit_count = (min_shared - 1).bit_width()
  var digits = [u64(0); 64]
  for d in 0..digit_count {
    if (((min_shared - 1) >> d) & 1) == 1 { digits[d] = u64.max_value() }
  }

  prove every k in 0..band_size { count_in(digits, digit_count, k) == min_shared - 1 } by {
    digits_spell(digits, digit_count, k, min_shared - 1)
  }

  // A product's varieties are next to each other, and `counted` has the months that share it
  // already.
  var lacking = candidates, product = -1, counted: u64 = 0
  for at, variety in varieties {
    spec done = varieties[..at]

    invariant product == if at == 0 { -1 } else { Int(product_of[varieties[at - 1]]) }
    invariant every k in 0..band_size {
      has_bit(counted, k) == baskets.has_product(bought_by(done, buyers, k), product_of, product)
    }

    invariant every k in 0..band_size {
      if has_bit(lacking, k) {
        has_bit(candidates, k)
          and count_in(digits, digit_count, k) + lane_count(done, product_of, buyers, k)
            == min_shared - 1
      } else {
        not has_bit(candidates, k) or lane_count(varieties, product_of, buyers, k) >= min_shared
      }
    }

    if lacking == 0 { break }
    if product_of[variety] != product { (product, counted) = (product_of[variety], 0) }
    sharers = buyers[variety] & ~counted
    prove every k in 0..band_size {
      lane_step(varieties, at, product_of, buyers, k, has_bit(counted, k))
    } by {
      lane_takes_variety(varieties, at, product_of, buyers, k, has_bit(counted, k))
    }

    prove every k in 0..band_size {
      has_bit(sharers, k) == (has_bit(buyers[variety], k) and not has_bit(counted, k))
    }

    counted |= sharers
    lacking &= ~count_down(edit digits, digit_count, sharers)
  }

  candidates & ~lacking
}

// Takes 1 from the count of each of these months. Returns those that went below zero.
inline fn count_down(edit digits: [u64; 64], digit_count: Size, months: u64) -> u64 {
  claim every k in 0..band_size {
    spec left = count_in(old digits, digit_count, k) - Int(has_bit(months, k))
    has_bit(result, k) == (left < 0) and (left < 0 or count_in(digits, digit_count, k) == left)
  }

  var borrow = months
  for d in 0..digit_count {
    invariant every k in 0..band_size {
      count_in(digits, d, k)
        == count_in(old digits, d, k)
          - Int(has_bit(months, k))
          + if has_bit(borrow, k) { 1 << d } else { 0 }
    }

    digits[d] ^= borrow
    borrow &= digits[d]
  }

  borrow
}
