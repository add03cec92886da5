// Finds which months share enough products to be compared.
//
// Two months share a product if both bought some variety of it, and it counts once however many.
import parallel
import ./baskets { Basket }

// The fewest products that two months have to share for their comparison to count.
pub type MinShared = Int where it >= 1

// A band is this many months in a row, which have a bit each in a u64.
const band_size = 64

// `bands[b][month]` has the months in band b that `month` is linked with.
pub type Links { pub readonly month_count: Size, bands: List<List<u64>> }
  where bands.size == (month_count + band_size - 1) / band_size
    and every band in bands { band.size == month_count }

pub fn Links.has(self, a: Size, b: Size) -> Bool {
  require a < @month_count, b < @month_count

  a != b and (@bits_from(max(a, b), min(a, b)) & 1) == 1
}

// Says in bit k whether `month` is linked with `first + k`, up to the end of that one's band.
pub fn Links.bits_from(self, first: Size, month: Size) -> u64 {
  require first < @month_count, month < @month_count

  @bands[first / band_size][month] >> (first % band_size)
}

// Returns how many months this one is linked with.
pub fn Links.count(self, month: Size) -> Size { @bands.sum(band => band[month].count_ones()) }

// `product_of` has each variety's product.
pub fn of(months: [Basket], product_of: [u32], min_shared: MinShared) -> Links {
  bands = parallel.filled_by(
    months.size.ceil_div(band_size),
    band => links_with_band(months, band * band_size, product_of, min_shared),
  )
  Links { month_count: months.size, bands }
}

fn links_with_band(
  months: [Basket],
  first: Size,
  product_of: [u32],
  min_shared: MinShared,
) -> List<u64> {
  // A month with too few products has no links, and is left out so that no count waits for it.
  var buyers = List<u64>.filled(product_of.size, 0), candidates: u64 = 0
  for at, month in months[first..].first_items(band_size) {
    if month.product_count < min_shared { continue }
    candidates |= u64(1) << at
    for variety in month.varieties { buyers[variety] |= u64(1) << at }
  }

  List.filled_by(months.size, at => {
    itself = if first <= at < first + band_size { u64(1) << (at - first) } else { 0 }
    sharing_enough(months[at].varieties, product_of, buyers, candidates & ~itself, min_shared)
  })
}

// Returns those of the candidates that share enough of a month's products. `buyers` has the months
// that bought each variety.
//
// All the candidates count down from `min_shared - 1` together, in binary: `digits[d]` has digit d
// of every count. One that goes below zero has enough. Months usually share far more than that, so
// this seldom reads more than the first few varieties.
fn sharing_enough(
  varieties: [u32],
  product_of: [u32],
  buyers: [u64],
  candidates: u64,
  min_shared: MinShared,
) -> u64 {
  digit_count = (min_shared - 1).bit_width()
  var digits = [u64(0); 64]
  for d in 0..digit_count {
    if (((min_shared - 1) >> d) & 1) == 1 { digits[d] = u64.max_value() }
  }

  // A product's varieties are next to each other, and `counted` has the months that share it
  // already.
  var lacking = candidates, product = -1, counted: u64 = 0
  for variety in varieties {
    if lacking == 0 { break }
    if product_of[variety] != product { (product, counted) = (product_of[variety], 0) }
    var borrow = buyers[variety] & ~counted
    counted |= borrow
    for d in 0..digit_count {
      digits[d] ^= borrow
      borrow &= digits[d]
    }

    lacking &= ~borrow
  }

  candidates & ~lacking
}
