// Keeps one month's purchases compactly, with nearly all of them packed.
part proofs/pages

import time { YearMonth }
import ./packed { Packed, UsualCount, UsualSize, UsualYen }
import ./products { Bought, Name, Paid, Purchase }
import ./spending { Yen }
import ./typed { Positive }

// The purchases that one part has for one month. A part numbers its products in its own way, and a
// packed purchase's tag is that number times 32, plus the days since the first of the month.
pub data Page { part: Size = 0, usual: List<Packed> = [], unusual: List<(Size, Purchase)> = [] }

pub simd fn Page.usual_yen(self) -> Yen { @usual.sum(usual => packed.yen(usual)) }

pub inline fn Page.extend(edit self, other: Page) {
  claim @usual == old @usual + other.usual and @unusual == old @unusual + other.unusual

  @usual.extend(other.usual)
  @unusual.extend(other.unusual)
}

pub fn product_of(usual: Packed) -> Size { packed.tag(usual) / 32 }
pub fn days_into_month(usual: Packed) -> Size { packed.tag(usual) % 32 }

pub type UsualProduct = Int where 0 <= it < 1 << 17

// Completes a purchase whose tag has only its days into the month.
pub fn with_product(usual: Packed, product: UsualProduct) -> Packed {
  usual | packed.with_tag(0, product * 32)
}

// Returns none if the purchase isn't a usual one.
pub inline fn pack(
  product: Size,
  date: time.Date,
  size: Positive,
  count: Positive,
  yen: Paid,
) -> Packed? {
  spec purchase = Purchase { day: date.day_number(), yen, size, count }
  claim if result is some(usual) {
    product_of(usual) == product
      and packed.yen(usual) == yen
      and unpacked(usual, date.year_month()) == purchase
  }

  usual_product = try UsualProduct.of(product)
  usual_size = try UsualSize.of(try packed.whole(size))
  usual_count = try UsualCount.of(try packed.whole(count))
  usual = with_product(
    packed.of(date.day - 1, usual_size, usual_count, try UsualYen.of(yen)),
    usual_product,
  )
  prove days_into_month(usual) == date.day - 1
  prove packed.size(usual) == usual_size and packed.count(usual) == usual_count
  usual
}

// The rest of this file defines terms for claims.

pub spec fn unpacked(usual: Packed, when: YearMonth) -> Purchase {
  packed.unpacked(usual, time.epoch_day(when.first_day()) + days_into_month(usual))
}

// The page's purchases, each with its part's number for the product.
pub spec fn Page.purchases(self, when: YearMonth) -> [(Int, Purchase)] {
  @usual.map(usual => (Int(product_of(usual)), unpacked(usual, when)))
    + @unusual.map(each => (Int(each.0), each.1))
}

// The same, each with its product's position in the journal. `numbers` is the journal's.
pub spec fn Page.placed(self, when: YearMonth, numbers: [List<u32>]) -> [(Int, Purchase)] {
  @purchases(when).map(each => (position_of(numbers, @part, each.0), each.1))
}

pub spec fn position_of(numbers: [List<u32>], part: Int, number: Int) -> Int {
  if 0 <= part < numbers.size and 0 <= number < numbers[part].size {
    numbers[part][number]
  } else {
    -1
  }
}
