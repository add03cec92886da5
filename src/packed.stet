// A usual purchase, in eight bytes. Any other is kept whole, so these ranges limit nothing.
import time
import ./products { Purchase }
import ./typed { Number, Positive }

// Whole numbers of units, packages and yen.
pub type UsualSize = Int where 1 <= it < 1 << 16
pub type UsualCount = Int where 1 <= it < 1 << 5
pub type UsualYen = Int where 1 <= it < 1 << 21

// The top bits hold a tag, whose meaning is up to whoever keeps the purchase.
pub type Tag = Int where 0 <= it < 1 << 22

// Packed purchases sort by tag, then size, then count, then yen.
pub type Packed = u64

pub fn of(tag: Tag, size: UsualSize, count: UsualCount, yen: UsualYen) -> Packed {
  (u64(tag) << 42) | (u64(size) << 26) | (u64(count) << 21) | u64(yen)
}

// The same for any numbers, with no branch. Returns 0 unless the purchase is usual.
pub inline fn of_any(tag: u64, size: u64, count: u64, yen: u64) -> Packed {
  claim result == 0
    or (result & 0x1f_ffff == yen and yen > 0 and (tag >= 32 or result >> 42 == tag))

  is_usual = (size -% 1 < (1 << 16) - 1) & (count -% 1 < (1 << 5) - 1) & (yen -% 1 < (1 << 21) - 1)
  if is_usual { (tag <<% 42) | (size <<% 26) | (count <<% 21) | yen } else { 0 }
}

pub fn with_size(packed: Packed, new_size: UsualSize) -> Packed {
  (u64(new_size) << 26) | (packed & ~(0xffff << 26))
}

pub fn tag(packed: Packed) -> Tag { Int(packed >> 42) }

pub fn with_tag(packed: Packed, new_tag: Tag) -> Packed {
  (u64(new_tag) << 42) | (packed & ((1 << 42) - 1))
}

pub fn size(packed: Packed) -> u16 { u16((packed >> 26) & 0xffff) }

pub fn count(packed: Packed) -> Int { Int((packed >> 21) & 0x1f) }

pub fn yen(packed: Packed) -> Int { Int(packed & 0x1f_ffff) }

// What `purchase` returns. It has a value even for bits that were never a purchase.
pub spec fn unpacked(packed: Packed, day: Int) -> Purchase {
  opaque
  Purchase {
    day: time.DayNumber.of(day) else 0,
    yen: max(yen(packed), 1),
    size: Number.units(max(Int(size(packed)), 1) * 1000),
    count: Number.units(max(count(packed), 1) * 1000),
  }
}

pub fn purchase(packed: Packed, day: time.DayNumber) -> Purchase {
  claim result == unpacked(packed, day)

  Purchase {
    day,
    yen: yen(packed),
    size: Number.units(Int(size(packed)) * 1000),
    count: Number.units(count(packed) * 1000),
  }
}

// Returns none if the number has a fraction.
pub fn whole(number: Positive) -> Int? {
  if number.units % 1000 == 0 { number.units / 1000 } else { none }
}
