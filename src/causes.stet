// Splits a change in spending into what prices did and what buying more or less did.
import ./spending { Yen }

// `priced` is the part of `total` that went on purchases with a unit price.
pub data Spent { total: Yen, priced: Yen }

// - `prices` is how much more the month's purchases cost than they would have at the base's prices.
// - `quantity` is how much more they'd have cost at those prices than the base's purchases did.
// - `other` is the change in spending that has no unit price, and so can't be split.
pub data Causes { prices: Yen, quantity: Yen, other: Yen }

// `index` is the month's, where the base's is 100. Returns none if the result is too large.
pub fn of(base: Spent, month: Spent, index: F64) -> Causes? {
  claim if result is some(causes) {
    causes.prices + causes.quantity + causes.other == month.total - base.total
  }

  // Spending with no unit price is never put down to prices or to buying more.
  claim if result is some(causes) {
    causes.prices + causes.quantity == month.priced - base.priced
  }

  prices = try (F64(month.priced) * (1.0 - 100.0 / index)).round().to_int()
  Causes {
    prices,
    quantity: month.priced - base.priced - prices,
    other: (month.total - month.priced) - (base.total - base.priced),
  }
}
