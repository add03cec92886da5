// Splits a change in spending into what prices did and what buying more or less did.
import ./spending { Yen }

// `priced` is the part of `total` that went on purchases with a unit price, and `recurring` is the
// part of that for products that two rated months bought.
pub data Spent { total: Yen, priced: Yen, recurring: F64 }

// - `prices` is how much more the month's recurring products cost than at the base's prices.
// - `quantity` is the rest of the change in spending that has a unit price.
// - `other` is the change in spending that has no unit price, and so can't be split.
pub data Causes { prices: Yen, quantity: Yen, other: Yen }

// No household comes near these limits: a trillion yen in a month, and prices that fall to a
// hundredth or rise ten millionfold.
pub spec fn is_ordinary(month: Spent, index: F64) -> Bool {
  0.0 <= month.recurring <= 1e12 and 1.0 <= index <= 1e9
}

// The causes add up to the change in spending. Spending with no unit price is never put down to
// prices or to buying more.
pub spec fn Causes.explain(self, base: Spent, month: Spent, index: F64) -> Bool {
  @prices + @quantity + @other == month.total - base.total
    and @prices + @quantity == month.priced - base.priced
    and (not is_ordinary(month, index) or is_due_to_prices(@prices, month.recurring, index))
}

// Without `prices`, what was spent is what it would have been at the base's prices, to the yen.
// Nothing is put down to prices unless they moved, or with the wrong sign.
spec fn is_due_to_prices(prices: Yen, spent: F64, index: F64) -> Bool {
  (F64(prices) - (spent - spent * 100.0 / index)).abs() <= 0.6
    and (index < 100.0 or prices >= 0)
    and (index > 100.0 or prices <= 0)
}

// `index` is the month's, where the base's is 100. Returns none if the result is too large.
pub fn of(base: Spent, month: Spent, index: F64) -> Causes? {
  claim if result is some(causes) { causes.explain(base, month, index) }
  claim if is_ordinary(month, index) { result is not none }

  prices = try (month.recurring * (1.0 - 100.0 / index)).round().to_int()
  spec (spent, share) = (month.recurring, 1.0 - 100.0 / index)
  proof if is_ordinary(month, index) {
    prove (F64(prices) - (spent - spent * 100.0 / index)).abs() <= 0.6
    prove F64(Yen(prices)) == F64(prices)
    prove if index >= 100.0 { share >= 0.0 }
    prove if index <= 100.0 { share <= 0.0 }
    prove if index >= 100.0 { spent * share >= 0.0 }
    prove if index <= 100.0 { spent * share <= 0.0 }
    prove if index >= 100.0 { prices >= 0 }
    prove if index <= 100.0 { prices <= 0 }
  }

  Causes {
    prices,
    quantity: month.priced - base.priced - prices,
    other: (month.total - month.priced) - (base.total - base.priced),
  }
}
