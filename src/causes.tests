const base_month = Spent { total: 15_000, priced: 10_000, recurring: 10_000.0 }

fn split(total: Yen, priced: Yen, index: F64) -> Causes? {
  of(base_month, Spent { total, priced, recurring: F64(priced) }, index)
}

test split {
  16_000, 11_000, 110.0 => Causes { prices: 1000, quantity: 0, other: 0 }
  25_000, 20_000, 100.0 => Causes { prices: 0, quantity: 10_000, other: 0 }
  12_000, 10_000, 100.0 => Causes { prices: 0, quantity: 0, other: -3000 }
  27_000, 22_000, 110.0 => Causes { prices: 2000, quantity: 10_000, other: 0 }
  15_000, 10_000, 80.0  => Causes { prices: -2500, quantity: 2500, other: 0 }
  15_000, 10_000, 103.0 => Causes { prices: 291, quantity: -291, other: 0 }
  15_000, 10_000, 0.0   => none
}

expect of(base_month, Spent { total: 166_000, priced: 161_000, recurring: 11_000.0 }, 110.0)
  == Causes { prices: 1000, quantity: 150_000, other: 0 }
