import ./samples { baskets_of }

test "a comparison weights the shared products by spending, and ignores the rest" {
  all = compare(baskets_of("""
    2024-01-01,rice,1kg,3,1500
    2024-01-01,milk,1L,2,500
    2024-01-01,strawberry,300g,9,5400
    2024-07-01,rice,1kg,1,1000
    2024-07-01,milk,1L,5,1000
    2024-07-01,watermelon,1個,2,4000
    """))

  // Rice doubled, with shares of 3/4 and 1/2. Milk fell by a fifth, with shares of 1/4 and 1/2.
  expected = 0.625 * F64(2).ln() + 0.375 * F64(0.8).ln()
  expect all.between(0, 1).shared == 2 and all.between(1, 0).shared == 2
  expect all.between(0, 1).log_change.is_near(expected, 1e-14)
  expect all.between(1, 0).log_change.is_near(-expected, 1e-14)
}

test "an item in two kinds of unit isn't shared" {
  all = compare(baskets_of("2024-01-01,tomato,500g,1,300\n2024-02-01,tomato,500ml,1,900"))
  expect all.between(0, 1) == Comparison { shared: 0, log_change: 0.0 }
}
