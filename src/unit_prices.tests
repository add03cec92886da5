import ./samples

// Compares the first two months with the rest.
fn changes_in(rows: Str) -> List<F64?> {
  var earlier = Pool(), later = Pool()
  for at, month in samples.baskets_of(rows) {
    if at < 2 { earlier.add(month) } else { later.add(month) }
  }

  product_of = samples.varieties_of(rows).product_of
  changes(earlier, later, product_of, Set.of(product_of).size)
}

test "a period's unit price is all its yen over all that it bought, size by size" {
  rows = """
    2023-01-01,rice,2kg,1,1000
    2023-01-02,rice,2kg,1,1000
    2023-01-03,rice,5kg,1,2000
    2023-02-01,rice,5kg,3,7200
    2023-02-02,rice,10kg,9,36000
    2024-01-01,rice,2kg,1,1500
    2024-01-02,rice,5kg,1,2760
    2024-02-01,rice,5kg,1,2760
    """
  small_share = (2000.0 / 11_200.0 + 1500.0 / 7020.0) / 2.0
  expected = small_share * F64(1.5).ln() + (1.0 - small_share) * F64(1.2).ln()
  expect changes_in(rows) is [some(change)] and change.is_near(expected, 1e-12)
}

test "a steady price shows no change at all, and one that can't be compared shows none" {
  rows = """
    2023-01-01,eggs,10個,3,777
    2023-01-01,milk,1L,1,200
    2023-02-01,eggs,10個,7,1813
    2023-02-01,milk,1L,1,200
    2024-01-01,eggs,10個,1,259
    2024-01-01,milk,200ml,1,90
    2024-01-01,tea,1L,1,100
    """
  expect changes_in(rows) == [0.0, none, none]
}
