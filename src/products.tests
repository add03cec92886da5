import ./journal
import ./samples

fn summary(rows: Str) -> List<Text> {
  samples.histories_in(journal.of(samples.entries(rows)))
    .map(each => "{each.product.label} {each.purchases.map(p => p.yen)}")
}

test "an item is one product, however its name and its size were typed" {
  rows = """
    2024-03-01,Milk,1L,1,3
    2024-01-01,ＭＩＬＫ,500ml,1,1
    2024-02-01,milk ,200cc,1,2
    """
  expect summary(rows) == ["Milk [1, 2, 3]"]
}

test "an item is a separate product in each kind of unit" {
  rows = """
    2024-01-01,tomato,500g,1,1
    2024-01-02,tomato,500ml,1,2
    2024-01-03,tomato,1袋,1,3
    2024-01-04,tomato,1個,1,4
    2024-01-05,tomato,1kg,1,5
    """
  expect summary(rows) == ["tomato [1, 5]", "tomato [2]", "tomato [4]", "tomato [3]"]
}

test "a gift, a refund and a row with no size have no unit price" {
  expect summary("2024-01-01,rice,5kg,1,0\n2024-01-01,rice,5kg,1,-2000\n2024-01-01,gas,,1,8000")
    == []
}
