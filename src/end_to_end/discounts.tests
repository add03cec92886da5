// Both reports with `--discounts`.
import server/scenarios { run_command }
import ./ledgers { three_years }
import ./tool { expect_output, expect_refusal, expect_report, january_legend, run_on, with_tool }

const discounted_pork = """
  2024-01-06,米,5kg,1,2000
  2024-01-06,豚こま,500g,1,1000
  2024-01-06,豚こま,,,-300
  2024-01-06,牛乳,1L,2,400
  2024-02-03,米,5kg,1,2000
  2024-02-03,豚こま,500g,1,1000
  2024-02-03,牛乳,1L,2,400
  """

test "--discounts takes a discount off its item's price" with scenarios {
  report = """
    Your prices rose 9.7% from 2024-01 to 2024-02.

    Month    Spent  Items  Index  12 months  Change  Prices  Quantity  Other
    2024-01  3,100      3  100.0                  0       0         0      0
    2024-02  3,400      3  109.7               +300    +301        -1      0

    {january_legend}

    No package was seen to shrink.
    """
  expect_report(discounted_pork, "--discounts", report)
}

test "without --discounts, a discount is put down to Other" with scenarios {
  report = """
    Your prices were unchanged from 2024-01 to 2024-02.

    Month    Spent  Items  Index  12 months  Change  Prices  Quantity  Other
    2024-01  3,100      3  100.0                  0       0         0      0
    2024-02  3,400      3  100.0               +300       0         0   +300

    {january_legend}

    No package was seen to shrink.
    """
  expect_report(discounted_pork, "", report)
}

test "several discounts add up, and their names are matched as items' are" with scenarios {
  rows = """
    2024-01-06,rice,5kg,1,2000
    2024-01-06,Milk,1L,3,600
    2024-01-06,eggs,10個,1,250
    2024-02-03,rice,5kg,1,2000
    2024-02-03,Milk,1L,3,600
    2024-02-03,ＭＩＬＫ,,3,△60
    2024-02-03,milk,,,-30
    2024-02-03,eggs,10個,1,250
    2024-02-17,Milk,1L,1,200
    """
  report = """
    Your prices fell 2.7% from 2024-01 to 2024-02.

    Month    Spent  Items  Index  12 months  Change  Prices  Quantity  Other
    2024-01  2,850      3  102.7               -110     +76      -186      0
    2024-02  2,960      3  100.0                  0       0         0      0

    The index is 100 in 2024-02. Change is the yen spent above that month, in three parts:
    Prices is from paying more for each unit, Quantity is from buying more, and Other is
    from entries that have no unit price.

    No package was seen to shrink.
    """
  expect_report(rows, "--discounts --base 2024-02", report)
}

test "--discounts leaves every other negative row in Other" with scenarios {
  rows = """
    2024-01-06,米,5kg,1,2000
    2024-01-06,卵,10個,1,250
    2024-01-06,牛乳,1L,2,400
    2024-02-03,米,5kg,1,2000
    2024-02-03,米,,,150
    2024-02-03,卵,10個,1,250
    2024-02-03,牛乳,1L,2,400
    2024-02-03,牛乳,1L,1,-200
    2024-02-03,ポイント,,,-120
    2024-02-03,,,,-7
    2024-02-04,卵,,,-50
    2024-02-20,電気,,,8000
    2024-02-20,電気,,,-500
    """
  report = """
    Your prices were unchanged from 2024-01 to 2024-02.

    Month    Spent  Items  Index  12 months  Change  Prices  Quantity   Other
    2024-01  2,650      3  100.0                  0       0         0       0
    2024-02  9,923      3  100.0             +7,273       0         0  +7,273

    {january_legend}

    No package was seen to shrink.
    """
  expect_report(rows, "--discounts", report)
}

test "a purchase that's discounted to zero or less has no unit price" with scenarios {
  rows = """
    2024-01-06,米,5kg,1,2000
    2024-01-06,卵,10個,1,250
    2024-01-06,牛乳,1L,1,200
    2024-01-06,豆腐,300g,1,80
    2024-02-03,米,5kg,1,2200
    2024-02-03,卵,10個,1,250
    2024-02-03,牛乳,1L,1,200
    2024-02-03,豆腐,300g,1,80
    2024-02-03,豆腐,,,-80
    2024-03-02,米,5kg,1,2200
    2024-03-02,卵,10個,1,250
    2024-03-02,牛乳,1L,1,200
    2024-03-02,牛乳,,,-230
    """
  report = """
    Your prices rose 8.2% from 2024-01 to 2024-02.

    Month    Spent  Items    Index  12 months  Change  Prices  Quantity  Other
    2024-01  2,530      4    100.0                  0       0         0      0
    2024-02  2,650      3    108.2               +120    +200       -80      0
    2024-03  2,420      2  unrated

    {january_legend}
    A month is unrated unless it shares at least 3 items with a rated month.

    No package was seen to shrink.
    """
  expect_report(rows, "--discounts", report)
}

test "discounts count in the guess at what's a package and what's sold by weight" with scenarios {
  rows = """
    2024-01-06,米,5kg,1,2000
    2024-01-06,卵,10個,1,250
    2024-01-06,ヨーグルト,450g,1,180
    2024-01-06,ヨーグルト,,,-20
    2024-02-03,米,5kg,1,2000
    2024-02-03,卵,10個,1,250
    2024-02-03,ヨーグルト,400g,1,180
    2024-02-03,ヨーグルト,,,-10
    """
  report = """
    Your prices rose 1.2% from 2024-01 to 2024-02.

    Month    Spent  Items  Index  12 months  Change  Prices  Quantity  Other
    2024-01  2,410      3  100.0                  0       0         0      0
    2024-02  2,420      3  101.2                +10     +29       -19      0

    {january_legend}

    No package was seen to shrink.
    """
  expect_report(rows, "--discounts", report)
}

test "a package that shrank is shown at its prices after discounts" with scenarios {
  rows = """
    2024/1/5,牛乳,1L,1,220
    2024/1/5,牛乳,1L,1,220
    2024/1/5,牛乳,,,-40
    2024/2/5,牛乳,900ml,1,220
    2024/2/5,牛乳,,,-10
    """
  with_tool(() => {
    expect run_on(rows, "--discounts").stdout
      .ends_with("2024-02-05  牛乳  1,000 ml for ¥200  900 ml for ¥210      +16.7%\n")
  })
}

test "--why sees the discounts, and takes no notice of their categories" with scenarios {
  ledger_text = """
    date,item,size,count,yen,費目
    2024-01-06,米,5kg,1,2000,主食
    2024-01-06,豚こま,500g,1,1000,肉
    2024-01-06,豚こま,,,-300,値引
    2024-01-06,牛乳,1L,2,400,乳卵
    2024-01-25,電気,,,8000,光熱
    2025-01-04,米,5kg,1,3000,主食
    2025-01-04,米,,,-200,値引
    2025-01-04,豚こま,500g,2,2000,肉
    2025-01-04,牛乳,1L,2,400,乳卵
    2025-01-25,電気,,,8600,光熱
    """
  report = """
    Your prices rose 36.1% from 2024 to 2025.

    Months  Change  Prices  Quantity  Other
    1       +2,700  +1,378      +722   +600

    Category  Points
    主食      +23.32
    肉        +12.75
    Total     +36.07

    Item    Unit  Category  Unit price  Points
    米      g     主食          +40.0%  +23.32
    豚こま  g     肉            +42.9%  +12.75
    Total                               +36.07

    Points are parts of the percentage change in your prices.
    """
  expect_output(ledger_text, "--why 2024..2025 --discounts", report)
}

test "--discounts takes no value, and everything else is refused in the same words" with scenarios {
  with_tool(() => {
    expect run_command("--discounts ledger.csv") == run_command("ledger.csv")
    expect_refusal(three_years(), "--discounts=yes", "--discounts")
    for (rows, arguments) in [
      (three_years(), "--base 2023-08"),
      (three_years(), "--top 3"),
      (three_years(), "--why 2021..2022"),
      (three_years(), "no-such-file"),
      ("{three_years()}soon,milk,,,-10\n2022-01-05,milk,,,-0.5\n", ""),
      ("{three_years()}2022-01-05,milk,big,,-10\n", "--why 2022..2023"),
    ] {
      without = run_on(rows, arguments)
      expect without.exit_code != 0
      expect run_on(rows, "--discounts {arguments}") == without
    }
  })
}

test "two sizes share a discount, and one under another name stays in Other" with scenarios {
  ledger_text = """
    date,item,size,count,yen,category
    2024-01-06,rice,5kg,1,2200,staples
    2024-01-06,rice,2kg,1,1200,staples
    2024-01-06,milk,1L,2,400,dairy
    2024-01-06,eggs,10個,1,250,dairy
    2024-01-20,rice,5kg,1,2200,staples
    2024-02-03,rice,5kg,1,2200,staples
    2024-02-03,RICE,,,-340,coupons
    2024-02-03,rice,2kg,1,1200,staples
    2024-02-03,milk,1L,2,440,dairy
    2024-02-03,eggs,10個,1,250,dairy
    2024-02-03,rice coupon,,,-25,coupons
    """
  report = """
    Your prices fell 7.8% from 2024-01 to 2024-02.

    Months  Change  Prices  Quantity  Other
    1       -2,525    -319    -2,181    -25

    Category  Points
    dairy      +0.83
    staples    -8.66
    Total      -7.83

    Item   Unit  Category  Unit price  Points
    milk   ml    dairy         +10.0%   +0.83
    rice   g     staples       -10.0%   -8.66
    Total                               -7.83

    Points are parts of the percentage change in your prices.
    """
  expect_output(ledger_text, "--discounts --why 2024-01..2024-02", report)
}

test "a purchase that was returned still moves the index" with scenarios {
  rows = """
    2024-01-05,rice,5kg,1,2000
    2024-01-05,milk,1L,1,200
    2024-01-05,eggs,10個,1,300
    2024-02-05,rice,5kg,1,2000
    2024-02-05,milk,1L,1,200
    2024-02-05,eggs,10個,1,300
    2024-01-15,kettle,1台,1,3000
    2024-02-15,kettle,1台,1,3600
    2024-02-15,kettle,1台,1,-3600
    """
  report = """
    Your prices rose 10.9% from 2024-01 to 2024-02.

    Month    Spent  Items  Index  12 months  Change  Prices  Quantity   Other
    2024-01  5,500      4  100.0                  0       0         0       0
    2024-02  2,500      4  110.9             -3,000    +600         0  -3,600

    {january_legend}

    No package was seen to shrink.
    """
  expect_report(rows, "--discounts", report)
}

// The discount leaves one of the first two rows with a yen, and that row gives the item its label.
test "categories don't decide how the monthly report shares a discount" with scenarios {
  ledger_text = """
    date,item,size,count,yen,category
    2024-01-06,Ham,450g,1,100,b
    2024-01-06,HAM,450g,1,100,a
    2024-01-06,ham,,,-199,
    2024-01-20,ham,450g,1,100,
    2024-02-06,ham,400g,1,100,
    """
  with_tool(() => {
    expect run_command("--discounts", input: ledger_text).stdout
      .ends_with("2024-02-06  Ham   450 g for ¥100  400 g for ¥100      +12.5%\n")
  })
}
