// The monthly report's table.
import server/scenarios { CommandResult, run_command }
import ./ledgers { categorized, example_with, one_offs, staples, three_years, unlinked }
import ./tool { expect_output, expect_report, january_legend, run_on, with_tool }

test "months are added up in order, with discounts and rows that have no size" with scenarios {
  rows = """
    2024-03-01,rice,5kg,1,2180
    2023-12-31,milk,1L,2,420
    2024-03-31,coupon,,,-100
    2024-03-15,gas,,,8000
    """
  with_tool(() => {
    expect run_on(rows).stdout == """
      No two months share enough items to compare their prices.

      Month     Spent  Items    Index  12 months  Change  Prices  Quantity  Other
      2023-12     420      1  unrated
      2024-03  10,080      1  unrated

      A month is unrated unless it shares at least 3 items with a rated month.

      No package was seen to shrink.

      """
  })
}

test "a total beyond 64 bits is still exact" with scenarios {
  with_tool(() => {
    expect run_on("2024-01-05,,,,9223372036854775807\n".repeat(3)).stdout
      .contains("27,670,116,110,564,327,421")
  })
}

test "the report separates prices from buying more, and leaves a thin month unrated"
    with scenarios {
  with_tool(() => {
    expect run_on(three_years()).stdout == """
      Your prices rose 21.0% from 2022-01 to 2024-01, or 10.0% a year.

      Month    Spent  Items    Index  12 months  Change  Prices  Quantity  Other
      2022-01  3,000      3    100.0                  0       0         0      0
      2023-01  3,200      3    110.0     +10.0%    +200    +300         0   -100
      2023-08    900      1  unrated
      2024-01  6,050      3    121.0     +10.0%  +3,050  +1,050    +2,000      0

      The index is 100 in 2022-01. Change is the yen spent above that month, in three parts:
      Prices is from paying more for each unit, Quantity is from buying more, and Other is
      from entries that have no unit price.
      A month is unrated unless it shares at least 3 items with a rated month.

      No package was seen to shrink.

      """
  })
}

test "a month is compared with the same month a year before, if that's rated" with scenarios {
  rows = staples("2022-01", 100)
    + staples("2023-01", 100)
    + staples("2024-01", 95)
    + "2023-02-01,milk,1L,1,200\n"
    + staples("2024-02", 95)
  with_tool(() => {
    report = run_on(rows).stdout
    expect report.contains("2023-01  3,000      3    100.0       0.0%       0")
    expect report.contains("2024-01  2,850      3     95.0      -5.0%    -150")
    expect report.contains("2024-02  2,850      3     95.0               -150")
  })
}

test "a fridge is put down to Quantity, and not to Prices" with scenarios {
  with_tool(() => {
    expect run_command("", input: example_with("2024-01-15,冷蔵庫,1台,1,150000")).stdout
      .contains("2024-01  166,393      7    111.2     +11.2%  +152,422    +897  +151,505     +20")
  })
}

test "an item only counts in Prices if two rated months bought it" with scenarios {
  report = """
    Your prices rose 20.0% from 2024-01 to 2024-04.

    Month      Spent  Items    Index  12 months    Change  Prices  Quantity  Other
    2024-01    3,300      3    100.0                    0       0         0      0
    2024-02  154,620      6    110.0             +151,320    +380  +150,940      0
    2024-03      460      1  unrated
    2024-04    4,560      4    120.0               +1,260    +760      +500      0

    {january_legend}
    A month is unrated unless it shares at least 3 items with a rated month.

    No package was seen to shrink.
    """
  expect_report(one_offs, "", report)
}

test "the monthly report takes no notice of categories" with scenarios {
  report = """
    Your prices rose 18.4% from 2024-01 to 2024-04.

    Month     Spent  Items    Index  12 months  Change  Prices  Quantity   Other
    2024-01  13,916      5    100.0                  0       0         0       0
    2024-02  14,666      5    109.8               +750    +462      -212    +500
    2024-03  24,800      1  unrated
    2024-04  11,794      4    118.4             -2,122    +759      -781  -2,100

    The index is 100 in 2024-01. Change is the yen spent above that month, in three parts:
    Prices is from paying more for each unit, Quantity is from buying more, and Other is
    from entries that have no unit price.
    A month is unrated unless it shares at least 3 items with a rated month.

    Packages that shrank:
    Since       Item        Was             Became          Unit price
    2024-04-10  ヨーグルト  450 g for ¥158  400 g for ¥158      +12.5%
    """
  expect_output(categorized, "", report)
}

test "an index that's beyond all reason is refused" with scenarios {
  with_tool(() => {
    rows = "2024-01-01,salt,1000000kg,1,1\n2024-02-01,salt,1g,1,1000000000\n"
    expect run_on(rows, "--min-shared 1") == CommandResult {
      exit_code: 1,
      stderr: "price-index: the figures for 2024-02 are too large to report\n",
    }
  })
}

test "of two groups of months that are as large, the later is rated" with scenarios {
  report = """
    Your prices fell 5.0% from 2024-03 to 2024-04.

    Month    Spent  Items    Index  12 months  Change  Prices  Quantity  Other
    2024-01  2,500      3  unrated
    2024-02  2,750      3  unrated
    2024-03    400      3    100.0                  0       0         0      0
    2024-04    380      3     95.0                -20     -20         0      0

    The index is 100 in 2024-03. Change is the yen spent above that month, in three parts:
    Prices is from paying more for each unit, Quantity is from buying more, and Other is
    from entries that have no unit price.
    A month is unrated unless it shares at least 3 items with a rated month.

    No package was seen to shrink.
    """
  expect_report(unlinked, "", report)
}
