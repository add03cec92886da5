// The monthly report's headline.
import server/scenarios
import ./ledgers { example_with, staples, three_years }
import ./tool { expect_output, expect_report, headline, january_legend, run_on, with_tool }

test "the headline says which way prices went, from the base" with scenarios {
  with_tool(() => {
    expect headline(three_years(), "--base 2023-01")
      == "Your prices rose 10.0% from 2023-01 to 2024-01."
    expect headline(three_years(), "--base 2024-01") == headline(three_years())
    expect headline(staples("2024-01", 100) + staples("2024-02", 95))
      == "Your prices fell 5.0% from 2024-01 to 2024-02."
    expect headline(staples("2024-01", 100) + staples("2024-02", 100))
      == "Your prices were unchanged from 2024-01 to 2024-02."
    expect headline("") == "The ledger has no entries."
  })
}

test "one shopping trip in a new month doesn't decide the headline" with scenarios {
  trip = """
    2024-02-01,牛乳,1L,1,168
    2024-02-01,卵,10個,1,168
    2024-02-01,ヨーグルト,400g,1,118
    """
  report = """
    Your prices rose 11.3% from 2023-01 to 2024-01.
    2024-02 is left out, as it has only 3 items.

    Month     Spent  Items    Index  12 months   Change  Prices  Quantity   Other
    2023-01  13,971      6    100.0                   0       0         0       0
    2023-02  13,560      6    101.1                -411     +62      -709    +236
    2023-03  11,878      5    102.4              -2,093    +129    -1,151  -1,071
    2023-04  11,045      5    106.2              -2,926    +334    -1,149  -2,111
    2023-05  10,071      5    106.1              -3,900    +322    -1,216  -3,006
    2023-06  10,075      6    107.6              -3,896    +447      -688  -3,655
    2023-07  10,148      6    108.9              -3,823    +558      -295  -4,086
    2023-08  30,945      1  unrated
    2023-09   9,217      6    108.5              -4,754    +464    -1,053  -4,165
    2023-10  12,385      5    112.0              -1,586    +894      +906  -3,386
    2023-11  14,774      6    112.1                +803  +1,018    +1,910  -2,125
    2023-12  15,839      6    111.5              +1,868    +954    +1,737    -823
    2024-01  16,393      6    111.3     +11.3%   +2,422    +905    +1,497     +20
    2024-02     454      3     77.4     -23.4%  -13,517    -133    -5,939  -7,445

    The index is 100 in 2023-01. Change is the yen spent above that month, in three parts:
    Prices is from paying more for each unit, Quantity is from buying more, and Other is
    from entries that have no unit price.
    A month is unrated unless it shares at least 3 items with a rated month.

    Packages that shrank:
    Since       Item        Was             Became          Unit price
    2023-06-12  ヨーグルト  450 g for ¥158  400 g for ¥158      +12.5%
    """
  expect_output(example_with(trip), "", report)
}

test "a last month with over half as many items stays in the headline" with scenarios {
  rows = """
    2024-01-02,rice,5kg,1,2000
    2024-01-02,eggs,10個,1,250
    2024-01-02,milk,1L,1,200
    2024-01-02,tofu,300g,1,80
    2024-01-02,bread,6枚,1,150
    2024-01-02,tea,2L,1,160
    2024-01-02,natto,45g×3,1,100
    2024-02-02,rice,5kg,1,2100
    2024-02-02,eggs,10個,1,262
    2024-02-02,milk,1L,1,210
    2024-02-02,tofu,300g,1,84
    2024-02-02,bread,6枚,1,157
    2024-02-02,tea,2L,1,168
    2024-02-02,natto,45g×3,1,105
    2024-03-02,rice,5kg,1,2200
    2024-03-02,eggs,10個,1,275
    2024-03-02,milk,1L,1,220
    2024-03-02,tofu,300g,1,88
    """
  report = """
    Your prices rose 10.0% from 2024-01 to 2024-03.

    Month    Spent  Items  Index  12 months  Change  Prices  Quantity  Other
    2024-01  2,940      7  100.0                  0       0         0      0
    2024-02  3,086      7  105.0               +146    +146         0      0
    2024-03  2,783      4  110.0               -157    +253      -410      0

    {january_legend}

    No package was seen to shrink.
    """
  expect_report(rows, "", report)
}

test "--why still rates a month that the headline leaves out" with scenarios {
  rows = staples("2024-01", 100) + staples("2024-02", 110) + "2024-03-01,milk,1L,1,100\n"
  with_tool(() => {
    expect run_on(rows, "--min-shared 1").stdout.lines()[1]
      == "2024-03 is left out, as it has only 1 item."
    expect headline(rows, "--min-shared 1 --why 2024-01..2024-03")
      == "Your prices fell 50.0% from 2024-01 to 2024-03."
  })
}

test "a thin last month stays in the headline if it's the base" with scenarios {
  rows = """
    2024-01-05,rice,5kg,1,2000
    2024-01-05,milk,1L,1,200
    2024-01-05,eggs,10個,1,300
    2024-01-05,bread,6枚,1,200
    2024-01-05,tea,2L,1,100
    2024-01-05,tofu,300g,1,100
    2024-02-05,rice,5kg,1,2080
    2024-02-05,milk,1L,1,208
    2024-02-05,eggs,10個,1,312
    2024-02-05,bread,6枚,1,208
    2024-02-05,tea,2L,1,104
    2024-02-05,tofu,300g,1,104
    2024-03-05,rice,5kg,1,1800
    2024-03-05,milk,1L,1,180
    2024-03-05,eggs,10個,1,270
    """
  report = """
    Your prices fell 10.0% from 2024-01 to 2024-03.

    Month    Spent  Items  Index  12 months  Change  Prices  Quantity  Other
    2024-01  2,900      6  111.1               +650    +290      +360      0
    2024-02  3,016      6  115.6               +766    +406      +360      0
    2024-03  2,250      3  100.0                  0       0         0      0

    The index is 100 in 2024-03. Change is the yen spent above that month, in three parts:
    Prices is from paying more for each unit, Quantity is from buying more, and Other is
    from entries that have no unit price.

    No package was seen to shrink.
    """
  expect_report(rows, "--base 2024-03", report)
}
