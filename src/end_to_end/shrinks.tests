// Packages that shrank.
import server/scenarios { run_command }
import ./ledgers { example_with }
import ./tool { expect_output, expect_report, january_legend, run_on, with_tool }

fn example_with_trial(yen: Int) -> Text {
  example_with("2023-05-20,ヨーグルト,500g,1,{yen}\n2023-05-27,ヨーグルト,500g,1,{yen}\n")
}

test "a package that shrank raises the index, and is pointed out" with scenarios {
  rows = """
    2024/1/5,牛乳,1L,9,1800
    2024/2/5,牛乳,900ml,10,2000
    """
  with_tool(() => {
    report = run_on(rows, "--min-shared 1").stdout
    expect report.starts_with("Your prices rose 11.1% from 2024-01 to 2024-02.")
    expect report.ends_with("""
      Packages that shrank:
      Since       Item  Was                Became           Unit price
      2024-02-05  牛乳  1,000 ml for ¥200  900 ml for ¥200      +11.1%

      """)
  })
}

test "a package that shrinks twice raises the index twice, and its large size stays apart"
    with scenarios {
  rows = """
    2024-01-01,eggs,10個,1,260
    2024-01-01,milk,1L,1,240
    2024-01-10,yogurt,450g,2,316
    2024-01-20,yogurt,1kg,1,300
    2024-02-01,eggs,10個,1,260
    2024-02-01,milk,1L,1,240
    2024-02-10,yogurt,450g,2,316
    2024-03-01,eggs,10個,1,260
    2024-03-01,milk,1L,1,240
    2024-03-10,yogurt,400g,2,316
    2024-03-15,yogurt,450g,1,158
    2024-04-01,eggs,10個,1,260
    2024-04-01,milk,1L,1,240
    2024-04-10,yogurt,400g,2,316
    2024-05-01,eggs,10個,1,260
    2024-05-01,milk,1L,1,240
    2024-05-10,yogurt,360g,2,316
    2024-06-01,eggs,10個,1,260
    2024-06-01,milk,1L,1,240
    2024-06-10,yogurt,360g,2,316
    2024-06-20,yogurt,1kg,3,900
    """
  report = """
    Your prices rose 8.0% from 2024-01 to 2024-06.

    Month    Spent  Items  Index  12 months  Change  Prices  Quantity  Other
    2024-01  1,116      3  100.0                  0       0         0      0
    2024-02    816      3   99.4               -300      -5      -295      0
    2024-03    974      3  102.4               -142     +22      -164      0
    2024-04    816      3  104.2               -300     +33      -333      0
    2024-05    816      3  108.6               -300     +65      -365      0
    2024-06  1,716      3  108.0               +600    +127      +473      0

    {january_legend}

    Packages that shrank:
    Since       Item    Was             Became          Unit price
    2024-03-10  yogurt  450 g for ¥158  400 g for ¥158      +12.5%
    2024-05-10  yogurt  400 g for ¥158  360 g for ¥158      +11.1%
    """
  expect_report(rows, "", report)
}

test "trying a dearer tub doesn't hide the yogurt's shrink" with scenarios {
  with_tool(() => {
    expect run_command("", input: example_with_trial(228)).stdout.ends_with("""
      Since       Item        Was             Became          Unit price
      2023-06-12  ヨーグルト  450 g for ¥158  400 g for ¥158      +12.5%

      """)
  })
}

test "a cheaper tub that was only tried isn't listed as the one that shrank" with scenarios {
  report = """
    Your prices rose 11.2% from 2023-01 to 2024-01.

    Month     Spent  Items    Index  12 months  Change  Prices  Quantity   Other
    2023-01  13,971      6    100.0                  0       0         0       0
    2023-02  13,560      6    101.0               -411     +57      -704    +236
    2023-03  11,878      5    102.1             -2,093    +115    -1,137  -1,071
    2023-04  11,045      5    105.5             -2,926    +300    -1,115  -2,111
    2023-05  10,431      5    105.5             -3,540    +311      -845  -3,006
    2023-06  10,075      6    106.9             -3,896    +404      -645  -3,655
    2023-07  10,148      6    108.1             -3,823    +510      -247  -4,086
    2023-08  30,945      1  unrated
    2023-09   9,217      6    107.9             -4,754    +432    -1,021  -4,165
    2023-10  12,385      5    111.8             -1,586    +880      +920  -3,386
    2023-11  14,774      6    111.7               +803    +994    +1,934  -2,125
    2023-12  15,839      6    111.4             +1,868    +944    +1,747    -823
    2024-01  16,393      6    111.2     +11.2%  +2,422    +897    +1,505     +20

    The index is 100 in 2023-01. Change is the yen spent above that month, in three parts:
    Prices is from paying more for each unit, Quantity is from buying more, and Other is
    from entries that have no unit price.
    A month is unrated unless it shares at least 3 items with a rated month.

    Packages that shrank:
    Since       Item        Was             Became          Unit price
    2023-06-12  ヨーグルト  450 g for ¥158  400 g for ¥158      +12.5%
    """
  expect_output(example_with_trial(180), "", report)
}

test "a size that was bought for months replaces the old one, and can then shrink" with scenarios {
  var rows = ""
  for month in 1..=9 {
    tub = if month <= 2 { "450g,1,158" } else if month <= 7 { "500g,1,200" } else { "470g,1,200" }
    for staple in ["rice,5kg,1,2000", "eggs,10個,1,250", "tofu,300g,1,80"] {
      rows.add("2024-0{month}-01,{staple}\n")
    }

    rows.add("2024-0{month}-10,yogurt,{tub}\n")
  }

  report = """
    Your prices rose 0.3% from 2024-01 to 2024-09.

    Month    Spent  Items  Index  12 months  Change  Prices  Quantity  Other
    2024-01  2,488      4  100.0                  0       0         0      0
    2024-02  2,488      4  100.0                  0       0         0      0
    2024-03  2,530      4   99.9                +42      -3       +45      0
    2024-04  2,530      4   99.9                +42      -3       +45      0
    2024-05  2,530      4   99.9                +42      -3       +45      0
    2024-06  2,530      4   99.9                +42      -3       +45      0
    2024-07  2,530      4   99.9                +42      -3       +45      0
    2024-08  2,530      4  100.3                +42      +7       +35      0
    2024-09  2,530      4  100.3                +42      +7       +35      0

    {january_legend}

    Packages that shrank:
    Since       Item    Was             Became          Unit price
    2024-08-10  yogurt  500 g for ¥200  470 g for ¥200       +6.4%
    """
  expect_report(rows, "", report)
}

test "a size was only tried if it was bought for 90 days, but not for 91" with scenarios {
  var rows = ""
  for month in 1..=8 {
    for staple in ["rice,5kg,1,2000", "milk,1L,1,200", "eggs,10個,1,300"] {
      rows.add("2023-0{month}-05,{staple}\n")
    }
  }

  rows.add("""
    2023-01-10,ham,450g,1,158
    2023-02-10,ham,450g,1,158
    2023-03-01,ham,500g,1,180
    2023-05-30,ham,500g,1,180
    2023-07-10,ham,400g,1,158
    2023-08-10,ham,400g,1,158
    2023-01-10,jam,450g,1,158
    2023-02-10,jam,450g,1,158
    2023-03-01,jam,500g,1,180
    2023-05-31,jam,500g,1,180
    2023-07-10,jam,400g,1,158
    2023-08-10,jam,400g,1,158
    """)
  report = """
    Your prices rose 0.5% from 2023-01 to 2023-08.

    Month    Spent  Items  Index  12 months  Change  Prices  Quantity  Other
    2023-01  2,816      5  100.0                  0       0         0      0
    2023-02  2,816      5  100.0                  0       0         0      0
    2023-03  2,860      5  100.0                +44      +1       +43      0
    2023-04  2,500      3  100.2               -316      +4      -320      0
    2023-05  2,860      5  100.0                +44      +1       +43      0
    2023-06  2,500      3  100.2               -316      +4      -320      0
    2023-07  2,816      5  100.5                  0     +14       -14      0
    2023-08  2,816      5  100.5                  0     +14       -14      0

    The index is 100 in 2023-01. Change is the yen spent above that month, in three parts:
    Prices is from paying more for each unit, Quantity is from buying more, and Other is
    from entries that have no unit price.

    Packages that shrank:
    Since       Item  Was             Became          Unit price
    2023-07-10  ham   450 g for ¥158  400 g for ¥158      +12.5%
    2023-07-10  jam   500 g for ¥180  400 g for ¥158       +9.7%
    """
  expect_report(rows, "", report)
}
