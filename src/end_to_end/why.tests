// The report that `--why` prints.
import server/scenarios { CommandResult, run_command }
import ./ledgers { categorized, one_offs, staples, three_years, unlinked }
import ./tool { expect_output, expect_refusal, expect_report, headline, run_on, with_tool }

test "--why compares two years on the months that are rated in both" with scenarios {
  rows = three_years() + staples("2022-08", 100) + staples("2024-08", 144) + staples("2024-09", 999)
  report = """
    Your prices rose 32.0% from 2022 to 2024, or 14.9% a year.

    Months  Change  Prices  Quantity  Other
    2       +4,370  +2,370    +2,000      0
    """
  with_tool(() => {
    expect run_on(rows, "--why 2022..2024").stdout.starts_with(report)
    expect headline(rows, "--why 2022..2023") == "Your prices rose 10.0% from 2022 to 2023."
    expect headline(rows, "--why 2022-08..2024-01")
      == "Your prices rose 21.0% from 2022-08 to 2024-01, or 14.4% a year."
  })
}

test "two years' unit prices pool their paired months, and the base changes nothing"
    with scenarios {
  rows = """
    2022-01-10,rice,5kg,1,2000
    2022-01-10,milk,1L,5,1000
    2022-01-10,eggs,10個,4,800
    2022-01-10,gas,,,6000
    2022-07-10,rice,5kg,1,2000
    2022-07-10,milk,1L,6,1200
    2022-07-10,eggs,10個,3,630
    2022-07-10,melon,1個,2,1200
    2022-07-10,gas,,,3000
    2022-10-10,rice,5kg,1,1900
    2022-10-10,milk,1L,5,1050
    2022-10-10,eggs,10個,4,880
    2023-01-10,rice,5kg,1,2100
    2023-01-10,milk,1L,5,1100
    2023-01-10,eggs,10個,2,600
    2024-01-10,rice,5kg,2,4800
    2024-01-10,milk,1L,5,1150
    2024-01-10,eggs,10個,4,1040
    2024-01-10,gas,,,6500
    2024-07-10,rice,5kg,1,2900
    2024-07-10,milk,1L,4,960
    2024-07-10,eggs,10個,4,1000
    2024-07-10,melon,1個,1,550
    2024-07-10,gas,,,3200
    2024-10-10,rice,5kg,1,3500
    2024-12-10,rice,5kg,1,3800
    2024-12-10,milk,1L,5,1250
    2024-12-10,eggs,10個,4,1200
    """
  report = """
    Your prices rose 25.5% from 2022 to 2024, or 12.0% a year.

    Months  Change  Prices  Quantity  Other
    2       +4,270  +2,455    +1,115   +700

    Item   Unit  Unit price  Points
    rice   g         +28.3%  +16.92
    eggs   pcs       +24.8%   +4.48
    milk   ml        +17.2%   +4.31
    melon  pcs        -8.3%   -0.24
    Total                    +25.47

    Points are parts of the percentage change in your prices.
    """
  expect_report(rows, "--why 2022..2024 --base 2023-01", report)
}

test "--why puts a one-off purchase down to Quantity too" with scenarios {
  report = """
    Your prices rose 10.0% from 2024-01 to 2024-02.

    Months    Change  Prices  Quantity  Other
    1       +151,320    +380  +150,940      0

    Item   Unit  Unit price  Points
    rice   g         +10.0%   +6.30
    milk   ml        +10.0%   +2.52
    eggs   pcs       +10.0%   +1.58
    mikan  g                  -0.40
    Total                    +10.00

    Points are parts of the percentage change in your prices.
    """
  expect_report(one_offs, "--why 2024-01..2024-02", report)
}

test "--why gives each item its points, and leaves out a steady one" with scenarios {
  rows = """
    2024-01-05,rice,5kg,1,2000
    2024-01-05,milk,1L,5,1000
    2024-01-05,eggs,10個,4,1000
    2024-01-05,tofu,300g,5,500
    2024-02-05,rice,5kg,1,3000
    2024-02-05,milk,1L,10,2000
    2024-02-05,eggs,10個,4,900
    2024-02-05,tofu,300g,5,550
    """
  report = """
    Your prices rose 19.1% from 2024-01 to 2024-02.

    Months  Change  Prices  Quantity  Other
    1       +1,950  +1,034      +916      0

    Item   Unit  Unit price  Points
    rice   g         +50.0%  +20.15
    tofu   g         +10.0%   +1.02
    eggs   pcs       -10.0%   -2.08
    Total                    +19.09

    Points are parts of the percentage change in your prices.
    """
  expect_report(rows, "--why 2024-01..2024-02", report)
}

test "with steady prices, --why lists no items" with scenarios {
  rows = staples("2024-01", 100) + staples("2024-02", 100).repeat(2)
  report = """
    Your prices were unchanged from 2024-01 to 2024-02.

    Months  Change  Prices  Quantity  Other
    1       +3,000       0    +3,000      0

    Item   Unit  Unit price  Points
    Total                      0.00

    Points are parts of the percentage change in your prices.
    """
  expect_report(rows, "--why 2024-01..2024-02", report)
}

test "points that cancel are scaled by 100" with scenarios {
  rows = """
    2024-01-05,milk,1L,2,400
    2024-01-05,eggs,10個,1,400
    2024-01-05,tofu,300g,4,400
    2024-02-05,milk,1L,1,400
    2024-02-05,eggs,10個,2,400
    2024-02-05,tofu,300g,4,400
    """
  report = """
    Your prices were unchanged from 2024-01 to 2024-02.

    Months  Change  Prices  Quantity  Other
    1            0       0         0      0

    Item   Unit  Unit price  Points
    milk   ml       +100.0%  +23.10
    eggs   pcs       -50.0%  -23.10
    Total                      0.00

    Points are parts of the percentage change in your prices.
    """
  expect_report(rows, "--why 2024-01..2024-02", report)
}

test "an item has one line for its sizes, another for each unit, and points through other months"
    with scenarios {
  rows = """
    2024-01-05,tomato,500g,1,400
    2024-01-05,tomato,1袋,2,600
    2024-01-05,rice,2kg,1,1200
    2024-01-05,rice,5kg,1,2200
    2024-02-05,tomato,500g,1,450
    2024-02-05,tomato,1袋,2,560
    2024-02-05,rice,2kg,1,1200
    2024-02-05,rice,5kg,1,2420
    2024-02-05,pork,310g,1,620
    2024-02-05,leek,1本,3,300
    2024-03-05,pork,455g,1,1001
    2024-03-05,leek,1本,3,300
    2024-03-05,salt,1kg,1,120
    2024-04-05,rice,5kg,1,2640
    2024-04-05,salt,1kg,2,240
    2024-04-05,leek,1本,2,200
    """
  report = """
    Your prices rose 13.5% from 2024-01 to 2024-04.

    Months  Change  Prices  Quantity  Other
    1       -1,320    +366    -1,686      0

    Item    Unit  Unit price  Points
    rice    g         +20.0%  +10.82
    pork    g                  +2.45
    tomato  g                  +1.18
    tomato  袋                 -0.95
    Total                     +13.50

    Points are parts of the percentage change in your prices.
    """
  expect_report(rows, "--why 2024-01..2024-04 --min-shared 2", report)
}

test "--why lists ten items unless --top says otherwise, and ties go by name" with scenarios {
  var rows = ""
  for at, item in "l k j i h g f e d c B a".words().list() {
    rows.add("2024-01-01,{item},{at + 1}g,1,100\n2024-02-01,{item},{at + 1}g,1,110\n")
  }

  with_tool(() => {
    expect run_on(rows, "--why 2024-01..2024-02").stdout.contains("""
      Item    Unit  Unit price  Points
      a       g         +10.0%   +0.84
      B       g         +10.0%   +0.84
      c       g         +10.0%   +0.84
      d       g         +10.0%   +0.84
      e       g         +10.0%   +0.83
      f       g         +10.0%   +0.83
      g       g         +10.0%   +0.83
      h       g         +10.0%   +0.83
      i       g         +10.0%   +0.83
      j       g         +10.0%   +0.83
      Others                     +1.66
      Total                     +10.00
      """)
    expect run_on(rows, "--why 2024-01..2024-02 --top 1").stdout.contains("+0.84\nOthers")
    expect not run_on(rows, "--why 2024-01..2024-02 --top 12").stdout.contains("Others")
    expect_refusal(rows, "--top 10", "--top")
    for top in ["", "0", "-1", "1.5", "ten"] {
      expect_refusal(rows, "--why 2024-01..2024-02 --top {top}", "--top")
    }
  })
}

test "--why adds up the points by category, if the ledger has that column" with scenarios {
  report = """
    Your prices rose 18.4% from 2024-01 to 2024-04.

    Months  Change  Prices  Quantity   Other
    1       -2,122    +759      -781  -2,100

    Category  Points
    主食      +16.52
    (none)     +2.17
    乳製品     -0.32
    Total     +18.37

    Item        Unit  Category  Unit price  Points
    米          g     主食          +30.0%  +14.70
    みかん      g     (none)                 +2.17
    パン        枚    主食          +13.3%   +1.82
    ヨーグルト  g     乳製品        +12.5%   +1.14
    牛乳        ml    乳製品         -5.0%   -1.46
    Total                                   +18.37

    Points are parts of the percentage change in your prices.
    """
  expect_output(categorized, "--why 2024-01..2024-04", report)
}

test "a category has the points of its items that aren't listed too" with scenarios {
  ledger_text = """
    date,item,size,count,yen,category
    2024-05-10,cabbage,1玉,3,1200,vegetables
    2024-05-10,onion,3個,2,500,vegetables
    2024-05-10,coffee,400g,1,800,drinks
    2024-05-10,tea,2L,4,600,drinks
    2024-05-10,bread,6枚,4,600,staples
    2024-05-10,soap,3個,1,300,home
    2024-06-10,cabbage,1玉,4,800,vegetables
    2024-06-10,onion,3個,2,400,vegetables
    2024-06-10,coffee,400g,1,1000,drinks
    2024-06-10,tea,2L,4,620,drinks
    2024-06-10,bread,6枚,4,640,staples
    2024-06-10,soap,3個,2,600,home
    """
  report = """
    Your prices fell 12.4% from 2024-05 to 2024-06.

    Months  Change  Prices  Quantity  Other
    1          +60    -575      +635      0

    Category    Points
    drinks       +5.13
    staples      +0.93
    vegetables  -18.47
    Total       -12.41

    Item     Unit  Category    Unit price  Points
    coffee   g     drinks          +25.0%   +4.66
    onion    pcs   vegetables      -20.0%   -2.34
    cabbage  玉    vegetables      -50.0%  -16.13
    Others                                  +1.40
    Total                                  -12.41

    Points are parts of the percentage change in your prices.
    """
  expect_output(ledger_text, "--why 2024-05..2024-06 --top 3", report)
}

test "--why needs two periods in order, with a pair of rated months" with scenarios {
  with_tool(() => {
    for periods in ["", "2022", "2022..2023-01", "2023..2022", "2023-01..2023-01", "2021..2022"] {
      expect_refusal(three_years(), "--why {periods}", "--why")
    }

    expect_refusal("", "--why 2022..2023", "--why")
    expect_refusal(three_years(), "--why 2022..2023 --min-shared 4", "--why")
    expect run_on(three_years(), "--why 2023-01..2023-08 --min-shared 1").exit_code == 0
    expect run_on(three_years(), "--why 2023-01..2023-08") == CommandResult {
      exit_code: 2,
      stderr: "price-index: --why: 2023-01..2023-08 has no pair of months that are both rated\n",
    }
  })
}

test "--why refuses an unrated month of a ledger with categories" with scenarios {
  with_tool(() => {
    refused = run_command("--why 2024-01..2024-03", input: categorized)
    expect (refused.exit_code, refused.stdout) == (2, "") and refused.stderr.contains("--why")
  })
}

test "--why refuses what the monthly report does, in the same words" with scenarios {
  absurd = "2022-01-01,salt,1000000kg,1,1\n2023-01-01,salt,1g,1,1000000000\n"
  with_tool(() => {
    for (rows, arguments) in [
      (three_years(), "--base 2023-08"),
      (three_years(), "--base 2020-01"),
      (three_years(), "no-such-file"),
      ("{three_years()}soon,milk,1L,1,210\n", ""),
      (absurd, "--min-shared 1"),
    ] {
      monthly = run_on(rows, arguments)
      expect monthly.exit_code != 0
      expect run_on(rows, "--why 2022..2023 {arguments}") == monthly
    }
  })
}

test "--why refuses a base in a group of months that isn't rated" with scenarios {
  with_tool(() => {
    expect_refusal(unlinked, "--base 2024-01 --why 2024-03..2024-04 --discounts", "--base")
  })
}

test "--why lists the ledger's mistakes up to the last" with scenarios {
  rows = """
    2024-02-30,milk,1L,1,210
    2024-01-05,milk,1L,1,210
    2024-01-05,,1L,1,210
    2024-02-05,milk,1L,0,210
    """
  with_tool(() => {
    refused = run_on(rows, "--why 2024-01..2024-02")
    expect (refused.exit_code, refused.stdout) == (1, "") and refused.stderr.contains("line 5")
  })
}
