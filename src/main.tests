// These tests run the real main on a simulated machine.
import random
import server/scenarios { CommandResult, run_command }
import ./samples { one_of }
import ./end_to_end/ledgers { three_years }
import ./end_to_end/tool {
  expect_output, expect_refusal, expect_report, january_legend, run_on, with_tool,
}

test "a ledger with mistakes gets no report" with scenarios {
  with_tool(() => {
    expect run_on("2024-01-05,milk,1L,1,210\nsoon,milk,1L,1,210\n2024-01-05,milk,1L,1,?\n")
      == CommandResult {
        exit_code: 1,
        stderr: """
          price-index: line 3: date should be like 2024-01-05, not "soon"
          price-index: line 4: yen should be like 1280 or -50, not "?"

          """,
      }
  })
}

test "the ledger can be a file" with scenarios {
  with_tool(() => {
    expect run_command("ledger.csv").stdout.contains("2024-01")
    expect run_command("x")
      == CommandResult { exit_code: 2, stderr: "price-index: \"x\": no such file or folder\n" }
    expect run_command("--help").stdout.contains("usage")
  })
}

test "--min-shared decides what's too few, and --base has to be rated" with scenarios {
  with_tool(() => {
    expect not run_on(three_years(), "--min-shared 1").stdout.contains("unrated")
    expect run_on(three_years(), "--min-shared 0").exit_code == 2
    expect run_on(three_years(), "--base 2023-08") == CommandResult {
      exit_code: 2,
      stderr: "price-index: --base: 2023-08 shares too few items to be rated\n",
    }

    expect run_on(three_years(), "--base 2020-01") == CommandResult {
      exit_code: 2,
      stderr: "price-index: --base: the ledger has no entries in 2020-01\n",
    }
  })
}

const discounted_pork = """
  2024-01-06,米,5kg,1,2000
  2024-01-06,豚こま,500g,1,1000
  2024-01-06,豚こま,,,-300
  2024-01-06,牛乳,1L,2,400
  2024-02-03,米,5kg,1,2000
  2024-02-03,豚こま,500g,1,1000
  2024-02-03,牛乳,1L,2,400
  """

test "--discounts takes a discount off its item's price" with scenarios {
  report = """
    Your prices rose 9.7% from 2024-01 to 2024-02.

    Month    Spent  Items  Index  12 months  Change  Prices  Quantity  Other
    2024-01  3,100      3  100.0                  0       0         0      0
    2024-02  3,400      3  109.7               +300    +301        -1      0

    {january_legend}

    No package was seen to shrink.
    """
  expect_report(discounted_pork, "--discounts", report)
}

test "without --discounts, a discount is put down to Other" with scenarios {
  report = """
    Your prices were unchanged from 2024-01 to 2024-02.

    Month    Spent  Items  Index  12 months  Change  Prices  Quantity  Other
    2024-01  3,100      3  100.0                  0       0         0      0
    2024-02  3,400      3  100.0               +300       0         0   +300

    {january_legend}

    No package was seen to shrink.
    """
  expect_report(discounted_pork, "", report)
}

test "several discounts add up, and their names are matched as items' are" with scenarios {
  rows = """
    2024-01-06,rice,5kg,1,2000
    2024-01-06,Milk,1L,3,600
    2024-01-06,eggs,10個,1,250
    2024-02-03,rice,5kg,1,2000
    2024-02-03,Milk,1L,3,600
    2024-02-03,ＭＩＬＫ,,3,△60
    2024-02-03,milk,,,-30
    2024-02-03,eggs,10個,1,250
    2024-02-17,Milk,1L,1,200
    """
  report = """
    Your prices fell 2.7% from 2024-01 to 2024-02.

    Month    Spent  Items  Index  12 months  Change  Prices  Quantity  Other
    2024-01  2,850      3  102.7               -110     +76      -186      0
    2024-02  2,960      3  100.0                  0       0         0      0

    The index is 100 in 2024-02. Change is the yen spent above that month, in three parts:
    Prices is from paying more for each unit, Quantity is from buying more, and Other is
    from entries that have no unit price.

    No package was seen to shrink.
    """
  expect_report(rows, "--discounts --base 2024-02", report)
}

test "--discounts leaves every other negative row in Other" with scenarios {
  rows = """
    2024-01-06,米,5kg,1,2000
    2024-01-06,卵,10個,1,250
    2024-01-06,牛乳,1L,2,400
    2024-02-03,米,5kg,1,2000
    2024-02-03,米,,,150
    2024-02-03,卵,10個,1,250
    2024-02-03,牛乳,1L,2,400
    2024-02-03,牛乳,1L,1,-200
    2024-02-03,ポイント,,,-120
    2024-02-03,,,,-7
    2024-02-04,卵,,,-50
    2024-02-20,電気,,,8000
    2024-02-20,電気,,,-500
    """
  report = """
    Your prices were unchanged from 2024-01 to 2024-02.

    Month    Spent  Items  Index  12 months  Change  Prices  Quantity   Other
    2024-01  2,650      3  100.0                  0       0         0       0
    2024-02  9,923      3  100.0             +7,273       0         0  +7,273

    {january_legend}

    No package was seen to shrink.
    """
  expect_report(rows, "--discounts", report)
}

test "a purchase that's discounted to zero or less has no unit price" with scenarios {
  rows = """
    2024-01-06,米,5kg,1,2000
    2024-01-06,卵,10個,1,250
    2024-01-06,牛乳,1L,1,200
    2024-01-06,豆腐,300g,1,80
    2024-02-03,米,5kg,1,2200
    2024-02-03,卵,10個,1,250
    2024-02-03,牛乳,1L,1,200
    2024-02-03,豆腐,300g,1,80
    2024-02-03,豆腐,,,-80
    2024-03-02,米,5kg,1,2200
    2024-03-02,卵,10個,1,250
    2024-03-02,牛乳,1L,1,200
    2024-03-02,牛乳,,,-230
    """
  report = """
    Your prices rose 8.2% from 2024-01 to 2024-02.

    Month    Spent  Items    Index  12 months  Change  Prices  Quantity  Other
    2024-01  2,530      4    100.0                  0       0         0      0
    2024-02  2,650      3    108.2               +120    +200       -80      0
    2024-03  2,420      2  unrated

    {january_legend}
    A month is unrated unless it shares at least 3 items with a rated month.

    No package was seen to shrink.
    """
  expect_report(rows, "--discounts", report)
}

test "discounts count in the guess at what's a package and what's sold by weight" with scenarios {
  rows = """
    2024-01-06,米,5kg,1,2000
    2024-01-06,卵,10個,1,250
    2024-01-06,ヨーグルト,450g,1,180
    2024-01-06,ヨーグルト,,,-20
    2024-02-03,米,5kg,1,2000
    2024-02-03,卵,10個,1,250
    2024-02-03,ヨーグルト,400g,1,180
    2024-02-03,ヨーグルト,,,-10
    """
  report = """
    Your prices rose 1.2% from 2024-01 to 2024-02.

    Month    Spent  Items  Index  12 months  Change  Prices  Quantity  Other
    2024-01  2,410      3  100.0                  0       0         0      0
    2024-02  2,420      3  101.2                +10     +29       -19      0

    {january_legend}

    No package was seen to shrink.
    """
  expect_report(rows, "--discounts", report)
}

test "--why sees the discounts, and takes no notice of their categories" with scenarios {
  ledger_text = """
    date,item,size,count,yen,費目
    2024-01-06,米,5kg,1,2000,主食
    2024-01-06,豚こま,500g,1,1000,肉
    2024-01-06,豚こま,,,-300,値引
    2024-01-06,牛乳,1L,2,400,乳卵
    2024-01-25,電気,,,8000,光熱
    2025-01-04,米,5kg,1,3000,主食
    2025-01-04,米,,,-200,値引
    2025-01-04,豚こま,500g,2,2000,肉
    2025-01-04,牛乳,1L,2,400,乳卵
    2025-01-25,電気,,,8600,光熱
    """
  report = """
    Your prices rose 36.1% from 2024 to 2025.

    Months  Change  Prices  Quantity  Other
    1       +2,700  +1,378      +722   +600

    Category  Points
    主食      +23.32
    肉        +12.75
    Total     +36.07

    Item    Unit  Category  Unit price  Points
    米      g     主食          +40.0%  +23.32
    豚こま  g     肉            +42.9%  +12.75
    Total                               +36.07

    Points are parts of the percentage change in your prices.
    """
  expect_output(ledger_text, "--why 2024..2025 --discounts", report)
}

test "a package that shrank is shown at its prices after discounts" with scenarios {
  rows = """
    2024/1/5,牛乳,1L,1,220
    2024/1/5,牛乳,1L,1,220
    2024/1/5,牛乳,,,-40
    2024/2/5,牛乳,900ml,1,220
    2024/2/5,牛乳,,,-10
    """
  with_tool(() => {
    expect run_on(rows, "--discounts").stdout
      .ends_with("2024-02-05  牛乳  1,000 ml for ¥200  900 ml for ¥210      +16.7%\n")
  })
}

test "--discounts takes no value, and everything else is refused in the same words" with scenarios {
  with_tool(() => {
    expect run_command("--discounts ledger.csv") == run_command("ledger.csv")
    expect_refusal(three_years(), "--discounts=yes", "--discounts")
    for (rows, arguments) in [
      (three_years(), "--base 2023-08"),
      (three_years(), "--top 3"),
      (three_years(), "--why 2021..2022"),
      (three_years(), "no-such-file"),
      ("{three_years()}soon,milk,,,-10\n2022-01-05,milk,,,-0.5\n", ""),
      ("{three_years()}2022-01-05,milk,big,,-10\n", "--why 2022..2023"),
    ] {
      without = run_on(rows, arguments)
      expect without.exit_code != 0
      expect run_on(rows, "--discounts {arguments}") == without
    }
  })
}

test "a dozen or a case of cans is refused, and isn't read as one can" with scenarios {
  with_tool(() => {
    for size in ["350ml×1ダース", "350ml×1ケース"] {
      rows = "2024-01-10,beer,350ml,12,2400\n2024-02-10,beer,{size},1,2400\n"
      expect run_on(rows, "--min-shared 1") == CommandResult {
        exit_code: 1,
        stderr: "price-index: line 3: size should be like 500g, 1.5L, 10個 or 45g×3, not \"{size}\"\n",
      }
    }
  })
}

test "キロ, wave dashes, zero-width spaces and cubic meters are all compared" with scenarios {
  rows = """
    2024-01-05,米,5kg,1,2000
    2024-01-05,お〜いお茶,2L,2,300
    2024-01-05,ビール,350ml×6缶,1,1200
    2024-01-05,納豆,45g×3パック,1,100
    2024-01-25,ガス,20㎥,1,4000
    2024-02-05,米,5キロ,1,2400
    2024-02-05,お～いお茶,2L,2,330
    2024-02-05,ビール,350ml×6本,1,1260
    2024-02-05,納\u{200b}豆,45g×3,1,108
    2024-02-25,ガス,25m3,1,5300
    """
  report = """
    Your prices rose 9.5% from 2024-01 to 2024-02.

    Months  Change  Prices  Quantity  Other
    1       +1,798    +815      +983      0

    Item        Unit  Unit price  Points
    米          g         +20.0%   +4.95
    ガス        m3         +6.0%   +3.32
    ビール      ml         +5.0%   +0.75
    お〜いお茶  ml        +10.0%   +0.37
    納豆        g          +8.0%   +0.10
    Total                          +9.49

    Points are parts of the percentage change in your prices.
    """
  expect_report(rows, "--why 2024-01..2024-02", report)
}

// Each is an item, its category and the ways to write its size.
const spelled: List<(Str, Str, Str)> = [
  ("米", "主食", "5kg|5キロ|5ｷﾛ|5000g|2.5キロ×2袋"),
  ("お~いお茶", "飲み物~", "2L"),
  ("gas bill", "光熱", "20m3|20㎥|20m³|20 M3|２０ｍ３"),
  ("ガーゼ", "", "3m2|3㎡|3m²|1.5㎡×2枚"),
]

// Uses any wave dash, and puts zero-width spaces anywhere, even beside a blank or a voicing mark.
fn respelled(edit rng: random.Rng, name: Str) -> Text {
  var written = ""
  for c in " {name.replace("ガ", "ｶﾞ")} ".char_list() {
    written.add(one_of(edit rng, ["", "", "", "\u{200b}", "\u{feff}"]))
    if c == '~' { written.add(one_of(edit rng, ["~", "〜", "～"])) } else { written.push_char(c) }
  }

  written
}

// The first month's names are always plain, since those are the ones that are shown.
fn ledger_spelled(prices: random.Rng, edit rng: random.Rng, is_plain: Bool) -> Text {
  var text = "item,date,size,count,yen,category\n", yen = copy prices
  for month in 1..=4 {
    for (item, category, sizes) in spelled {
      [bought, discounted, kind] = [item, item, category].map(name => if is_plain or month == 1 {
        "{name}"
      } else {
        respelled(edit rng, name)
      }) else panic("there are three")

      size = if is_plain { sizes.cut('|').0 } else { one_of(edit rng, sizes.split('|').list()) }
      text.add("{bought},2024/{month}/1,{size},1,{yen.between(500, 900)},{kind}\n")
      text.add("{discounted},2024/{month}/1,,,-{yen.between(1, 99)},\n")
    }
  }

  text
}

test "no report depends on how a name or a unit is spelled" with scenarios {
  with_tool(() => {
    for seed in 0..30 {
      var rng = random.new(seed)
      plain = ledger_spelled(random.new(seed), edit rng, is_plain: true)
      varied = ledger_spelled(random.new(seed), edit rng, is_plain: false)
      for arguments in ["", "--discounts", "--why 2024-01..2024-04 --discounts"] {
        report = run_command(arguments, input: plain)
        expect report.exit_code == 0
        expect run_command(arguments, input: varied) == report
      }
    }
  })
}

test "a name of nothing but zero-width spaces is blank" with scenarios {
  with_tool(() => {
    for yen in [200, 0] {
      refused = run_on("2024-01-05,milk,1L,1,200\n2024-01-05,\u{200b} \u{feff},1L,1,{yen}\n")
      expect refused.exit_code == 1 and refused.stderr.contains("line 3: item")
    }
  })
}
