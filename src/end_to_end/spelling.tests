// The ways to write a name or a size.
import random
import server/scenarios { CommandResult, run_command }
import ../samples { one_of }
import ./tool { expect_report, run_on, with_tool }

// Each is an item, its category and the ways to write its size.
const spelled: List<(Str, Str, Str)> = [
  ("米", "主食", "5kg|5キロ|5ｷﾛ|5000g|2.5キロ×2袋"),
  ("お~いお茶", "飲み物~", "2L"),
  ("gas bill", "光熱", "20m3|20㎥|20m³|20 M3|２０ｍ３"),
  ("ガーゼ", "", "3m2|3㎡|3m²|1.5㎡×2枚"),
]

// Uses any wave dash, and puts zero-width spaces anywhere, even beside a blank or a voicing mark.
fn respelled(edit rng: random.Rng, name: Str) -> Text {
  var written = ""
  for c in " {name.replace("ガ", "ｶﾞ")} ".char_list() {
    written.add(one_of(edit rng, ["", "", "", "\u{200b}", "\u{feff}"]))
    if c == '~' { written.add(one_of(edit rng, ["~", "〜", "～"])) } else { written.push_char(c) }
  }

  written
}

// The first month's names are always plain, since those are the ones that are shown.
fn ledger_spelled(prices: random.Rng, edit rng: random.Rng, is_plain: Bool) -> Text {
  var text = "item,date,size,count,yen,category\n", yen = copy prices
  for month in 1..=4 {
    for (item, category, sizes) in spelled {
      [bought, discounted, kind] = [item, item, category].map(name => if is_plain or month == 1 {
        "{name}"
      } else {
        respelled(edit rng, name)
      }) else panic("there are three")

      size = if is_plain { sizes.cut('|').0 } else { one_of(edit rng, sizes.split('|').list()) }
      text.add("{bought},2024/{month}/1,{size},1,{yen.between(500, 900)},{kind}\n")
      text.add("{discounted},2024/{month}/1,,,-{yen.between(1, 99)},\n")
    }
  }

  text
}

test "キロ, wave dashes, zero-width spaces and cubic meters are all compared" with scenarios {
  rows = """
    2024-01-05,米,5kg,1,2000
    2024-01-05,お〜いお茶,2L,2,300
    2024-01-05,ビール,350ml×6缶,1,1200
    2024-01-05,納豆,45g×3パック,1,100
    2024-01-25,ガス,20㎥,1,4000
    2024-02-05,米,5キロ,1,2400
    2024-02-05,お～いお茶,2L,2,330
    2024-02-05,ビール,350ml×6本,1,1260
    2024-02-05,納\u{200b}豆,45g×3,1,108
    2024-02-25,ガス,25m3,1,5300
    """
  report = """
    Your prices rose 9.5% from 2024-01 to 2024-02.

    Months  Change  Prices  Quantity  Other
    1       +1,798    +815      +983      0

    Item        Unit  Unit price  Points
    米          g         +20.0%   +4.95
    ガス        m3         +6.0%   +3.32
    ビール      ml         +5.0%   +0.75
    お〜いお茶  ml        +10.0%   +0.37
    納豆        g          +8.0%   +0.10
    Total                          +9.49

    Points are parts of the percentage change in your prices.
    """
  expect_report(rows, "--why 2024-01..2024-02", report)
}

test "no report depends on how a name or a unit is spelled" with scenarios {
  with_tool(() => {
    for seed in 0..30 {
      var rng = random.new(seed)
      plain = ledger_spelled(random.new(seed), edit rng, is_plain: true)
      varied = ledger_spelled(random.new(seed), edit rng, is_plain: false)
      for arguments in ["", "--discounts", "--why 2024-01..2024-04 --discounts"] {
        report = run_command(arguments, input: plain)
        expect report.exit_code == 0
        expect run_command(arguments, input: varied) == report
      }
    }
  })
}

test "a name of nothing but zero-width spaces is blank" with scenarios {
  with_tool(() => {
    for yen in [200, 0] {
      refused = run_on("2024-01-05,milk,1L,1,200\n2024-01-05,\u{200b} \u{feff},1L,1,{yen}\n")
      expect refused.exit_code == 1 and refused.stderr.contains("line 3: item")
    }
  })
}

test "a dozen or a case of cans is refused, and isn't read as one can" with scenarios {
  with_tool(() => {
    for size in ["350ml×1ダース", "350ml×1ケース"] {
      rows = "2024-01-10,beer,350ml,12,2400\n2024-02-10,beer,{size},1,2400\n"
      expect run_on(rows, "--min-shared 1") == CommandResult {
        exit_code: 1,
        stderr: "price-index: line 3: size should be like 500g, 1.5L, 10個 or 45g×3, not \"{size}\"\n",
      }
    }
  })
}
