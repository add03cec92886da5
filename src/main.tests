// The command's input, options and mistakes. The tests of its reports are in end_to_end/.
import server/scenarios { CommandResult, run_command }
import ./end_to_end/ledgers { three_years }
import ./end_to_end/tool { january_legend, run_on, with_tool }

test "a ledger with mistakes gets no report" with scenarios {
  with_tool(() => {
    expect run_on("2024-01-05,milk,1L,1,210\nsoon,milk,1L,1,210\n2024-01-05,milk,1L,1,?\n")
      == CommandResult {
        exit_code: 1,
        stderr: """
          price-index: line 3: date should be like 2024-01-05, not "soon"
          price-index: line 4: yen should be like 1280 or -50, not "?"

          """,
      }
  })
}

test "the ledger can be a file" with scenarios {
  with_tool(() => {
    expect run_command("ledger.csv").stdout.contains("2024-01")
    expect run_command("x")
      == CommandResult { exit_code: 2, stderr: "price-index: \"x\": no such file or folder\n" }
    expect run_command("--help").stdout.contains("usage")
  })
}

test "--min-shared decides what's too few, and --base has to be rated" with scenarios {
  with_tool(() => {
    expect not run_on(three_years(), "--min-shared 1").stdout.contains("unrated")
    expect run_on(three_years(), "--min-shared 0").exit_code == 2
    expect run_on(three_years(), "--base 2023-08") == CommandResult {
      exit_code: 2,
      stderr: "price-index: --base: 2023-08 shares too few items to be rated\n",
    }

    expect run_on(three_years(), "--base 2020-01") == CommandResult {
      exit_code: 2,
      stderr: "price-index: --base: the ledger has no entries in 2020-01\n",
    }
  })
}

test "a file that a Japanese spreadsheet saved is read as it is" with scenarios {
  lines = [
    "\u{feff}金額,メモ,品名,日付,数量,内容量",
    "\"￥2,180\",\"特売, 西友\",米,2024年1月5日,,５㎏",
    "420円,,牛乳,2024/1/5,２,1000cc",
    "250,\"一行目\n二行目\",卵,2024/1/6,1,10個入り",
    ",,,,,",
    "△50,,ポイント,2024/1/31,,",
    "\"2,398\",,米,2024.2.5,1,5000g",
    "630,,牛乳,2024-02-05,3,1L",
    "275,,卵,2024/2/6,1,10pcs",
    "\"¥8,000\",,ガス,2024/2/27,,",
  ]
  report = """
    Your prices rose 8.2% from 2024-01 to 2024-02.

    Month     Spent  Items  Index  12 months  Change  Prices  Quantity   Other
    2024-01   2,800      3  100.0                  0       0         0       0
    2024-02  11,303      3  108.2             +8,503    +251      +202  +8,050

    {january_legend}

    No package was seen to shrink.
    """
  with_tool(() => {
    scenarios.write_file("家計簿.csv", lines.map(line => "{line}\r\n").join(""))
    expect run_command("家計簿.csv") == CommandResult { exit_code: 0, stdout: "{report}\n" }
  })
}
