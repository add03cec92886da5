// The command's input, options and mistakes. The tests of its reports are in end_to_end/.
import server/scenarios { CommandResult, run_command }
import ./end_to_end/ledgers { three_years }
import ./end_to_end/tool { run_on, with_tool }

test "a ledger with mistakes gets no report" with scenarios {
  with_tool(() => {
    expect run_on("2024-01-05,milk,1L,1,210\nsoon,milk,1L,1,210\n2024-01-05,milk,1L,1,?\n")
      == CommandResult {
        exit_code: 1,
        stderr: """
          price-index: line 3: date should be like 2024-01-05, not "soon"
          price-index: line 4: yen should be like 1280 or -50, not "?"

          """,
      }
  })
}

test "the ledger can be a file" with scenarios {
  with_tool(() => {
    expect run_command("ledger.csv").stdout.contains("2024-01")
    expect run_command("x")
      == CommandResult { exit_code: 2, stderr: "price-index: \"x\": no such file or folder\n" }
    expect run_command("--help").stdout.contains("usage")
  })
}

test "--min-shared decides what's too few, and --base has to be rated" with scenarios {
  with_tool(() => {
    expect not run_on(three_years(), "--min-shared 1").stdout.contains("unrated")
    expect run_on(three_years(), "--min-shared 0").exit_code == 2
    expect run_on(three_years(), "--base 2023-08") == CommandResult {
      exit_code: 2,
      stderr: "price-index: --base: 2023-08 shares too few items to be rated\n",
    }

    expect run_on(three_years(), "--base 2020-01") == CommandResult {
      exit_code: 2,
      stderr: "price-index: --base: the ledger has no entries in 2020-01\n",
    }
  })
}
