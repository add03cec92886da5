// These tests run the real main on a simulated machine.
import server/scenarios { CommandResult, run_command }

const header = "date,item,size,count,yen\n"

fn run_on(rows: Str, arguments: Str = "") -> CommandResult {
  run_command(arguments, input: "{header}{rows}")
}

fn with_tool(scene: fn()) {
  ledger_file = "{header}2024-01-05,milk,1L,1,210\n"
  scenarios.run(main, autostart: false, files: [("ledger.csv", ledger_file.bytes)], scene)
}

test "months are added up in order, with discounts and rows that have no size" with scenarios {
  rows = """
    2024-03-01,rice,5kg,1,2180
    2023-12-31,milk,1L,2,420
    2024-03-31,coupon,,,-100
    2024-03-15,gas,,,8000
    """
  with_tool(() => {
    expect run_on(rows).stdout == "Month     Spent\n2023-12     420\n2024-03  10,080\n"
  })
}

test "a total beyond 64 bits is still exact" with scenarios {
  with_tool(() => {
    expect run_on("2024-01-05,,,,9223372036854775807\n".repeat(3)).stdout
      .contains("27,670,116,110,564,327,421")
  })
}

test "a ledger with mistakes gets no report" with scenarios {
  with_tool(() => {
    expect run_on("2024-01-05,milk,1L,1,210\nsoon,milk,1L,1,210\n2024-01-05,milk,1L,1,?\n")
      == CommandResult {
        exit_code: 1,
        stderr: """
          price-index: line 3: date should be like 2024-01-05, not "soon"
          price-index: line 4: yen should be like 1280 or -50, not "?"

          """,
      }
  })
}

test "the ledger can be a file" with scenarios {
  with_tool(() => {
    expect run_command("ledger.csv").stdout.contains("2024-01")
    expect run_command("x")
      == CommandResult { exit_code: 2, stderr: "price-index: \"x\": no such file or folder\n" }
    expect run_command("--help").stdout.contains("usage")
  })
}
