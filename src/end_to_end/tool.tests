// Runs the real main on a simulated machine, for src/main.tests and the tests in this folder.
import server/scenarios { CommandResult, run_command }
import ../main
import ../samples { header }

pub fn with_tool(scene: fn()) {
  ledger_file = "{header}2024-01-05,milk,1L,1,210\n"
  scenarios.run(main.main, autostart: false, files: [("ledger.csv", ledger_file.bytes)], scene)
}

pub fn run_on(rows: Str, arguments: Str = "") -> CommandResult {
  run_command(arguments, input: "{header}{rows}")
}

pub fn headline(rows: Str, arguments: Str = "") -> Text {
  run_on(rows, arguments).stdout.lines()[0]
}

pub fn expect_report(rows: Str, arguments: Str, report: Str) {
  expect_output("{header}{rows}", arguments, report)
}

pub fn expect_output(ledger_text: Str, arguments: Str, report: Str) {
  with_tool(() => {
    expect run_command(arguments, input: ledger_text)
      == CommandResult { exit_code: 0, stdout: "{report}\n" }
  })
}

pub fn expect_refusal(rows: Str, arguments: Str, option: Str) {
  refused = run_on(rows, arguments)
  expect (refused.exit_code, refused.stdout) == (2, "")
  expect refused.stderr.lines()[0].contains(option)
}

pub const january_legend = """
  The index is 100 in 2024-01. Change is the yen spent above that month, in three parts:
  Prices is from paying more for each unit, Quantity is from buying more, and Other is
  from entries that have no unit price.
  """
