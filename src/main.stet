// price-index [LEDGER]
//
// Reads a household ledger, and reports how much the household's own prices have risen.
import cli
import io
import system
import ./ledger
import ./report
import ./spending

// Measures a household's own inflation, from a CSV ledger with the columns date, item, size, count
// and yen. Reads standard input if there's no LEDGER.
data Options { file: cli.File? }

Options is cli.Cli { file as "LEDGER" }

// Prints the message on standard error, and returns the exit code.
fn complain(exit_code: u8, message: Str) -> u8 {
  io.report(exit_code, "price-index: {system.unquoted_line(message)}")
}

fn main() -> u8 {
  options = cli.read<Options>("price-index") catch e { return cli.report(e) }
  input = io.reader_or_stdin(options.file?.path()).read_all() catch e { return complain(2, "{e}") }
  entries = ledger.parse(input) catch mistakes {
    for message in mistakes.messages { _ = complain(1, message) }
    return 1
  }

  output = report.text(spending.by_month(entries))
  io.with_stdout(add => add(output)) catch e { return complain(3, "the report is incomplete: {e}") }
  0
}
