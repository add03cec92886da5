// price-index [--base YYYY-MM] [--min-shared N] [LEDGER]
//
// Reads a household ledger, and reports how much the household's own prices have risen.
import cli
import io
import system
import time
import ./inflation
import ./ledger
import ./links
import ./reading
import ./report

// Measures a household's own inflation, from a CSV ledger with the columns date, item, size, count
// and yen. Reads standard input if there's no LEDGER.
data Options {
  file: cli.File?,
  base: time.YearMonth?,  // the month whose index is 100 (default: the first that's rated)
  min_shared: links.MinShared = 3,  // how many items two months must share to be compared
}

Options is cli.Cli { file as "LEDGER", base as "--base YYYY-MM" }

// Prints the message on standard error, and returns the exit code.
fn complain(exit_code: u8, message: Str) -> u8 {
  io.report(exit_code, "price-index: {system.unquoted_line(message)}")
}

fn main() -> u8 {
  // A ledger that's been read is measured, with the options that were given.
  claim after reading.journal_of returned _ { inflation.measure called }
  claim before inflation.measure(all, min_shared, base) {
    (any reading.journal_of returned read { identical(read, all) })
      and any cli.read<Options> returned options {
        options.min_shared == min_shared and options.base == base
      }
  }

  // What's measured is reported, unless the output can't be written.
  claim every inflation.measure returned findings {
    result == 3 or (result == 0 and io.printed() == report.text(findings))
  }

  claim if result == 3 { io.with_stdout failed _ }

  options = cli.read<Options>("price-index") catch e { return cli.report(e) }
  all = reading.journal_of(options.file?.path()) catch e {
    match e {
      io.Error(reason) => return complain(2, "{reason}")
      ledger.Mistakes(mistakes) => {
        for message in mistakes.messages { _ = complain(1, message) }
        return 1
      }
    }
  }

  findings = inflation.measure(all, options.min_shared, options.base) catch refusal {
    return match refusal {
      :no_such_base(when) => complain(2, "--base: the ledger has no entries in {when}")
      :unrated_base(when) => complain(2, "--base: {when} shares too few items to be rated")
      :too_large(when) => complain(1, "the figures for {when} are too large to report")
    }
  }

  output = report.text(findings)
  io.with_stdout(add => add(output)) catch e { return complain(3, "the report is incomplete: {e}") }
  0
}
