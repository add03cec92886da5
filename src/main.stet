// price-index [--base YYYY-MM] [--min-shared N] [--discounts] [--why FROM..TO [--top N]] [LEDGER]
//
// Reads a household ledger, and reports how much the household's own prices have risen.
import cli
import io
import system
import time
import ./discounts
import ./inflation
import ./journal { Journal }
import ./ledger { Sheet }
import ./links
import ./periods { Periods }
import ./ranking { Top }
import ./reading
import ./report
import ./why
import ./why_report

// Measures a household's own inflation, from a CSV ledger with the columns date, item, size, count
// and yen. Reads standard input if there's no LEDGER.
data Options {
  file: cli.File?,
  base: time.YearMonth?,  // the month whose index is 100 (default: the first that's rated)
  min_shared: links.MinShared = 3,  // how many items two months must share to be compared
  discounts: Bool,  // take each discount off what was paid for its item that day
  why: Periods?,  // explain the change between two months, or two years, such as 2024..2025
  top: Top?,  // how many items --why lists (default: 10)
}

Options is cli.Cli {
  file as "LEDGER", base as "--base YYYY-MM", why as "--why FROM..TO"
}

// Prints the message on standard error, and returns the exit code.
fn complain(exit_code: u8, message: Str) -> u8 {
  io.report(exit_code, "price-index: {system.unquoted_line(message)}")
}

// Reads the ledger with the plain reader, since only that keeps categories and the name on a
// discount. The monthly report takes no notice of categories, even in sharing out a discount.
fn sheet_for(options: Options) -> Sheet {
  claim if succeeds {
    any ledger.parse(_, with_categories) returned read {
      with_categories == (options.why is not none)
        and if options.discounts {
          any discounts.take_off(written) returned lowered {
            identical(written, read) and identical(result, lowered)
          }
        } else {
          identical(result, read)
        }
    }
  }

  bytes = io.reader_or_stdin(options.file?.path()).read_all()
  written = ledger.parse(bytes, with_categories: options.why is not none)
  if options.discounts { discounts.take_off(written) } else { written }
}

// Uses the fast reader, unless there are discounts to take off.
fn journal_for(options: Options) -> Journal {
  claim if succeeds and options.discounts {
    any sheet_for(given) returned sheet {
      any journal.of(entries) returned made {
        identical(given, options) and identical(entries, sheet.entries) and identical(result, made)
      }
    }
  }

  claim if succeeds and not options.discounts {
    any reading.journal_of returned read { identical(result, read) }
  }

  if not options.discounts { return reading.journal_of(options.file?.path()) }
  journal.of(sheet_for(options).entries)
}

fn report_for(options: Options) -> Text {
  (min_shared, base) = (options.min_shared, options.base)
  periods =
    options.why else return report.text(inflation.measure(journal_for(options), min_shared, base))
  question = why.Question { periods, top: options.top else 10, min_shared, base }
  why_report.text(why.answer(sheet_for(options), question))
}

fn main() -> u8 {
  // A ledger that's been read is measured, or else `--why` is answered from it.
  claim after reading.journal_of returned _ { inflation.measure called }
  claim after ledger.parse(_, with_categories) returned _ {
    if with_categories { why.answer called } else { inflation.measure called }
  }

  // That's done with the options that were given, and `--why` alone chooses between the two.
  claim before inflation.measure(all, min_shared, base) {
    any cli.read<Options> returned options {
      options.why is none
        and options.min_shared == min_shared
        and options.base == base
        and any journal_for(given) returned made {
          identical(given, options) and identical(made, all)
        }
    }
  }

  claim before why.answer(sheet, question) {
    any cli.read<Options> returned options {
      options.why == question.periods
        and (options.top else 10) == question.top
        and options.min_shared == question.min_shared
        and options.base == question.base
        and any sheet_for(given) returned read {
          identical(given, options) and identical(read, sheet)
        }
    }
  }

  // What's found is reported, unless the output can't be written.
  claim every inflation.measure returned findings {
    result == 3 or (result == 0 and io.printed() == report.text(findings))
  }

  claim every why.answer returned answer {
    result == 3 or (result == 0 and io.printed() == why_report.text(answer))
  }

  claim if result == 3 { io.with_stdout failed _ }

  options = cli.read<Options>("price-index") catch e { return cli.report(e) }
  if options.top is not none and options.why is none {
    return cli.report(cli.invalid("price-index", "--top needs --why"))
  }

  output = report_for(options) catch e {
    match e {
      io.Error(reason) => return complain(2, "{reason}")
      ledger.Mistakes(mistakes) => {
        for message in mistakes.messages { _ = complain(1, message) }
        return 1
      }
      inflation.Refusal(refusal) => return match refusal {
        :no_such_base(when) => complain(2, "--base: the ledger has no entries in {when}")
        :unrated_base(when) => complain(2, "--base: {when} shares too few items to be rated")
        :too_large(when) => complain(1, "the figures for {when} are too large to report")
      }
      why.NoRatedPair(unrated) =>
        return complain(2, "--why: {unrated.periods} has no pair of months that are both rated")
    }
  }

  io.with_stdout(add => add(output)) catch e { return complain(3, "the report is incomplete: {e}") }
  0
}
