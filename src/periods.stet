// The two months, or the two years, that `--why` compares.
import time { Year, YearMonth }

pub type Periods = months(YearMonth, YearMonth) | years(Year, Year)

pub Periods is Shown {
  fn text(self) -> Text {
    (from, to) = @names()
    "{from}..{to}"
  }
}

pub Periods is FromText {
  misfit =
    "must be two months or two years, the earlier first, as in 2024-01..2025-01 or 2024..2025"

  fn read(text: Str) -> Periods? {
    (from, some(to)) = text.cut_text("..") else return none
    periods: Periods = if YearMonth.parse(from) is some(month) {
      :months(month, try YearMonth.parse(to))
    } else {
      :years(try read_year(from), try read_year(to))
    }

    if periods.months_apart() > 0 { periods } else { none }
  }
}

fn read_year(text: Str) -> Year? {
  if text.size == 4 { Year.of(try text.parse_digits(10)) } else { none }
}

pub fn Periods.names(self) -> (Text, Text) {
  match self {
    :months(from, to) => ("{from}", "{to}")
    :years(from, to) => (from.zero_pad(4), to.zero_pad(4))
  }
}

pub fn Periods.months_apart(self) -> Int {
  match self {
    :months(from, to) => from.months_until(to)
    :years(from, to) => 12 * (to - from)
  }
}

// Pairs each month of the first period with the one that it's compared with in the second.
pub fn Periods.pairs(self) -> List<(YearMonth, YearMonth)> {
  match self {
    :months(from, to) => [(from, to)]
    :years(from, to) => List.filled_by(
      12,
      at => (YearMonth { year: from, month: at + 1 }, YearMonth { year: to, month: at + 1 }),
    )
  }
}
