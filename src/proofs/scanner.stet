// Shows that what the scanner reads from a cell's word is what ./any_row reads from the cell.
part of scanner

spec fn spells_signed(word: u64, amount: Int) -> Bool {
  spells_whole(word, amount)
    or (words.size_of(word) < 8
      and words.byte_of(word, 0) == '-'
      and words.spells(word >> 8, words.size_of(word) - 1, -amount))
}

proof fn digits_agree(word: u64, digits: [u8]) {
  require digits.size <= 8
  require every at in 0..digits.size {
    words.byte_of(word, at) == digits[at] and '0' <= digits[at] <= '9'
  }

  decreases digits.size
  claim words.decimal(word, digits.size) == value_of_digits(digits, 10) < Int(10).power(digits.size)

  if digits.size > 0 { digits_agree(word, digits[..digits.size - 1]) }
}

proof fn signed_number_is_right(word: u64, cell: [u8], amount: Int) {
  require holds(word, cell), spells_signed(word, amount)
  claim any_row.simple_yen(cell) == amount

  prove words.size_of(word) == cell.size

  if spells_whole(word, amount) {
    digits_agree(word, cell)
  } else {
    prove every at in 0..7 { words.byte_of(word >> 8, at) == words.byte_of(word, at + 1) }
    digits_agree(word >> 8, cell[1..])
  }
}

// `month` is how the dates in `when` begin, and `day_count` is its length.
spec fn is_month(month: u64, day_count: u64, when: time.YearMonth) -> Bool {
  opaque
  mark = words.byte_of(month, 4)
  (first, second) = (words.byte_of(month, 5), words.byte_of(month, 6))
  day_count == time.month_length(when.year, when.month)
    and words.spells(month, 4, when.year)
    and (mark == '/' or mark == '-' or mark == '.')
    and words.is_digit(first)
    and if words.is_digit(second) {
      words.byte_of(month, 7) == mark and when.month == 10 * (first - '0') + second - '0'
    } else {
      second == mark and when.month == first - '0'
    }
}

proof fn month_has_bytes(word: u64) {
  claim words.month_size(word) == if words.is_digit(words.byte_of(word, 6)) { 8 } else { 7 }
  claim every at in 0..8 {
    at >= words.month_size(word) or words.byte_of(month_of(word), at) == words.byte_of(word, at)
  }
}

proof fn date_names_its_month(word: u64, cell: [u8], date: time.Date) {
  require holds(word, cell), any_row.simple_date(cell) == date
  claim is_month(month_of(word), u64(date.year_month().last_day().day), date.year_month())

  month_has_bytes(word)
  digits_agree(month_of(word), cell[..4])
  unfold value_of_digits(cell[5..7], 10) 3
}

proof fn date_is_in_month(word: u64, later: u64, cell: [u8], day_count: u64, when: time.YearMonth) {
  require holds_date(word, later, cell), is_month(month_of(word), day_count, when)
  require 1 <= words.day(word, later) <= day_count
  claim any_row.simple_date(cell) is some(date) and date.year_month() == when

  month_has_bytes(word)
  prove words.byte_of(month_of(word), 6) == words.byte_of(word, 6)
  size = Int(words.month_size(word))
  prove cell.size >= size
  prove words.size_of(later) == cell.size - 3 and size < cell.size <= size + 2
  digits_agree(month_of(word), cell[..4])
  prove cell[5..size - 1].parse_digits(10) == when.month by {
    unfold value_of_digits(cell[5..size - 1], 10) 3
  }

  prove cell[size..].parse_digits(10) == Int(words.day(word, later))
}

proof fn row_is_right(
  scanner: Scanner,
  lanes: Lanes,
  row: Int,
  window: [u8],
  batch: Batch,
  amount: Int,
) {
  require 0 <= row < most_rows, lanes.has(row, window, batch, scanner.layout)
  require scanner.is_in_open_month(lanes, row), spells_signed(lanes.yen[row], amount)
  claim spending_at(row, window, batch, scanner.layout)
    == [spending.Row { when: scanner.part.open_month(), yen: amount }]

  date = batch.text(window, row, scanner.layout.positions[0])
  yen = batch.text(window, row, scanner.layout.positions[4])
  when = scanner.part.open_month()
  date_is_in_month(lanes.dates[row], lanes.date_ends[row], date, scanner.day_count, when)
  signed_number_is_right(lanes.yen[row], yen, amount)
}

// `names` is the part's.
spec fn is_known(label: labels.Label, names: [Name]) -> Bool {
  (size, product) = (Int(label.shape >> 56), Int(label.meaning.product))
  label.shape == 0
    or (size <= labels.longest
      and product < names.size
      and name_for(label.name[..size], label.shape & words.mask(7)) == names[product])
}

proof fn key_names_the_row(lanes: Lanes, row: Int, window: [u8], batch: Batch, layout: Layout) {
  require 0 <= row < most_rows, lanes.has(row, window, batch, layout), window.size == window_size

  spec (start, size) = (Int(lanes.items[row] & 0xffff), Int(lanes.items[row] >> 16))
  claim lanes.has_read_shape(row) and lanes.has_read_yen(row)
  claim if lanes.purchases[row] != 0 {
    name_at(row, window, batch, layout)
      == name_for(window[start..start + size], lanes.shapes[row] & words.mask(7))
  }
}

// The packed purchase is the one on this row, which is in the open month.
spec fn Scanner.is_row(self, usual: Packed, row: Int, window: [u8], batch: Batch) -> Bool {
  (when, names) = (@part.open_month(), @part.names())
  @part.when is not none
    and pages.product_of(usual) < names.size
    and spending_at(row, window, batch, @layout) == [journal_parts.usual_row(when, usual)]
    and is_from_row(journal_parts.usual_bought(when, names, usual), row, window, batch, @layout)
}

// The same for a run of rows, from `first` on.
spec fn Scanner.are_rows(self, ready: [Packed], first: Int, window: [u8], batch: Batch) -> Bool {
  (every at, usual in ready { @is_row(usual, first + at, window, batch) })
    and spending_before(first + ready.size, window, batch, @layout)
      == spending_before(first, window, batch, @layout)
        + ready.map(usual => journal_parts.usual_row(@part.open_month(), usual))
}
