// Shows that the lanes have the words that a batch's cells begin with.
part of lanes

// The word has the cell's bytes, as many as fit, and then the byte that ends it.
pub spec fn holds(word: u64, cell: [u8]) -> Bool {
  every at in 0..8 {
    if at < cell.size {
      words.byte_of(word, at) == cell[at] and not words.ends_a_cell(cell[at])
    } else {
      at > cell.size or words.ends_a_cell(words.byte_of(word, at))
    }
  }
}

spec fn is_word_at(word: u64, window: [u8], start: Int) -> Bool {
  0 <= start <= window.size - 8 and word == window.load_le64(start)
}

spec fn Lanes.is_loaded(self, row: Int, window: [u8], batch: Batch, layout: Layout) -> Bool {
  [date, item, size, _, yen] = layout.positions
  0 <= row < most_rows
    and @items[row] & 0xffff == batch.start(row, item)
    and @items[row] >> 16 == batch.start(row, item + 1) - batch.start(row, item) - 1
    and is_word_at(@sizes[row], window, batch.start(row, size))
    and is_word_at(@dates[row], window, batch.start(row, date))
    and is_word_at(@date_ends[row], window, batch.start(row, date) + 3)
    and is_word_at(@yen[row], window, batch.start(row, yen))
}

spec fn Lanes.is_read(self, row: Int) -> Bool {
  @has_read_date(row) and @has_read_yen(row) and @has_read_shape(row)
}

pub spec fn Lanes.has_read_shape(self, row: Int) -> Bool {
  0 <= row < most_rows
    and (@purchases[row] == 0
      or (packed.tag(@purchases[row]) < 32
        and 1 <= @items[row] >> 16 <= labels.longest
        and @shapes[row] >> 56 == @items[row] >> 16
        and @shapes[row] & words.mask(7) == spelling_in(@sizes[row])))
}

spec fn Lanes.has_read_date(self, row: Int) -> Bool {
  0 <= row < most_rows
    and @months[row] == month_of(@dates[row])
    and @days[row] == words.day(@dates[row], @date_ends[row])
}

pub spec fn Lanes.has_read_yen(self, row: Int) -> Bool {
  0 <= row < most_rows
    and (@purchases[row] == 0
      or (packed.yen(@purchases[row]) > 0 and spells_whole(@yen[row], packed.yen(@purchases[row]))))
}

pub spec fn holds_date(word: u64, later: u64, cell: [u8]) -> Bool {
  holds(word, cell) and (cell.size < 3 or holds(later, cell[3..]))
}

pub spec fn Lanes.has(self, row: Int, window: [u8], batch: Batch, layout: Layout) -> Bool {
  opaque
  [date, _, _, _, yen] = layout.positions
  @is_read(row)
    and @is_loaded(row, window, batch, layout)
    and (every position in layout.positions { batch.has_cell(window, row, position) })
    and holds_date(@dates[row], @date_ends[row], batch.text(window, row, date))
    and holds(@yen[row], batch.text(window, row, yen))
}

pub spec fn spells_whole(word: u64, amount: Int) -> Bool {
  opaque
  words.size_of(word) < 8 and words.spells(word, words.size_of(word), amount)
}

pub spec fn month_of(word: u64) -> u64 { word & words.mask(words.month_size(word)) }

pub spec fn spelling_in(word: u64) -> u64 {
  opaque
  words.rest(word, words.size_of(word), words.digit_count(word))
}

proof fn word_holds_cell(word: u64, window: [u8], start: Int, next: Int, skipped: Int) {
  require batches.is_cell(window, start, next), is_word_at(word, window, start + skipped)
  require 0 <= skipped <= batches.text_between(window, start, next).size
  claim holds(word, batches.text_between(window, start, next)[skipped..])
}

proof fn lanes_have_the_row(lanes: Lanes, row: Int, window: [u8], batch: Batch, layout: Layout) {
  require 0 <= row < batch.row_count, batch.is_cut_from(window), batch.width == layout.width
  require lanes.is_loaded(row, window, batch, layout), lanes.is_read(row)
  claim lanes.has(row, window, batch, layout)

  (date, yen) = (layout.positions[0], layout.positions[4])
  word_holds_cell(lanes.yen[row], window, batch.start(row, yen), batch.start(row, yen + 1), 0)
  (start, next) = (batch.start(row, date), batch.start(row, date + 1))
  word_holds_cell(lanes.dates[row], window, start, next, 0)
  if batch.text(window, row, date).size >= 3 {
    word_holds_cell(lanes.date_ends[row], window, start, next, 3)
  }
}
