// Reads a household ledger from CSV.
import csv
import printf
import time
import unicode
import ./measures { Measure }
import ./typed { Positive }

// One row of the ledger. A discount or a refund has negative yen. `label` is its item as it was
// typed.
pub data Entry { date: time.Date, label: Text, yen: Int, goods: Goods? }

// What was bought, for a row that gives a size. `item` is the row's label, tidied.
pub data Goods { item: Text, size: Measure, count: Positive }

// Returns the goods if they have a unit price. They don't if they were free or were returned.
pub fn Entry.priced_goods(self) -> read Goods? {
  if @yen > 0 and @goods is some(goods) { goods } else { none }
}

// Everything that's wrong with a ledger, so that it can all be put right at once.
pub data Mistakes { messages: List<Text> }

type Mistake { message: Text }

// `headings` has the names that a column may have, between spaces.
pub table Column | headings: Str                  | example: Str {
  date           | "date 日付 年月日"             | "2024-01-05"
  item           | "item 品名 品目 商品名"        | "milk"
  size           | "size 内容量 容量"             | "500g, 1.5L, 10個 or 45g×3"
  count          | "count quantity qty 個数 数量" | "2 or 0.5"
  yen            | "yen 金額"                     | "1280 or -50"
}

const category_headings = "category 費目 分類"

// `categories` has each entry's trimmed cell, if the ledger has that column and it was asked for.
pub data Sheet { entries: List<Entry> = [], categories: List<Text>? = none }

pub fn parse(bytes: [u8], with_categories: Bool = false) -> Sheet {
  text = bytes.utf8()
    else fail Mistakes { messages: ["the ledger isn't UTF-8. In Excel, save it as \"CSV UTF-8\""] }
  var sheet = Sheet {}, messages = List<Text>()
  read_rows(text, with_categories, edit sheet, edit messages) catch e {
    messages.push(match e {
      csv.ParseError(broken) => "{broken}"
      Mistake(mistake) => mistake.message
    })
  }

  if not messages.is_empty() { fail Mistakes { messages } }
  sheet
}

// Goes on after a bad cell, but stops at a bad heading or broken CSV.
fn read_rows(text: Str, with_categories: Bool, edit sheet: Sheet, edit messages: List<Text>) {
  var reader = csv.named_reader(text, ',')
  positions = Column.all.map(column => find_column(reader.names, column))
  category_at =
    reader.names.find_where(heading => with_categories and is_one_of(heading, category_headings))
  var categories = List<Text>()
  while reader.next() {
    row = Row { cells: reader.row, positions }
    if row.is_blank() { continue }
    entry = row.entry() catch mistake {
      messages.push("line {reader.line}: {mistake.message}")
      continue
    }

    sheet.entries.push(entry)
    if category_at is some(at) { categories.push(unicode.trim(reader.row[at])) }
  }

  if category_at is not none { sheet.categories = categories }
}

fn is_one_of(heading: Str, names: Str) -> Bool { names.words().has(typed.tidy(heading)) }

// `positions` says which of a row's `width` cells each Column is in.
pub data Layout { width: Size, positions: [Size; 5] }
  where every position in positions { position < width }

// Returns none if there's a mistake in the header.
pub fn layout(header: [u8]) -> Layout? {
  reader = csv.named_reader(try header.utf8(), ',') catch _ { return none }
  var positions: [Size; 5] = [0; 5]
  for column in Column.all {
    positions[Int(column)] = find_column(reader.names, column) catch _ { return none }
  }

  Layout { width: reader.names.size, positions }
}

fn find_column(headings: [Text], column: Column) -> Size {
  matches = headings.map(heading => is_one_of(heading, column.headings))
  names = column.headings.replace(" ", ", ")
  if matches.count(is_match => is_match) > 1 {
    fail Mistake { message: "the first line has more than one of these headings: {names}" }
  }

  matches.find(true)
    else fail Mistake { message: "the first line needs one of these headings: {names}" }
}

// `positions` says which cell each Column is in.
type Row { cells: [Text], positions: [Size] }

fn Row.cell(self, column: Column) -> Str { unicode.trim(@cells[@positions[Int(column)]]) }

fn Row.is_blank(self) -> Bool { Column.all.all(column => @cell(column).is_empty()) }

fn Row.mistake(self, column: Column) -> Mistake {
  found = printf.replace_control_chars(@cell(column))
  Mistake { message: "{column.name} should be like {column.example}, not \"{found}\"" }
}

fn Row.entry(self) -> Entry {
  // Most dates are tidy as they're typed, and tidying makes a copy.
  date =
    typed.date(@cell(:date)) else typed.date(typed.tidy(@cell(:date))) else fail @mistake(:date)
  yen = typed.yen(typed.tidy(@cell(:yen))) else fail @mistake(:yen)
  label = @cell(:item)
  Entry { date, label, yen, goods: if @cell(:size).is_empty() { none } else { @goods(label) } }
}

fn Row.goods(self, label: Str) -> Goods {
  if typed.is_blank_name(label) { fail @mistake(:item) }
  size = measures.parse(typed.tidy(@cell(:size))) else fail @mistake(:size)
  count_text = if @cell(:count).is_empty() { "1" } else { @cell(:count) }
  count = typed.positive(typed.tidy(count_text)) else fail @mistake(:count)
  Goods { item: typed.name(label), size, count }
}
