import random
import system { FakeDisk }
import ./samples { expect_journal_of, one_of }

// Writes a cell in another way that means the same, or as it is.
fn respelled(edit rng: random.Rng, column: Size, cell: Str) -> Text {
  match (rng.below(12), column) {
    (0, _) => "\"{cell}\""
    (1, _) => " {cell}　"
    (2, _) => "{" ".repeat(40)}{cell}"
    (3, _) => cell.replace("1", "１")
    (4 | 5, 0) => cell.replace("-0", "-").replace("-", "/")
    (6, 0) => "{cell.replace_first("-", "年").replace("-", "月")}日"
    (4, 1) => "国産の{"とても".repeat(rng.below(4))}{cell}"
    (4, 4) => "\"¥{cell.to_int()?.with_commas() else cell}\""
    (5, 4) => "{cell.replace("-", "△")}円"
    else => cell
  }
}

// Has its columns in any order, a column of notes, blank rows, and either kind of line ending.
fn sound_ledger(edit rng: random.Rng, notes: [Str]) -> Text {
  var order = [0, 1, 2, 3, 4, 5], lines = List<Text>()
  rng.shuffle(edit order)
  lines.push(order.map(at => "{["日付", "Item", "size", "個数", "yen", "店"][at]}").join(","))
  is_tidy = rng.chance(0.3)
  for row in samples.odd_rows(edit rng).lines() {
    cells = row.split(',').list() + [one_of(edit rng, notes)]
    lines.push(
      order
        .map(at => if is_tidy or at == 5 {
          "{cells[at]}"
        } else {
          respelled(edit rng, at, cells[at])
        })
        .join(",")
    )
    if rng.chance(0.03) { lines.push(one_of(edit rng, ["", ",,,,,", " ,\"\",,　,,"])) }
  }

  ending = one_of(edit rng, ["\n", "\r\n"])
  "{one_of(edit rng, ["", "\u{feff}"])}{lines.join(ending)}{one_of(edit rng, ["", ending])}"
}

const one_line_notes: List<Str> = ["", "西友", "西友", "西友", "\u{feff}", "\"a, \"\"b\"\"\""]

fn scan_bytes(text: [u8], plan: Plan) -> Journal? {
  scan(text.size, plan, (at, edit piece) => piece.copy_from(text[at..at + piece.size]))
}

// A piece has room for the longest row.
fn any_plan(edit rng: random.Rng) -> Plan {
  Plan {
    core_count: rng.between(1, 4),
    share_size: [40, 700, 20_000][rng.below(3)] + rng.below(100),
    piece_size: [1200, 2000, 60_000][rng.below(3)] + rng.below(100),
  }
}

test "a sound ledger is scanned as the plain reader reads it, however the work is divided" (
  seed: u32,
) {
  var rng = random.new(seed)
  text = sound_ledger(edit rng, one_line_notes + ["long".repeat(200)[..]])
  scanned = scan_bytes(text, any_plan(edit rng)) else panic("it gave up")
  expect_journal_of(scanned, ledger.parse(text).entries)
}

test "so it is when the cores take their shares in any order" {
  var rng = random.new(1)
  text =
    "date,item,size,count,yen\n" + samples.odd_rows(edit rng).lines().first_items(30).join("\n")
  simulate(only: [], () => {
    scanned = scan_bytes(text, Plan { core_count: 3, share_size: 100 }) else panic("it gave up")
    expect_journal_of(scanned, ledger.parse(text).entries)
  })
}

test "a line break in a quoted cell is never taken for the end of a row" (seed: u32) {
  var rng = random.new(seed)
  text = sound_ledger(edit rng, ["", "\"a\nb\"", "\"\n,,,,,\n\"", "\"{"a\n".repeat(200)}\""])
  plan = any_plan(edit rng)
  whole = scan_bytes(text, Plan { ..plan, share_size: text.size }) else panic("it gave up")
  expect_journal_of(whole, ledger.parse(text).entries)
  if scan_bytes(text, plan) is some(in_shares) {
    expect_journal_of(in_shares, ledger.parse(text).entries)
  }
}

// Read from the line break in a note, the rest of this ledger looks like sound rows too.
test "a note that looks like a row is never added to a month, wherever a share starts" {
  row = "2024/1/1,gas,,,5,\"\n2000/1/1,gas,,,1,\"\n"
  text = "date,item,size,count,yen,note\n{row.repeat(6)}"
  plan = Plan { core_count: 1, share_size: each(1..text.size) }
  if scan_bytes(text, plan) is some(scanned) {
    expect_journal_of(scanned, ledger.parse(text).entries)
  }
}

test "a file that's shorter than it said isn't scanned"
    with Fs, Disk, FileInfo, FileControl = FakeDisk.new() {
  io.save("ledger.csv", "date,item")
  var piece = List<u8>.filled(5, 0)
  file = io.open("ledger.csv")
  read_fully(file, 4, edit piece)
  expect piece == ",item"
  expect read_fully(file, 5, edit piece) fails GaveUp {}
}

fn damaged_ledger(edit rng: random.Rng) -> List<u8> {
  var text = sound_ledger(edit rng, one_line_notes).into_bytes()
  at = rng.below(text.size)
  byte = one_of(edit rng, [",", "\"", "\r", "\n", " ", "0", ":", "-", "\u{0}", "あ"]).bytes[0]
  match rng.below(4) {
    0 => text[at] = byte
    1 => text.insert(at, byte)
    2 => text.push(byte)
    else => text.truncate(at)
  }

  text
}

test "the scanner never accepts a damaged ledger that the plain reader refuses" (seed: u32) {
  var rng = random.new(seed)
  text = damaged_ledger(edit rng)
  if scan_bytes(text, any_plan(edit rng)) is some(scanned) {
    expect_journal_of(scanned, ledger.parse(text).entries)
  }
}

test "a ledger that the scanner gives up on is still read, if it's sound" {
  text = "\ndate,item,size,count,yen\n2024-01-05,milk,1L,1,210\n"
  expect scan_bytes(text, Plan { core_count: 1, share_size: 100 }) is none
  expect_journal_of(from_bytes(text), ledger.parse(text).entries)
}

test "a row that's longer than a piece is left to the plain reader" {
  item = "m".repeat(each(65_500..65_520))
  text = "date,item,size,count,yen\n2024-01-05,{item},1L,1,210{each("", "\n")}"
  expect_journal_of(from_bytes(text), ledger.parse(text).entries)
}

// The first rows teach the scanner a month and a product, so that the last takes its quickest path.
fn expect_last_row_read_plainly(row: Str) {
  text = "date,item,size,count,yen\n2023/2/1,ham,5g,1,100\n2023/2/1,ham,5kg,1,100\n{row}\n{row}\n"
  scanned = scan_bytes(text, Plan { core_count: 1, share_size: text.size })
  sheet = ledger.parse(text) catch _ {
    expect scanned is none
    return
  }

  expect_journal_of(scanned else panic("it gave up"), sheet.entries)
}

fn expect_each_read_plainly(before: Str, cells: Str, after: Str) {
  for cell in cells.split('|') { expect_last_row_read_plainly("{before}{cell}{after}") }
}

test "a cell that's nearly in its commonest form is read or refused as the plain reader does it" {
  yen = each(100, 0, -1)
  expect_each_read_plainly(
    "2023/",
    "2/28|2/29|2/0|2/|2/09|2/009|2/1x|2/1日|13/1",
    ",ham,5g,1,{yen}",
  )
  items = "| |Ham|ham\u{0}|{"h".repeat(32)}|{"h".repeat(33)}"
  expect_each_read_plainly("2023/2/2,", items, ",5g,1,{yen}")
  sizes = "0g|05g|5|5 g|5g\u{0}|65kg|66kg|65535g|65536g|5.0g|1.5kg|5０g|5g×3|5gx3|5g*0|5㎏|1234567g"
  expect_each_read_plainly("2023/2/2,ham,", sizes, ",1,{yen}")
  expect_each_read_plainly("2023/2/2,ham,", "5gx3p|5gx3q|5gx3本|5gx3箱|5g×1ダース", ",1,{yen}")
  expect_each_read_plainly(
    "2023/2/2,ham,",
    "5キロ|66キロ|20m3|20㎥|20m³|2²m2|20m4|5m2x3",
    ",1,{yen}",
  )
  expect_each_read_plainly("2023/2/2,", "\u{200b}|\u{feff}|h\u{200b}am", ",5g,1,{yen}")
  expect_each_read_plainly("2023/2/2,ham,5g,", "|0|9|:|/|10|1 ", ",{yen}")
  amounts = "|-|-0|--1|+1|007|2097151|2097152|-123456|-1234567|12345678|123456789"
  for size in ["5g", ""] {
    expect_each_read_plainly("2023/2/2,ham,{size},1,", amounts, "")
  }
}

test "items are told apart when they differ only in the middle, and crowd one slot" {
  rows = List.filled_by(60, at => "2024/1/1,the same {at % 20 + 10} the same,1g,1,{at + 1}\n")
  text = "date,item,size,count,yen\n{rows.join("")}"
  expect_journal_of(
    scan_bytes(text, Plan { core_count: 1, share_size: text.size }) else panic("it gave up"),
    ledger.parse(text).entries,
  )
}

test "a product keeps its first label, even if that's in a long row on a share's last byte" {
  first = "2024/1/1,rice,1g,1,1,\n"
  text = "date,item,size,count,yen,note\n{first}2024/1/1,Ham,1g,1,1,{"x".repeat(70)}\n2024/1/1,ham,1g,1,1,\n"
  simulate(only: [], () => {
    plan = Plan { core_count: 2, share_size: first.size + 1, piece_size: 100 }
    expect_journal_of(scan_bytes(text, plan) else panic("it gave up"), ledger.parse(text).entries)
  })
}
