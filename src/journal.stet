// Keeps a ledger's rows by month, compactly.
//
// Each core writes the rows that it reads into a Part of its own, and the parts are then joined
// into one Journal without moving any purchase.
import parallel
import time { YearMonth }
import ./ledger { Entry }
import ./measures { Unit }
import ./packed { Packed, UsualCount, UsualSize, UsualYen }
import ./products { Paid, Product, Purchase }
import ./spellings { Spellings }
import ./spending { Row, Yen }
import ./typed { Positive }

// The purchases that one part has for one month. A part numbers its products in its own way, and a
// packed purchase's tag is that number times 32, plus the days since the first of the month.
pub data Page { part: Size = 0, usual: List<Packed> = [], unusual: List<(Size, Purchase)> = [] }

simd fn Page.usual_yen(self) -> Yen { @usual.sum(usual => packed.yen(usual)) }

pub fn product_of(usual: Packed) -> Size { packed.tag(usual) / 32 }
pub fn days_into_month(usual: Packed) -> Size { packed.tag(usual) % 32 }

pub type UsualProduct = Int where 0 <= it < 1 << 17

// Completes a purchase whose tag has only its days into the month.
pub fn with_product(usual: Packed, product: UsualProduct) -> Packed {
  usual | packed.with_tag(0, product * 32)
}

type PartMonth { spent: Yen = 0, page: Page = Page {} }

// A run of a month's rows is gathered in `open`, so that its page is allocated once, and exactly.
// The yen of its usual purchases are only added up then. `position` says how far into the ledger
// the rows that are being added are. `rows` has every row that was added.
pub type Part {
  pub position: Size = 0,
  products: Spellings = Spellings(),
  months: Map<YearMonth, PartMonth> = Map(),
  pub readonly when: YearMonth? = none,
  open: PartMonth = PartMonth {},
  pub readonly rows: ProofOnly<List<Row>> = proof_only([]),
}
  claim if @when is none { @open.spent == 0 and @open.page.usual.is_empty() }
  claim every row in @rows { @when == row.when or @months.has(row.when) }
  claim every when: YearMonth {
    spending.spent_on(@rows, when)
      == spent_in(@months, when) + if @when == when { open_yen(@open) } else { 0 }
  }

spec fn spent_in(months: Map<YearMonth, PartMonth>, when: YearMonth) -> Int {
  if months.get(when) is some(month) { month.spent } else { 0 }
}

spec fn open_yen(open: PartMonth) -> Int {
  open.spent + open.page.usual.sum(usual => packed.yen(usual))
}

pub fn Part.new() -> Part { Part {} }

// Returns the part's number for the product. Adding one twice does no harm.
pub fn Part.add_product(edit self, label: Str, unit: Unit) -> Size {
  claim @rows == old @rows and @when == old @when

  @products.add(label, unit, @position)
}

// Sets the month of the rows that are added next. At least one has to be.
pub fn Part.turn_to(edit self, when: YearMonth) {
  claim @rows == old @rows and @when == when

  if @when != when { @close_month() }
  @when = when
}

fn Part.close_month(edit self) {
  claim @rows == old @rows and @when is none

  when = @when.take() else return
  edit month = @months.get_or_insert(when, PartMonth {})
  month.spent += replace(edit @open.spent, 0) + @open.page.usual_yen()
  month.page.usual.extend(@open.page.usual)
  month.page.unusual.extend(@open.page.unusual)
  @open.page.usual.clear()
  @open.page.unusual.clear()
}

// Adds a row that has no unit price.
pub fn Part.add_spending(edit self, yen: Int) {
  proved require @when is not none
  claim @when == old @when and @rows == old @rows + [Row { when: @open_month(), yen }]

  @rows = proof_only(@rows + [Row { when: @open_month(), yen }])
  @open.spent += yen
}

pub spec fn Part.open_month(self) -> YearMonth { @when else YearMonth { year: 0, month: 1 } }

pub spec fn usual_row(when: YearMonth, usual: Packed) -> Row {
  Row { when, yen: packed.yen(usual) }
}

pub inline fn Part.add_usual(edit self, purchases: [Packed]) {
  proved require @when is not none or purchases.is_empty()
  claim @when == old @when
  claim @rows == old @rows + purchases.map(usual => usual_row(@open_month(), usual))

  spec when = @open_month()
  spec added = purchases.map(usual => usual_row(when, usual))
  prove every other: YearMonth {
    spending.spent_on(added, other)
      == if other == when { purchases.sum(usual => packed.yen(usual)) } else { 0 }
  }

  @open.page.usual.extend(purchases)
  @rows = proof_only(@rows + added)
}

pub fn Part.add_purchase(
  edit self,
  product: Size,
  date: time.Date,
  size: Positive,
  count: Positive,
  yen: Paid,
) {
  proved require @when == date.year_month()
  claim @when == old @when and @rows == old @rows + [Row { when: date.year_month(), yen }]

  @rows = proof_only(@rows + [Row { when: date.year_month(), yen }])
  if UsualProduct.of(product) is some(usual_product)
      and UsualSize.of(packed.whole(size) else 0) is some(usual_size)
      and UsualCount.of(packed.whole(count) else 0) is some(usual_count)
      and UsualYen.of(yen) is some(usual_yen) {
    purchase = packed.of(date.day - 1, usual_size, usual_count, usual_yen)
    prove packed.yen(with_product(purchase, usual_product)) == yen
    return @open.page.usual.push(with_product(purchase, usual_product))
  }

  @open.spent += yen
  @open.page.unusual.push((product, Purchase { day: date.day_number(), yen, size, count }))
}

pub data Month { when: YearMonth, spent: Yen, pages: List<Page> }

// `products` are in order of name, since floats are later added in that order, and the order of the
// ledger's rows mustn't decide it. `numbers[part]` turns that part's numbers into positions there.
// `months` has those with entries, oldest first, and `rows` has every row that a part was given.
pub type Journal {
  pub readonly products: List<Product>,
  pub readonly numbers: List<List<u32>>,
  pub readonly months: List<Month>,
  pub readonly rows: ProofOnly<List<Row>>,
}
  claim has_totals_of(@months, @rows)

// Each month's spending is the sum of its rows, no row is left out, and no month is listed twice.
spec fn has_totals_of(months: [Month], rows: [Row]) -> Bool {
  (every month in months { month.spent == spending.spent_on(rows, month.when) })
    and (every row in rows { months.any(month => month.when == row.when) })
    and every i in 1..months.size { months[i - 1].when < months[i].when }
}

// Returns `months` and `numbers`, so that the months' pages can be dropped once they've been used.
pub fn Journal.into_months(take self) -> (List<Month>, List<List<u32>>) {
  Journal { months, numbers, .. } = take self
  (months, numbers)
}

pub fn Journal.purchase_count(self) -> Size {
  @months.sum(month => month.pages.sum(page => page.usual.size + page.unusual.size))
}

// An entry has no unit price if it has no size, was free or is a refund.
pub fn of(entries: [Entry]) -> Journal {
  claim result.rows == entries.map(entry => spending.row_of(entry))
  claim every month in result.months { month.spent == spending.spent_in(entries, month.when) }

  // No entry is left out.
  claim every entry in entries {
    result.months.any(month => month.when == entry.date.year_month())
  }

  join([part_of(entries, 0)])
}

fn part_of(entries: [Entry], position: Size) -> Part {
  claim result.rows == entries.map(entry => spending.row_of(entry))

  var part = Part { position }, numbers = Map<(Str, Str), Size>()
  for at, entry in entries {
    invariant part.rows == entries[..at].map(done => spending.row_of(done))

    part.turn_to(entry.date.year_month())
    if entry.goods is some(goods) and Paid.of(entry.yen) is some(yen) {
      key = (goods.item[..], goods.size.unit.text())
      product = numbers.get_or_insert_by(key, () => part.add_product(goods.label, goods.size.unit))
      part.add_purchase(product, entry.date, goods.size.amount, goods.count, yen)
    } else {
      part.add_spending(entry.yen)
    }
  }

  part
}

pub fn join(take parts: List<Part>) -> Journal {
  claim result.rows == parts.flat_map(part => part.rows)

  spec given = parts
  var typed_as = List<Spellings>(), closed = List<Closed>()
  for at, part in take parts {
    invariant closed.flat_map(each => each.rows) == given[..at].flat_map(each => each.rows)

    (of_part, months) = part.close()
    typed_as.push(of_part)
    closed.push(months)
  }

  spec rows = closed.flat_map(each => each.rows)
  (months, (all_products, numbers)) = if closed.size == 1 {
    (join_months(closed), spellings.merge(typed_as))
  } else {
    parallel.both_complete(() => join_months(closed.take()), () => spellings.merge(typed_as))
  }

  Journal { products: all_products, numbers, months, rows: proof_only(rows) }
}

// The months of a part that will be given no more rows.
type Closed { months: Map<YearMonth, PartMonth>, rows: ProofOnly<List<Row>> }
  claim every row in @rows { @months.has(row.when) }
  claim every when: YearMonth { spending.spent_on(@rows, when) == spent_in(@months, when) }

fn Part.close(take self) -> (Spellings, Closed) {
  claim result.1.rows == @rows

  var part = self
  part.close_month()
  Part { products, months, rows, .. } = take part
  (products, Closed { months, rows })
}

fn join_months(take parts: List<Closed>) -> List<Month> {
  claim has_totals_of(result, parts.flat_map(part => part.rows))

  spec given = parts
  var by_month = Map<YearMonth, Month>()
  for at, part in take parts {
    spec rows = given[..at].flat_map(each => each.rows)

    invariant every when, month in by_month { month.when == when }
    invariant every row in rows { by_month.has(row.when) }
    invariant every when: YearMonth { total_in(by_month, when) == spending.spent_on(rows, when) }

    prove given[..at + 1].flat_map(each => each.rows) == rows + part.rows
    Closed { months, .. } = take part
    add_months(edit by_month, at, months)
  }

  var months = List<Month>()
  spec all = by_month
  for _, month in take by_month { months.push(month) }
  months.sort_by(month => month.when)
  months
}

spec fn total_in(by_month: Map<YearMonth, Month>, when: YearMonth) -> Int {
  if by_month.get(when) is some(month) { month.spent } else { 0 }
}

fn add_months(
  edit by_month: Map<YearMonth, Month>,
  part: Size,
  take months: Map<YearMonth, PartMonth>,
) {
  proved require every when, month in by_month { month.when == when }
  claim every when, month in by_month { month.when == when }
  claim every when: YearMonth {
    by_month.has(when) == ((old by_month).has(when) or months.has(when))
      and total_in(by_month, when) == total_in(old by_month, when) + spent_in(months, when)
  }

  for when, edit own in months {
    invariant every other: YearMonth {
      is_done = (old months).has(other) and not _rest.has(other)
      by_month.has(other) == ((old by_month).has(other) or is_done)
        and total_in(by_month, other)
          == total_in(old by_month, other) + if is_done { spent_in(old months, other) } else { 0 }
    }

    edit month = by_month.get_or_insert(when, Month { when, spent: 0, pages: [] })
    month.spent += own.spent
    month.pages.push(Page { part, usual: own.page.usual.take(), unusual: own.page.unusual.take() })
  }
}

// Returns what the month spent on purchases that have a unit price.
pub fn Month.priced(self) -> Yen {
  @pages.sum(page => page.usual_yen() + page.unusual.sum(each => Yen(each.1.yen)))
}

// Passes on each of the month's purchases with its product's position, in no particular order.
// `numbers` is the journal's.
pub inline fn Month.each_purchase(self, numbers: [List<u32>], visit: fn(Size, Purchase)) {
  first_day = @when.first_day().day_number()
  for page in @pages {
    positions = numbers[page.part][..]
    for usual in page.usual {
      visit(
        positions[product_of(usual)],
        packed.purchase(usual, first_day + days_into_month(usual)),
      )
    }

    for (product, purchase) in page.unusual { visit(positions[product], purchase) }
  }
}
