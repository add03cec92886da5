// Keeps a ledger's rows by month, compactly.
//
// Each core writes the rows that it reads into a Part of its own, and the parts are then joined
// into one Journal without moving any purchase.
part proofs/journal

import parallel
import time { YearMonth }
import ./ledger { Entry }
import ./measures { Unit }
import ./packed { Packed }
import ./pages { Page, position_of }
import ./products { Bought, Name, Paid, Product, Purchase }
import ./spellings { Spellings }
import ./spending { Row, Yen }
import ./typed { Positive }

type PartMonth { spent: Yen = 0, page: Page = Page {} }

// A run of a month's rows is gathered in `open`, so that its page is allocated once, and exactly.
// The yen of its usual purchases are only added up then. `position` says how far into the ledger
// the rows that are being added are. `rows` has every row that was added, and `bought` has those
// with a unit price.
pub type Part {
  pub position: Size = 0,
  products: Spellings = Spellings(),
  months: Map<YearMonth, PartMonth> = Map(),
  pub readonly when: YearMonth? = none,
  open: PartMonth = PartMonth {},
  pub readonly rows: ProofOnly<List<Row>> = proof_only([]),
  pub readonly bought: ProofOnly<List<Bought>> = proof_only([]),
}
  claim if @when is none {
    @open.spent == 0 and @open.page.usual.is_empty() and @open.page.unusual.is_empty()
  }
  claim @open.page.is_below(@products.names.size)
  claim every _, month in @months { month.page.is_below(@products.names.size) }
  claim every each: Bought {
    @bought.count_of(each)
      == times_in(@months, @products.names, each)
        + if @when == each.when { @open.page.times(@products.names, each) } else { 0 }
  }
  claim every row in @rows { @when == row.when or @months.has(row.when) }
  claim every when: YearMonth {
    spending.total_of_rows(@rows, when)
      == closed_yen(@months, when) + if @when == when { open_yen(@open) } else { 0 }
  }

spec fn closed_yen(months: Map<YearMonth, PartMonth>, when: YearMonth) -> Int {
  if months.get(when) is some(month) { month.spent } else { 0 }
}

spec fn open_yen(open: PartMonth) -> Int {
  open.spent + open.page.usual.sum(usual => packed.yen(usual))
}

pub fn Part.new() -> Part { Part {} }

// What each of the part's numbers for a product stands for.
pub spec fn Part.names(self) -> [Name] { @products.names }

// Returns the part's number for the product. Adding one twice does no harm.
pub fn Part.add_product(edit self, label: Str, unit: Unit) -> Size {
  claim @rows == old @rows and @bought == old @bought and @when == old @when
  claim result == (old self).names().size
    and @names() == (old self).names() + [products.name_for(label, unit)]

  spec (before, name) = (@names(), products.name_for(label, unit))
  prove every each: Bought {
    @open.page.times(before + [name], each) == @open.page.times(before, each)
      and times_in(@months, before + [name], each) == times_in(@months, before, each)
  } by {
    pages.new_name_is_unused(@open.page, before, name, each)
  }

  @products.add(label, unit, @position)
}

// Sets the month of the rows that are added next. At least one has to be.
pub fn Part.turn_to(edit self, when: YearMonth) {
  claim @rows == old @rows and @bought == old @bought and @names() == (old self).names()
  claim @when == when

  if @when != when { @close_month() }
  @when = when
}

fn Part.close_month(edit self) {
  claim @rows == old @rows and @bought == old @bought and @names() == (old self).names()
  claim @when is none

  when = @when.take() else return
  edit month = @months.get_or_insert(when, PartMonth {})
  month.spent += replace(edit @open.spent, 0) + @open.page.usual_yen()
  month.page.extend(@open.page)
  @open.page.usual.clear()
  @open.page.unusual.clear()
}

// Adds a row that has no unit price.
pub fn Part.add_spending(edit self, yen: Int) {
  proved require @when is not none
  claim @when == old @when and @rows == old @rows + [Row { when: @open_month(), yen }]
  claim @bought == old @bought and @names() == (old self).names()

  @rows = proof_only(@rows + [Row { when: @open_month(), yen }])
  @open.spent += yen
}

pub spec fn Part.open_month(self) -> YearMonth { @when else YearMonth { year: 0, month: 1 } }

pub spec fn usual_row(when: YearMonth, usual: Packed) -> Row {
  Row { when, yen: packed.yen(usual) }
}

pub spec fn usual_bought(when: YearMonth, names: [Name], usual: Packed) -> Bought {
  Bought {
    when,
    name: names.get(pages.product_of(usual)) else Name { item: "", unit: :grams },
    purchase: pages.unpacked(usual, when),
  }
}

pub inline fn Part.add_usual(edit self, purchases: [Packed]) {
  proved require every usual in purchases { pages.product_of(usual) < @names().size }
  proved require @when is not none or purchases.is_empty()
  claim @when == old @when and @names() == (old self).names()
  claim @bought
    == old @bought + purchases.map(usual => usual_bought(@open_month(), @names(), usual))
  claim @rows == old @rows + purchases.map(usual => usual_row(@open_month(), usual))

  spec when = @open_month()
  spec added = purchases.map(usual => usual_row(when, usual))
  spec names = @names()
  spec added_bought = purchases.map(usual => usual_bought(when, names, usual))
  prove every each: Bought {
    added_bought.count_of(each)
      == if each.when == when { pages.times_usual(purchases, names, each) } else { 0 }
  }

  @open.page.usual.extend(purchases)
  @bought = proof_only(@bought + added_bought)
  @rows = proof_only(@rows + added)
}

pub fn Part.add_purchase(
  edit self,
  product: Size,
  date: time.Date,
  size: Positive,
  count: Positive,
  yen: Paid,
) {
  proved require @when == date.year_month() and product < @names().size
  spec added = Bought {
    when: date.year_month(),
    name: (old self).names()[product],
    purchase: Purchase { day: date.day_number(), yen, size, count },
  }

  claim @bought == old @bought + [added] and @names() == (old self).names()
  claim @when == old @when and @rows == old @rows + [Row { when: date.year_month(), yen }]

  @rows = proof_only(@rows + [Row { when: date.year_month(), yen }])
  @bought = proof_only(@bought + [added])
  if pages.pack(product, date, size, count, yen) is some(usual) {
    return @open.page.usual.push(usual)
  }

  @open.spent += yen
  @open.page.unusual.push((product, Purchase { day: date.day_number(), yen, size, count }))
}

pub data Month { when: YearMonth, spent: Yen, pages: List<Page> }

// `products` are in order of name, since floats are later added in that order, and the order of the
// ledger's rows mustn't decide it. `numbers[part]` turns that part's numbers into positions there.
// `months` has those with entries, oldest first. `rows` has every row that a part was given, and
// `bought` has those with a unit price.
pub type Journal {
  pub readonly products: List<Product>,
  pub readonly numbers: List<List<u32>>,
  pub readonly months: List<Month>,
  pub readonly rows: ProofOnly<List<Row>>,
  pub readonly bought: ProofOnly<List<Bought>>,
}
  claim has_totals_of(@months, @rows)
  claim products.are_distinct(@products)
  claim every month in @months { month.keeps(@bought, @products, @numbers) }

// The month has each purchase that was made in it, once, under the product with its item and its
// unit. It has no others.
pub spec fn Month.keeps(
  self,
  bought: [Bought],
  all_products: [Product],
  numbers: [List<u32>],
) -> Bool {
  every each: Bought {
    each.when != @when
      or bought.count_of(each) == @purchases(numbers).count(
        ((product, purchase)) => purchase == each.purchase
          and all_products.map(one => one.name()).get(product) == each.name
      )
  }
}

// The month's purchases, each with its product's position. `numbers` is the journal's.
pub spec fn Month.purchases(self, numbers: [List<u32>]) -> [(Int, Purchase)] {
  opaque
  @pages.flat_map(page => page.placed(@when, numbers))
}

// Each month's spending is the sum of its rows, no row is left out, and no month is listed twice.
spec fn has_totals_of(months: [Month], rows: [Row]) -> Bool {
  (every month in months { month.spent == spending.total_of_rows(rows, month.when) })
    and (every row in rows { months.any(month => month.when == row.when) })
    and every i in 1..months.size { months[i - 1].when < months[i].when }
}

// Returns `months` and `numbers`, so that the months' pages can be dropped once they've been used.
pub fn Journal.into_months(take self) -> (List<Month>, List<List<u32>>) {
  Journal { months, numbers, .. } = take self
  (months, numbers)
}

pub spec fn Journal.has(self, product: Int, purchase: Purchase) -> Bool {
  opaque
  any month in @months { month.purchases(@numbers).has((product, purchase)) }
}

pub fn Journal.purchase_count(self) -> Size {
  @months.sum(month => month.pages.sum(page => page.usual.size + page.unusual.size))
}

pub fn of(entries: [Entry]) -> Journal {
  claim result.rows == entries.map(entry => spending.row_of(entry))
  claim result.bought == entries.flat_map(entry => bought_in(entry))
  claim every month in result.months {
    month.spent == spending.total_of_entries(entries, month.when)
  }

  // No entry is left out.
  claim every entry in entries {
    result.months.any(month => month.when == entry.date.year_month())
  }

  join([part_of(entries, 0)])
}

spec fn bought_in(entry: Entry) -> [Bought] {
  goods = entry.goods else return []
  if entry.yen <= 0 { return [] }
  purchase = Purchase {
    day: entry.date.day_number(),
    yen: entry.yen,
    size: goods.size.amount,
    count: goods.count,
  }

  [
    Bought {
      when: entry.date.year_month(),
      name: products.name_for(entry.label, goods.size.unit),
      purchase,
    },
  ]
}

fn part_of(entries: [Entry], position: Size) -> Part {
  claim result.bought == entries.flat_map(entry => bought_in(entry))
  claim result.rows == entries.map(entry => spending.row_of(entry))

  var part = Part { position }, numbers = Map<(Str, Str), Size>()
  for at, entry in entries {
    invariant part.bought == entries[..at].flat_map(done => bought_in(done))
    invariant every key, number in numbers {
      part.names().get(number) == products.name_for(key.0, measures.unit_shown_as(key.1))
    }

    part.turn_to(entry.date.year_month())
    if entry.priced_goods() is some(goods) {
      proof measures.text_names_its_unit(goods.size.unit)
      key = (entry.label[..], goods.size.unit.text())
      product = numbers.get_or_insert_by(key, () => part.add_product(entry.label, goods.size.unit))
      part.add_purchase(product, entry.date, goods.size.amount, goods.count, entry.yen)
    } else {
      part.add_spending(entry.yen)
    }
  }

  part
}

pub fn join(take parts: List<Part>) -> Journal {
  claim result.rows == parts.flat_map(part => part.rows)
  claim result.bought == parts.flat_map(part => part.bought)

  spec given = parts
  var typed_as = List<Spellings>(), closed = List<Closed>()
  for at, part in take parts {
    invariant closed.flat_map(each => each.rows) == given[..at].flat_map(each => each.rows)
    invariant typed_as.map(each => each.names) == closed.map(each => each.names)

    (of_part, months) = part.close()
    typed_as.push(of_part)
    closed.push(months)
  }

  spec rows = closed.flat_map(each => each.rows)
  spec (bought, names) = (closed.flat_map(each => each.bought), closed.map(each => each.names))
  (months, (all_products, numbers)) = if closed.size == 1 {
    (join_months(closed), spellings.merge(typed_as))
  } else {
    parallel.both_complete(() => join_months(closed.take()), () => spellings.merge(typed_as))
  }

  prove every month in months { month.keeps(bought, all_products, numbers) } by {
    numbers_keep_the_names(month, bought, names, all_products, numbers)
  }

  Journal {
    products: all_products,
    numbers,
    months,
    rows: proof_only(rows),
    bought: proof_only(bought),
  }
}

// The months of a part that will be given no more rows.
type Closed {
  months: Map<YearMonth, PartMonth>,
  names: ProofOnly<List<Name>>,
  rows: ProofOnly<List<Row>>,
  bought: ProofOnly<List<Bought>>,
}
  claim every each: Bought { @bought.count_of(each) == times_in(@months, @names, each) }
  claim every row in @rows { @months.has(row.when) }
  claim every when: YearMonth {
    spending.total_of_rows(@rows, when) == closed_yen(@months, when)
  }

fn Part.close(take self) -> (Spellings, Closed) {
  claim result.1.rows == @rows and result.1.bought == @bought and result.1.names == result.0.names

  var part = self
  part.close_month()
  Part { products: typed_as, months, rows, bought, .. } = take part
  closed = Closed { months, names: proof_only(typed_as.names), rows, bought }
  (typed_as, closed)
}

fn join_months(take parts: List<Closed>) -> List<Month> {
  spec names = (old parts).map(part => part.names)
  claim has_totals_of(result, parts.flat_map(part => part.rows))
  claim every month in result {
    month.has_counts_of(parts.flat_map(part => part.bought), names)
  }

  spec given = parts
  var by_month = Map<YearMonth, Month>()
  for at, part in take parts {
    spec rows = given[..at].flat_map(each => each.rows)

    invariant every when, month in by_month { month.when == when }
    invariant every row in rows { by_month.has(row.when) }
    invariant every when: YearMonth {
      total_in(by_month, when) == spending.total_of_rows(rows, when)
    }

    invariant every each: Bought {
      times_joined(by_month, names, each)
        == given[..at].flat_map(done => done.bought).count_of(each)
    }

    prove given[..at + 1].flat_map(each => each.bought)
      == given[..at].flat_map(each => each.bought) + part.bought
    prove given[..at + 1].flat_map(each => each.rows) == rows + part.rows
    Closed { months, .. } = take part
    add_months(edit by_month, at, months, proof_only(names))
  }

  var months = List<Month>()
  for _, month in take by_month { months.push(month) }
  months.sort_by(month => month.when)
  months
}

spec fn total_in(by_month: Map<YearMonth, Month>, when: YearMonth) -> Int {
  if by_month.get(when) is some(month) { month.spent } else { 0 }
}

fn add_months(
  edit by_month: Map<YearMonth, Month>,
  part: Size,
  take months: Map<YearMonth, PartMonth>,
  names: ProofOnly<List<List<Name>>>,
) {
  proved require part < names.size
  proved require every when, month in by_month { month.when == when }
  claim every when, month in by_month { month.when == when }
  claim every when: YearMonth {
    by_month.has(when) == ((old by_month).has(when) or months.has(when))
      and total_in(by_month, when) == total_in(old by_month, when) + closed_yen(months, when)
  }

  claim every each: Bought {
    times_joined(by_month, names, each)
      == times_joined(old by_month, names, each) + times_in(months, names[part], each)
  }

  for when, edit own in months {
    invariant every each: Bought {
      times_joined(by_month, names, each)
        == times_joined(old by_month, names, each)
          + if _rest.has(each.when) { 0 } else { times_in(old months, names[part], each) }
    }

    invariant every other: YearMonth {
      is_done = (old months).has(other) and not _rest.has(other)
      by_month.has(other) == ((old by_month).has(other) or is_done)
        and total_in(by_month, other)
          == total_in(old by_month, other) + if is_done { closed_yen(old months, other) } else { 0 }
    }

    edit month = by_month.get_or_insert(when, Month { when, spent: 0, pages: [] })
    month.spent += own.spent
    month.pages.push(Page { part, usual: own.page.usual.take(), unusual: own.page.unusual.take() })
  }
}

// Returns what the month spent on purchases that have a unit price.
pub fn Month.priced(self) -> Yen {
  @pages.sum(page => page.usual_yen() + page.unusual.sum(each => Yen(each.1.yen)))
}

// Returns the month's purchases, each with its product's position, in no particular order.
// `numbers` is the journal's.
pub fn Month.unpack(self, numbers: [List<u32>]) -> List<(Int, Purchase)> {
  claim result == @purchases(numbers)

  first_day = @when.first_day().day_number()
  var all = List<(Int, Purchase)>()
  for page in @pages {
    spec before = all
    positions = numbers[page.part][..]
    all.append(
      page.usual.map(
        usual => (
          Int(positions[pages.product_of(usual)]),
          packed.purchase(usual, first_day + pages.days_into_month(usual)),
        )
      )
    )
    all.append(page.unusual.map(each => (Int(positions[each.0]), each.1)))
    prove all == before + page.placed(@when, numbers)
  }

  all
}
