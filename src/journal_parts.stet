// Keeps the rows that one core has read, until ./journal joins them with the other cores'.
part proofs/journal_parts

import time { YearMonth }
import ./measures { Unit }
import ./packed { Packed }
import ./pages { Page }
import ./products { Bought, Name, Paid, Purchase }
import ./spellings { Spellings }
import ./spending { Row, Yen }
import ./typed { Positive }

// `spent` is the yen of all the month's rows, and `page` has those with a unit price.
pub data PartMonth { spent: Yen = 0, page: Page = Page {} }

// A run of a month's rows is gathered in `open`, so that its page is allocated once, and exactly.
// The yen of its usual purchases are only added up then. `position` says how far into the ledger
// the rows that are being added are. `rows` has every row that was added, and `bought` has those
// with a unit price.
pub type Part {
  pub position: Size = 0,
  products: Spellings = Spellings(),
  months: Map<YearMonth, PartMonth> = Map(),
  pub readonly when: YearMonth? = none,
  open: PartMonth = PartMonth {},
  pub readonly rows: ProofOnly<List<Row>> = proof_only([]),
  pub readonly bought: ProofOnly<List<Bought>> = proof_only([]),
}
  claim if @when is none {
    @open.spent == 0 and @open.page.usual.is_empty() and @open.page.unusual.is_empty()
  }
  claim @open.page.is_below(@products.names.size)
  claim every _, month in @months { month.page.is_below(@products.names.size) }
  claim every each: Bought {
    @bought.count_of(each)
      == times_in(@months, @products.names, each)
        + if @when == each.when { @open.page.times(@products.names, each) } else { 0 }
  }
  claim every row in @rows { @when == row.when or @months.has(row.when) }
  claim every when: YearMonth {
    spending.total_of_rows(@rows, when)
      == closed_yen(@months, when) + if @when == when { open_yen(@open) } else { 0 }
  }

pub fn Part.new(position: Size = 0) -> Part { Part { position } }

// Returns the part's number for the product. Adding one twice does no harm.
pub fn Part.add_product(edit self, label: Str, unit: Unit) -> Size {
  claim @rows == old @rows and @bought == old @bought and @when == old @when
  claim result == (old self).names().size
    and @names() == (old self).names() + [products.name_for(label, unit)]

  spec (before, name) = (@names(), products.name_for(label, unit))
  prove every each: Bought {
    @open.page.times(before + [name], each) == @open.page.times(before, each)
      and times_in(@months, before + [name], each) == times_in(@months, before, each)
  } by {
    pages.new_name_is_unused(@open.page, before, name, each)
  }

  @products.add(label, unit, @position)
}

// Sets the month of the rows that are added next. At least one has to be.
pub fn Part.turn_to(edit self, when: YearMonth) {
  claim @rows == old @rows and @bought == old @bought and @names() == (old self).names()
  claim @when == when

  if @when != when { @close_month() }
  @when = when
}

fn Part.close_month(edit self) {
  claim @rows == old @rows and @bought == old @bought and @names() == (old self).names()
  claim @when is none

  when = @when.take() else return
  edit month = @months.get_or_insert(when, PartMonth {})
  month.spent += replace(edit @open.spent, 0) + @open.page.usual_yen()
  month.page.extend(@open.page)
  @open.page.usual.clear()
  @open.page.unusual.clear()
}

// Adds a row that has no unit price.
pub fn Part.add_spending(edit self, yen: Int) {
  proved require @when is not none
  claim @when == old @when and @rows == old @rows + [Row { when: @open_month(), yen }]
  claim @bought == old @bought and @names() == (old self).names()

  @rows = proof_only(@rows + [Row { when: @open_month(), yen }])
  @open.spent += yen
}

pub inline fn Part.add_usual(edit self, purchases: [Packed]) {
  proved require every usual in purchases { pages.product_of(usual) < @names().size }
  proved require @when is not none or purchases.is_empty()
  claim @when == old @when and @names() == (old self).names()
  claim @bought
    == old @bought + purchases.map(usual => usual_bought(@open_month(), @names(), usual))
  claim @rows == old @rows + purchases.map(usual => usual_row(@open_month(), usual))

  spec when = @open_month()
  spec added = purchases.map(usual => usual_row(when, usual))
  spec names = @names()
  spec added_bought = purchases.map(usual => usual_bought(when, names, usual))
  prove every each: Bought {
    added_bought.count_of(each)
      == if each.when == when { pages.times_usual(purchases, names, each) } else { 0 }
  }

  @open.page.usual.extend(purchases)
  @bought = proof_only(@bought + added_bought)
  @rows = proof_only(@rows + added)
}

pub fn Part.add_purchase(
  edit self,
  product: Size,
  date: time.Date,
  size: Positive,
  count: Positive,
  yen: Paid,
) {
  proved require @when == date.year_month() and product < @names().size
  spec added = Bought {
    when: date.year_month(),
    name: (old self).names()[product],
    purchase: Purchase { day: date.day_number(), yen, size, count },
  }

  claim @bought == old @bought + [added] and @names() == (old self).names()
  claim @when == old @when and @rows == old @rows + [Row { when: date.year_month(), yen }]

  @rows = proof_only(@rows + [Row { when: date.year_month(), yen }])
  @bought = proof_only(@bought + [added])
  if pages.pack(product, date, size, count, yen) is some(usual) {
    return @open.page.usual.push(usual)
  }

  @open.spent += yen
  @open.page.unusual.push((product, Purchase { day: date.day_number(), yen, size, count }))
}

// The months of a part that will be given no more rows.
pub type Closed {
  pub readonly months: Map<YearMonth, PartMonth>,
  pub readonly names: ProofOnly<List<Name>>,
  pub readonly rows: ProofOnly<List<Row>>,
  pub readonly bought: ProofOnly<List<Bought>>,
}
  claim every each: Bought { @bought.count_of(each) == times_in(@months, @names, each) }
  claim every row in @rows { @months.has(row.when) }
  claim every when: YearMonth {
    spending.total_of_rows(@rows, when) == closed_yen(@months, when)
  }

pub fn Part.close(take self) -> (Spellings, Closed) {
  claim result.1.rows == @rows and result.1.bought == @bought and result.1.names == result.0.names

  var part = self
  part.close_month()
  Part { products: typed_as, months, rows, bought, .. } = take part
  closed = Closed { months, names: proof_only(typed_as.names), rows, bought }
  (typed_as, closed)
}

pub fn Closed.into_months(take self) -> Map<YearMonth, PartMonth> { @months }

// The rest of this file defines terms for claims.

// What each of the part's numbers for a product stands for.
pub spec fn Part.names(self) -> [Name] { @products.names }

pub spec fn Part.open_month(self) -> YearMonth { @when else YearMonth { year: 0, month: 1 } }

pub spec fn usual_row(when: YearMonth, usual: Packed) -> Row {
  Row { when, yen: packed.yen(usual) }
}

pub spec fn usual_bought(when: YearMonth, names: [Name], usual: Packed) -> Bought {
  Bought {
    when,
    name: names.get(pages.product_of(usual)) else Name { item: "", unit: :grams },
    purchase: pages.unpacked(usual, when),
  }
}
