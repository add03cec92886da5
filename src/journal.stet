// Keeps a ledger's rows by month, compactly.
//
// Each core writes the rows that it reads into a Part of its own, and the parts are then joined
// into one Journal without moving any purchase.
import parallel
import time { YearMonth }
import ./ledger { Entry }
import ./measures { Unit }
import ./packed { Packed, UsualCount, UsualSize, UsualYen }
import ./products { Paid, Product, Purchase }
import ./spellings { Spellings }
import ./spending { Yen }
import ./typed { Positive }

// The purchases that one part has for one month. A part numbers its products in its own way, and a
// packed purchase's tag is that number times 32, plus the days since the first of the month.
pub data Page { part: Size = 0, usual: List<Packed> = [], unusual: List<(Size, Purchase)> = [] }

simd fn Page.usual_yen(self) -> Yen { @usual.sum(usual => packed.yen(usual)) }

pub fn product_of(usual: Packed) -> Size { packed.tag(usual) / 32 }
pub fn days_into_month(usual: Packed) -> Size { packed.tag(usual) % 32 }

pub type UsualProduct = Int where 0 <= it < 1 << 17

// Completes a purchase whose tag has only its days into the month.
pub fn with_product(usual: Packed, product: UsualProduct) -> Packed {
  usual | packed.with_tag(0, product * 32)
}

type PartMonth { spent: Yen = 0, page: Page = Page {} }

// A run of a month's rows is gathered in `open`, so that its page is allocated once, and exactly.
// The yen of its usual purchases are only added up then. `position` says how far into the ledger
// the rows that are being added are.
pub type Part {
  pub position: Size = 0,
  products: Spellings = Spellings(),
  months: Map<YearMonth, PartMonth> = Map(),
  when: YearMonth? = none,
  open: PartMonth = PartMonth {},
}

pub fn Part.new() -> Part { Part {} }

// Returns the part's number for the product. Adding one twice does no harm.
pub fn Part.add_product(edit self, label: Str, unit: Unit) -> Size {
  @products.add(label, unit, @position)
}

// Sets the month of the rows that are added next. At least one has to be.
pub fn Part.turn_to(edit self, when: YearMonth) {
  if @when != when { @close_month() }
  @when = when
}

fn Part.close_month(edit self) {
  when = @when.take() else return
  edit month = @months.get_or_insert(when, PartMonth {})
  month.spent += replace(edit @open.spent, 0) + @open.page.usual_yen()
  month.page.usual.extend(@open.page.usual)
  month.page.unusual.extend(@open.page.unusual)
  @open.page.usual.clear()
  @open.page.unusual.clear()
}

// Adds a row that has no unit price.
pub fn Part.add_spending(edit self, yen: Int) { @open.spent += yen }

pub inline fn Part.add_usual(edit self, purchases: [Packed]) { @open.page.usual.extend(purchases) }

pub fn Part.add_purchase(
  edit self,
  product: Size,
  date: time.Date,
  size: Positive,
  count: Positive,
  yen: Paid,
) {
  if UsualProduct.of(product) is some(usual_product)
      and UsualSize.of(packed.whole(size) else 0) is some(usual_size)
      and UsualCount.of(packed.whole(count) else 0) is some(usual_count)
      and UsualYen.of(yen) is some(usual_yen) {
    purchase = packed.of(date.day - 1, usual_size, usual_count, usual_yen)
    return @open.page.usual.push(with_product(purchase, usual_product))
  }

  @open.spent += yen
  @open.page.unusual.push((product, Purchase { day: date.day_number(), yen, size, count }))
}

pub data Month { when: YearMonth, spent: Yen, pages: List<Page> }

// `products` are in order of name, since floats are later added in that order, and the order of the
// ledger's rows mustn't decide it. `numbers[part]` turns that part's numbers into positions there.
// `months` has those with entries, oldest first.
pub data Journal { products: List<Product>, numbers: List<List<u32>>, months: List<Month> }

pub fn Journal.purchase_count(self) -> Size {
  @months.sum(month => month.pages.sum(page => page.usual.size + page.unusual.size))
}

// An entry has no unit price if it has no size, was free or is a refund.
pub fn of(entries: [Entry]) -> Journal {
  tested claim every month in result.months {
    month.spent == spending.spent_in(entries, month.when)
  }

  // No entry is left out.
  tested claim every entry in entries {
    result.months.any(month => month.when == entry.date.year_month())
  }

  join([part_of(entries, 0)])
}

fn part_of(entries: [Entry], position: Size) -> Part {
  var part = Part { position }, numbers = Map<(Str, Str), Size>()
  for entry in entries {
    part.turn_to(entry.date.year_month())
    if entry.goods is some(goods) and Paid.of(entry.yen) is some(yen) {
      key = (goods.item[..], goods.size.unit.text())
      product = numbers.get_or_insert_by(key, () => part.add_product(goods.label, goods.size.unit))
      part.add_purchase(product, entry.date, goods.size.amount, goods.count, yen)
    } else {
      part.add_spending(entry.yen)
    }
  }

  part
}

pub fn join(take parts: List<Part>) -> Journal {
  // No month is listed twice.
  claim every i in 1..result.months.size { result.months[i - 1].when < result.months[i].when }

  var typed_as = List<Spellings>()
  for edit part in parts { typed_as.push(replace(edit part.products, Spellings())) }
  (months, (all_products, numbers)) = if parts.size == 1 {
    (join_months(edit parts), spellings.merge(typed_as))
  } else {
    parallel.both_complete(() => join_months(edit parts), () => spellings.merge(typed_as))
  }

  Journal { products: all_products, numbers, months }
}

fn join_months(edit parts: [Part]) -> List<Month> {
  claim every i in 1..result.size { result[i - 1].when < result[i].when }

  var by_month = Map<YearMonth, Month>()
  for at, edit part in parts {
    invariant every when, month in by_month { month.when == when }

    part.close_month()
    for when, edit own in part.months {
      edit month = by_month.get_or_insert(when, Month { when, spent: 0, pages: [] })
      month.spent += own.spent
      month.pages.push(Page {
        part: at,
        usual: own.page.usual.take(),
        unusual: own.page.unusual.take(),
      })
    }
  }

  var months = List<Month>()
  for _, month in take by_month { months.push(month) }
  months.sort_by(month => month.when)
  months
}

// Returns what the month spent on purchases that have a unit price.
pub fn Month.priced(self) -> Yen {
  @pages.sum(page => page.usual_yen() + page.unusual.sum(each => Yen(each.1.yen)))
}

// Passes on each of the month's purchases with its product's position, in no particular order.
// `numbers` is the journal's.
pub inline fn Month.each_purchase(self, numbers: [List<u32>], visit: fn(Size, Purchase)) {
  first_day = @when.first_day().day_number()
  for page in @pages {
    positions = numbers[page.part][..]
    for usual in page.usual {
      visit(
        positions[product_of(usual)],
        packed.purchase(usual, first_day + days_into_month(usual)),
      )
    }

    for (product, purchase) in page.unusual { visit(positions[product], purchase) }
  }
}
