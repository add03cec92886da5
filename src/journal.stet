// Keeps a ledger's rows by month, compactly.
//
// Each core writes the rows that it reads into a Part of its own, and the parts are then joined
// into one Journal.
part joining, proofs/joining

import parallel
import time { YearMonth }
import ./journal_parts { Closed, Part, PartMonth, closed_yen, times_in }
import ./ledger { Entry }
import ./measures
import ./packed
import ./pages { Page, position_of }
import ./products { Bought, Name, Product, Purchase }
import ./spellings { Spellings }
import ./spending { Row, Yen }

// `spent` is the yen of all the month's rows, and `pages` has those with a unit price.
pub data Month { when: YearMonth, spent: Yen, pages: List<Page> }

// Returns what the month spent on purchases that have a unit price.
pub fn Month.priced(self) -> Yen {
  @pages.sum(page => page.usual_yen() + page.unusual.sum(each => Yen(each.1.yen)))
}

// Returns the month's purchases, each with its product's position, in no particular order.
// `numbers` is the journal's.
pub fn Month.unpack(self, numbers: [List<u32>]) -> List<(Int, Purchase)> {
  claim result == @purchases(numbers)

  first_day = @when.first_day().day_number()
  var all = List<(Int, Purchase)>()
  for page in @pages {
    spec before = all
    positions = numbers[page.part][..]
    all.append(
      page.usual.map(
        usual => (
          Int(positions[pages.product_of(usual)]),
          packed.purchase(usual, first_day + pages.days_into_month(usual)),
        )
      )
    )
    all.append(page.unusual.map(each => (Int(positions[each.0]), each.1)))
    prove all == before + page.placed(@when, numbers)
  }

  all
}

// `products` are in order of name, since floats are later added in that order, and the order of the
// ledger's rows mustn't decide it. `numbers[part]` turns that part's numbers into positions there.
// `months` has those with entries, oldest first. `rows` has every row that a part was given, and
// `bought` has those with a unit price.
pub type Journal {
  pub readonly products: List<Product>,
  pub readonly numbers: List<List<u32>>,
  pub readonly months: List<Month>,
  pub readonly rows: ProofOnly<List<Row>>,
  pub readonly bought: ProofOnly<List<Bought>>,
}
  claim has_totals_of(@months, @rows)
  claim products.are_distinct(@products)
  claim every month in @months { month.keeps(@bought, @products, @numbers) }

// Returns `months` and `numbers`, so that the months' pages can be dropped once they've been used.
pub fn Journal.into_months(take self) -> (List<Month>, List<List<u32>>) {
  Journal { months, numbers, .. } = take self
  (months, numbers)
}

pub fn Journal.purchase_count(self) -> Size {
  @months.sum(month => month.pages.sum(page => page.usual.size + page.unusual.size))
}

pub fn of(entries: [Entry]) -> Journal {
  claim result.rows == entries.map(entry => spending.row_of(entry))
  claim result.bought == entries.flat_map(entry => bought_in(entry))
  claim every month in result.months {
    month.spent == spending.total_of_entries(entries, month.when)
  }

  // No entry is left out.
  claim every entry in entries {
    result.months.any(month => month.when == entry.date.year_month())
  }

  join([part_of(entries, 0)])
}

fn part_of(entries: [Entry], position: Size) -> Part {
  claim result.bought == entries.flat_map(entry => bought_in(entry))
  claim result.rows == entries.map(entry => spending.row_of(entry))

  var part = Part(position), numbers = Map<(Str, Str), Size>()
  for entry in entries {
    invariant every key, number in numbers {
      part.names().get(number) == products.name_for(key.0, measures.unit_shown_as(key.1))
    }

    part.turn_to(entry.date.year_month())
    if entry.priced_goods() is some(goods) {
      proof measures.text_names_its_unit(goods.size.unit)
      key = (entry.label[..], goods.size.unit.text())
      product = numbers.get_or_insert_by(key, () => part.add_product(entry.label, goods.size.unit))
      part.add_purchase(product, entry.date, goods.size.amount, goods.count, entry.yen)
    } else {
      part.add_spending(entry.yen)
    }
  }

  part
}

// The rest of this file defines terms for claims.

// Each month's spending is the sum of its rows, no row is left out, and no month is listed twice.
spec fn has_totals_of(months: [Month], rows: [Row]) -> Bool {
  (every month in months { month.spent == spending.total_of_rows(rows, month.when) })
    and (every row in rows { months.any(month => month.when == row.when) })
    and every i in 1..months.size { months[i - 1].when < months[i].when }
}

// The month has each purchase that was made in it, once, under the product with its item and its
// unit. It has no others.
pub spec fn Month.keeps(
  self,
  bought: [Bought],
  all_products: [Product],
  numbers: [List<u32>],
) -> Bool {
  every each: Bought {
    each.when != @when
      or bought.count_of(each) == @purchases(numbers).count(
        ((product, purchase)) => purchase == each.purchase
          and all_products.map(one => one.name()).get(product) == each.name
      )
  }
}

// The month's purchases, each with its product's position. `numbers` is the journal's.
pub spec fn Month.purchases(self, numbers: [List<u32>]) -> [(Int, Purchase)] {
  opaque
  @pages.flat_map(page => page.placed(@when, numbers))
}

pub spec fn Journal.has(self, product: Int, purchase: Purchase) -> Bool {
  opaque
  any month in @months { month.purchases(@numbers).has((product, purchase)) }
}

spec fn bought_in(entry: Entry) -> [Bought] {
  goods = entry.goods else return []
  if entry.yen <= 0 { return [] }
  purchase = Purchase {
    day: entry.date.day_number(),
    yen: entry.yen,
    size: goods.size.amount,
    count: goods.count,
  }

  [
    Bought {
      when: entry.date.year_month(),
      name: products.name_for(entry.label, goods.size.unit),
      purchase,
    },
  ]
}
