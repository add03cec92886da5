// Gathers each product's purchases from a journal, for the products that need it.
//
// Most products only ever have one size. They can't have shrunk and aren't weighed, so their
// purchases are left where they are.
import parallel
import time
import ./journal { Journal, Month }
import ./packed { Packed }
import ./products { Purchase }

pub type Histories { is_gathered: List<Bool>, spans: List<Span> }

// What was gathered from a run of months, by one core. A product's usual purchases are from
// `starts[product]` up to the next product's start, and their tags are the days since `earliest`.
type Span { starts: List<Size>, usual: List<Packed>, unusual: Map<Size, List<Purchase>> }

const earliest: time.DayNumber = -719_528

// What a run of months bought of one product. An unusual purchase counts as every size.
data Census { usual_count: Size = 0, smallest: u16 = 0xffff, largest: u16 = 0 }

pub fn of(all: Journal, span_count: Size) -> Histories {
  require span_count > 0

  spans = all.months.chunks(max(all.months.size.ceil_div(span_count), 1)).list()
  censuses = parallel.map(spans, months => take_census(all, months))
  is_gathered = List.filled_by(all.products.size, product => {
    var smallest: u16 = 0xffff, largest: u16 = 0
    for census in censuses {
      smallest = min(smallest, census[product].smallest)
      largest = max(largest, census[product].largest)
    }

    smallest != largest
  })

  gathered = parallel.filled_by(spans.size, at => gather(all, spans[at], censuses[at], is_gathered))
  Histories { is_gathered, spans: gathered }
}

fn take_census(all: Journal, months: [Month]) -> List<Census> {
  var census = List.filled(all.products.size, Census {})
  for month in months {
    for page in month.pages {
      positions = all.numbers[page.part][..]
      for usual in page.usual {
        edit seen = census[positions[journal.product_of(usual)]]
        seen.usual_count += 1
        seen.smallest = min(seen.smallest, packed.size(usual))
        seen.largest = max(seen.largest, packed.size(usual))
      }

      for (product, _) in page.unusual {
        edit seen = census[positions[product]]
        (seen.smallest, seen.largest) = (0, 0xffff)
      }
    }
  }

  census
}

fn gather(all: Journal, months: [Month], census: [Census], is_gathered: [Bool]) -> Span {
  var starts: List<Size> = [0], total: Size = 0
  for product, seen in census {
    if is_gathered[product] { total += seen.usual_count }
    starts.push(total)
  }

  // No branch could predict which purchases are wanted, so the others all go to one spare place.
  var next = List.filled_by(census.size, at => if is_gathered[at] { starts[at] } else { total })
  var gathered = List<Packed>.filled(total + 1, 0), unusual = Map<Size, List<Purchase>>()
  for month in months {
    first_day = month.when.first_day().day_number() - earliest
    for page in month.pages {
      positions = all.numbers[page.part][..]
      for usual in page.usual {
        product = positions[journal.product_of(usual)]
        at = next[product]
        gathered[at] = packed.with_tag(usual, first_day + journal.days_into_month(usual))
        next[product] = at + Int(is_gathered[product])
      }

      for (product, purchase) in page.unusual {
        unusual.get_or_insert(positions[product], []).push(purchase)
      }
    }
  }

  for product in 0..census.size {
    sort_nearly_sorted(edit gathered[starts[product]..starts[product + 1]])
  }

  Span { starts, usual: gathered, unusual }
}

// In a ledger that's kept in order of date, only one day's purchases can be out of order.
fn sort_nearly_sorted(edit items: [Packed]) {
  for from in 1..items.size {
    item = items[from]
    var to = from
    while to > 0 and items[to - 1] > item {
      items[to] = items[to - 1]
      to -= 1
    }

    items[to] = item
    if from - to > 16 { return items.sort() }
  }
}

// If this is false, the product has only one size.
pub fn Histories.has(self, product: Size) -> Bool { @is_gathered[product] }

// Replaces `purchases` with the product's, in their `order`.
pub fn Histories.read(self, product: Size, edit purchases: List<Purchase>) {
  purchases.clear()
  for span in @spans {
    start = purchases.size
    for usual in span.usual[span.starts[product]..span.starts[product + 1]] {
      purchases.push(packed.purchase(usual, earliest + packed.tag(usual)))
    }

    purchases.extend(span.unusual.get(product) else continue)
    purchases[start..].sort_by(purchase => purchase.order())
  }
}
