// Gathers each product's purchases from a journal, for the products that need it.
//
// Most products only ever have one size. They can't have shrunk and aren't weighed, so their
// purchases are left where they are.
part proofs/histories

import parallel
import time
import ./journal { Journal, Month }
import ./packed { Packed }
import ./pages { Page }
import ./products { Purchase }

pub type Histories { is_gathered: List<Bool>, spans: List<Span> }

// What was gathered from a run of months, by one core. A product's usual purchases are from
// `starts[product]` up to the next product's start, and their tags are the days since `earliest`.
type Span { starts: List<Size>, usual: List<Packed>, unusual: Map<Size, List<Purchase>> }

// A tag can't be negative, so days are counted from the first date that a ledger can have. The
// 10,000 years from there still fit in one.
const earliest: time.DayNumber = time.Date { year: 0, month: 1, day: 1 }.day_number()

// What a run of months bought of one product. An unusual purchase counts as every size.
data Census { usual_count: Size = 0, smallest: u16 = 0xffff, largest: u16 = 0 }

pub fn of(all: Journal, span_count: Size) -> Histories {
  require span_count > 0
  claim result.are_of(all)

  spans = all.months.chunks(max(all.months.size.ceil_div(span_count), 1)).list()
  censuses = parallel.map(spans, months => take_census(all, months))
  is_gathered = List.filled_by(all.products.size, product => has_several_sizes(censuses, product))
  gathered = parallel.filled_by(spans.size, at => gather(all, spans[at], censuses[at], is_gathered))
  histories = Histories { is_gathered, spans: gathered }

  proof spans_have_the_journal(all, spans, censuses, histories)
  histories
}

inline fn has_several_sizes(censuses: [List<Census>], product: Size) -> Bool {
  claim result or has_one_size_in(censuses, product)

  var smallest: u16 = 0xffff, largest: u16 = 0
  for at, census in censuses {
    invariant every done in censuses[..at] {
      product < done.size
        and smallest <= done[product].smallest
        and done[product].largest <= largest
    }

    smallest = min(smallest, census[product].smallest)
    largest = max(largest, census[product].largest)
  }

  smallest != largest
}

fn take_census(all: Journal, months: [Month]) -> List<Census> {
  claim result.size == all.products.size
  claim is_census(result, usual_in(months, all.numbers), unusual_in(months, all.numbers))

  var census = List.filled(all.products.size, Census {})
  for done, month in months {
    spec usual_before = usual_in(months[..done], all.numbers)
    spec unusual_before = unusual_in(months[..done], all.numbers)

    invariant is_census(census, usual_before, unusual_before)

    for at, page in month.pages {
      spec usual_so_far = usual_before + usual_on(month.pages[..at], month.when, all.numbers)
      spec unusual_so_far = unusual_before + unusual_on(month.pages[..at], all.numbers)

      invariant is_census(census, usual_so_far, unusual_so_far)

      count_page(
        edit census,
        page,
        all.numbers,
        month.when,
        proof_only(usual_so_far),
        proof_only(unusual_so_far),
      )
    }
  }

  census
}

inline fn count_page(
  edit census: [Census],
  page: Page,
  numbers: [List<u32>],
  _when: time.YearMonth,
  usual_so_far: ProofOnly<List<Usual>>,
  unusual_so_far: ProofOnly<List<Unusual>>,
) {
  proved require is_census(census, usual_so_far, unusual_so_far)
  claim is_census(
    census,
    usual_so_far + usual_of(page, _when, numbers),
    unusual_so_far + unusual_of(page, numbers),
  )

  positions = numbers[page.part][..]
  for at, usual in page.usual {
    invariant is_census(census, usual_so_far + usual_of(page, _when, numbers)[..at], unusual_so_far)

    prove usual_so_far + usual_of(page, _when, numbers)[..at + 1]
      == usual_so_far + usual_of(page, _when, numbers)[..at] + [usual_of(page, _when, numbers)[at]]
    proof one_more_of_a_product(
      usual_so_far + usual_of(page, _when, numbers)[..at],
      usual_of(page, _when, numbers)[at],
    )
    edit seen = census[positions[pages.product_of(usual)]]
    seen.usual_count += 1
    seen.smallest = min(seen.smallest, packed.size(usual))
    seen.largest = max(seen.largest, packed.size(usual))
  }

  prove usual_of(page, _when, numbers)[..page.usual.size] == usual_of(page, _when, numbers)
  for at, (product, _) in page.unusual {
    invariant is_census(
      census,
      usual_so_far + usual_of(page, _when, numbers),
      unusual_so_far + unusual_of(page, numbers)[..at],
    )

    edit seen = census[positions[product]]
    (seen.smallest, seen.largest) = (0, 0xffff)
  }
}

fn gather(all: Journal, months: [Month], census: [Census], is_gathered: [Bool]) -> Span {
  spec all_usual = usual_in(months, all.numbers)
  spec all_unusual = unusual_in(months, all.numbers)
  proved require is_census(census, all_usual, all_unusual) and is_gathered.size == census.size
  claim every product in 0..census.size {
    not is_gathered[product] or result.holds(product, all_usual, all_unusual)
  }

  var dealer = Dealer(starts_for(census, is_gathered), is_gathered)
  for done, month in months {
    invariant dealer.has_dealt(
      usual_in(months[..done], all.numbers),
      unusual_in(months[..done], all.numbers),
    )

    dealer.add_month(month, all.numbers)
  }

  dealer.into_span()
}

// Returns where each product's usual purchases start, and then where the last one's end.
inline fn starts_for(census: [Census], is_gathered: [Bool]) -> List<Size> {
  proved require is_gathered.size == census.size
  claim result.size == census.size + 1 and is_rising(result)
  claim every product, seen in census {
    not is_gathered[product] or result[product + 1] == result[product] + seen.usual_count
  }

  var starts: List<Size> = [0], total: Size = 0
  for product, seen in census {
    if is_gathered[product] { total += seen.usual_count }
    starts.push(total)
  }

  starts
}

// Deals purchases out to their products. `next` has where each product's next usual one goes. No
// branch could predict which are wanted, so the others all go to one spare place at the end.
type Dealer {
  is_gathered: [Bool],
  starts: List<Size>,
  next: List<Size>,
  usual: List<Packed>,
  unusual: Map<Size, List<Purchase>> = Map(),
  usual_so_far: ProofOnly<List<Usual>> = proof_only([]),
  unusual_so_far: ProofOnly<List<Unusual>> = proof_only([]),
}
  claim is_dealt(@usual, @next, @starts, @is_gathered, @usual_so_far)
  claim is_listed(@unusual, @unusual_so_far)

inline fn Dealer.new(take starts: List<Size>, is_gathered: [Bool]) -> Dealer {
  proved require starts.size == is_gathered.size + 1 and is_rising(starts)
  claim result.has_dealt([], []) and result.starts == starts and result.is_gathered == is_gathered

  spare = starts[is_gathered.size]
  next = List.filled_by(is_gathered.size, at => if is_gathered[at] { starts[at] } else { spare })
  Dealer { is_gathered, starts, next, usual: List.filled(spare + 1, 0) }
}

inline fn Dealer.add_month(edit self, month: Month, numbers: [List<u32>]) {
  claim @has_added(
    old self,
    usual_on(month.pages, month.when, numbers),
    unusual_on(month.pages, numbers),
  )

  first_day = month.when.first_day().day_number() - earliest
  for at, page in month.pages {
    spec done = month.pages[..at]

    invariant @has_added(old self, usual_on(done, month.when, numbers), unusual_on(done, numbers))

    positions = numbers[page.part][..]
    spec before = self
    for count, usual in page.usual {
      invariant @has_added(before, usual_of(page, month.when, numbers)[..count], [])

      dated = packed.with_tag(usual, first_day + pages.days_into_month(usual))
      @add_usual(positions[pages.product_of(usual)], dated)
    }

    for count, (product, purchase) in page.unusual {
      invariant @has_added(
        before,
        usual_of(page, month.when, numbers),
        unusual_of(page, numbers)[..count],
      )

      @add_unusual(positions[product], purchase)
    }
  }
}

inline fn Dealer.add_usual(edit self, product: Size, dated: Packed) {
  claim @has_added(old self, [Usual { product, dated }], [])

  to = @next[product]
  @usual[to] = dated
  @next[product] = to + Int(@is_gathered[product])
  @usual_so_far = proof_only(@usual_so_far + [Usual { product, dated }])
}

inline fn Dealer.add_unusual(edit self, product: Size, purchase: Purchase) {
  claim @has_added(old self, [], [Unusual { product, purchase }])

  @unusual.get_or_insert(product, []).push(purchase)
  @unusual_so_far = proof_only(@unusual_so_far + [Unusual { product, purchase }])
}

inline fn Dealer.into_span(take self) -> Span {
  proved require every product, is_gathered in @is_gathered {
    not is_gathered
      or @starts[product + 1] == @starts[product] + of_product(@usual_so_far, product).size
  }

  claim every product, is_gathered in @is_gathered {
    not is_gathered or result.holds(product, @usual_so_far, @unusual_so_far)
  }

  var Dealer { starts, usual, unusual, .. } = take self
  sort_each(edit usual, starts)
  Span { starts, usual, unusual }
}

inline fn sort_each(edit gathered: [Packed], starts: [Size]) {
  proved require is_rising(starts) and every start in starts { start <= gathered.size }
  claim every product in 0..starts.size - 1 {
    is_permutation(region(gathered, starts, product), region(old gathered, starts, product))
  }

  for product in 0..starts.size - 1 {
    invariant every each in 0..starts.size - 1 {
      is_permutation(region(gathered, starts, each), region(old gathered, starts, each))
    }

    spec before = gathered
    sort_nearly_sorted(edit gathered[starts[product]..starts[product + 1]])
    prove every each in 0..starts.size - 1 {
      each == product or region(gathered, starts, each) == region(before, starts, each)
    }

    prove is_permutation(region(gathered, starts, product), region(before, starts, product))
  }
}

// In a ledger that's kept in order of date, only one day's purchases can be out of order.
fn sort_nearly_sorted(edit items: [Packed]) {
  claim is_permutation(items, old items)

  for from in 1..items.size {
    item = items[from]
    var to = from
    while to > 0 and items[to - 1] > item {
      // There's a hole at `to`, and putting the item in it gives back all the items.
      invariant 0 <= to <= from and is_permutation(items.with_item_at(to, item), old items)

      items[to] = items[to - 1]
      to -= 1
    }

    items[to] = item
    if from - to > 16 { return items.sort() }
  }
}

// If this is false, the product has only one size.
pub fn Histories.has(self, product: Size) -> Bool { @is_gathered[product] }

// Replaces `purchases` with the product's, in their `order`.
pub fn Histories.read(self, product: Size, edit purchases: List<Purchase>) {
  claim every purchase: Purchase { purchases.has(purchase) == @holds(product, purchase) }

  purchases.clear()
  for span in @spans { span.read(product, edit purchases) }
}

inline fn Span.read(self, product: Size, edit purchases: List<Purchase>) {
  claim every purchase: Purchase {
    purchases.has(purchase) == ((old purchases).has(purchase) or @has(product, purchase))
  }

  start = purchases.size
  for at, usual in @usual[@starts[product]..@starts[product + 1]] {
    invariant purchases == old purchases + @usual_history(product)[..at]

    purchases.push(packed.purchase(usual, earliest + packed.tag(usual)))
  }

  purchases.extend(@unusual.get(product) else return)
  spec added = @usual_history(product) + listed_for(@unusual, product)
  prove purchases[start..] == added
  purchases[start..].sort_by(purchase => purchase.order())
  prove is_permutation(purchases[start..], added)
    and purchases == old purchases + purchases[start..]
}

// The rest of this file defines terms for claims.

// A product that's gathered has all its own purchases, and no others. Any other has one size.
pub spec fn Histories.are_of(self, all: Journal) -> Bool {
  @is_gathered.size == all.products.size and every product, is_gathered in @is_gathered {
    if is_gathered {
      every purchase: Purchase { @holds(product, purchase) == all.has(product, purchase) }
    } else {
      has_one_size(all, product)
    }
  }
}

pub spec fn has_one_size(all: Journal, product: Int) -> Bool {
  every a: Purchase {
    every b: Purchase {
      if all.has(product, a) and all.has(product, b) { a.size == b.size }
    }
  }
}

pub spec fn Histories.holds(self, product: Int, purchase: Purchase) -> Bool {
  @spans.any(span => span.has(product, purchase))
}
