// Shows that each product's place in a span is filled with just its own purchases.
part of histories

// A purchase with its product's position. `dated` has the tag that it's given in a span.
spec data Usual { product: Int, dated: Packed }
spec data Unusual { product: Int, purchase: Purchase }

spec fn dated_in(when: time.YearMonth, usual: Packed) -> Packed {
  packed.with_tag(usual, time.epoch_day(when.first_day()) - earliest + pages.days_into_month(usual))
}

spec fn undated(dated: Packed) -> Purchase { packed.unpacked(dated, earliest + packed.tag(dated)) }

spec fn usual_of(page: Page, when: time.YearMonth, numbers: [List<u32>]) -> [Usual] {
  page.usual.map(usual => Usual {
    product: pages.position_of(numbers, page.part, pages.product_of(usual)),
    dated: dated_in(when, usual),
  })
}

spec fn usual_on(pages: [Page], when: time.YearMonth, numbers: [List<u32>]) -> [Usual] {
  pages.flat_map(page => usual_of(page, when, numbers))
}

spec fn usual_in(months: [Month], numbers: [List<u32>]) -> [Usual] {
  months.flat_map(month => usual_on(month.pages, month.when, numbers))
}

spec fn unusual_of(page: Page, numbers: [List<u32>]) -> [Unusual] {
  page.unusual.map(each => Unusual {
    product: pages.position_of(numbers, page.part, each.0),
    purchase: each.1,
  })
}

spec fn unusual_on(pages: [Page], numbers: [List<u32>]) -> [Unusual] {
  pages.flat_map(page => unusual_of(page, numbers))
}

spec fn unusual_in(months: [Month], numbers: [List<u32>]) -> [Unusual] {
  months.flat_map(month => unusual_on(month.pages, numbers))
}

spec fn is_among(product: Int, purchase: Purchase, usual: [Usual], unusual: [Unusual]) -> Bool {
  (any each in usual { each.product == product and undated(each.dated) == purchase })
    or unusual.has(Unusual { product, purchase })
}

spec fn of_product(usual: [Usual], product: Int) -> [Packed] {
  usual.filter(each => each.product == product).map(each => each.dated)
}

proof fn one_more_of_a_product(usual: [Usual], one: Usual) {
  claim every product: Int {
    of_product(usual + [one], product)
      == of_product(usual, product) + if product == one.product { [one.dated] } else { [] }
  }
}

spec fn is_census(census: [Census], usual: [Usual], unusual: [Unusual]) -> Bool {
  (every product, seen in census { seen.usual_count == of_product(usual, product).size })
    and (every each in usual {
      census.get(each.product) is some(seen)
        and seen.smallest <= packed.size(each.dated) <= seen.largest
    })
    and every each in unusual {
      census.get(each.product) is some(seen) and seen.smallest == 0 and seen.largest == 0xffff
    }
}

spec fn has_one_size_in(censuses: [List<Census>], product: Int) -> Bool {
  every a in censuses {
    every b in censuses {
      0 <= product < min(a.size, b.size) and a[product].largest <= b[product].smallest
    }
  }
}

spec fn is_rising(starts: [Size]) -> Bool {
  every later in 0..starts.size {
    every at in 0..later { starts[at] <= starts[later] }
  }
}

spec fn region(gathered: [Packed], starts: [Size], product: Int) -> [Packed] {
  if 0 <= product < starts.size - 1 and starts[product] <= starts[product + 1] <= gathered.size {
    gathered[starts[product]..starts[product + 1]]
  } else {
    []
  }
}

// No product has overrun its place.
spec fn has_room(next: [Size], starts: [Size], is_gathered: [Bool]) -> Bool {
  require next.size == is_gathered.size == starts.size - 1

  every product in 0..next.size {
    not is_gathered[product] or next[product] <= starts[product + 1]
  }
}

spec fn is_dealt(
  gathered: [Packed],
  next: [Size],
  starts: [Size],
  is_gathered: [Bool],
  usual: [Usual],
) -> Bool {
  next.size == is_gathered.size == starts.size - 1
    and is_rising(starts)
    and gathered.size == starts[next.size] + 1
    and (every product in 0..next.size {
      next[product]
        == if is_gathered[product] {
          starts[product] + of_product(usual, product).size
        } else {
          starts[next.size]
        }
    })
    and (not has_room(next, starts, is_gathered) or every product in 0..next.size {
      not is_gathered[product]
        or gathered[starts[product]..next[product]] == of_product(usual, product)
    })
}

spec fn listed_for(listed: Map<Size, List<Purchase>>, product: Int) -> [Purchase] {
  if listed.get(product) is some(purchases) { purchases } else { [] }
}

spec fn is_listed(listed: Map<Size, List<Purchase>>, unusual: [Unusual]) -> Bool {
  every product: Size {
    every purchase: Purchase {
      listed_for(listed, product).has(purchase) == unusual.has(Unusual { product, purchase })
    }
  }
}

spec fn Dealer.has_dealt(self, usual: [Usual], unusual: [Unusual]) -> Bool {
  @usual_so_far == usual and @unusual_so_far == unusual
}

spec fn Dealer.has_added(self, before: Dealer, usual: [Usual], unusual: [Unusual]) -> Bool {
  @has_dealt(before.usual_so_far + usual, before.unusual_so_far + unusual)
    and @starts == before.starts
    and @is_gathered == before.is_gathered
}

spec fn Span.holds(self, product: Int, usual: [Usual], unusual: [Unusual]) -> Bool {
  is_permutation(region(@usual, @starts, product), of_product(usual, product))
    and is_listed(@unusual, unusual)
}

spec fn Span.usual_history(self, product: Int) -> [Purchase] {
  region(@usual, @starts, product).map(dated => undated(dated))
}

spec fn Span.has(self, product: Int, purchase: Purchase) -> Bool {
  @usual_history(product).has(purchase) or listed_for(@unusual, product).has(purchase)
}

proof fn span_has_its_purchases(
  span: Span,
  product: Size,
  purchase: Purchase,
  usual: [Usual],
  unusual: [Unusual],
) {
  require span.holds(product, usual, unusual)
  claim span.has(product, purchase) == is_among(product, purchase, usual, unusual)

  permutation_map(
    region(span.usual, span.starts, product),
    of_product(usual, product),
    dated => undated(dated),
  )
}

proof fn dating_keeps_the_purchase(when: time.YearMonth, usual: Packed) {
  claim undated(dated_in(when, usual)) == pages.unpacked(usual, when)

  day = time.epoch_day(when.first_day()) + pages.days_into_month(usual)
  prove earliest + packed.tag(dated_in(when, usual)) == day
}

proof fn page_has_its_purchases(
  page: Page,
  when: time.YearMonth,
  numbers: [List<u32>],
  product: Int,
  purchase: Purchase,
) {
  claim page.placed(when, numbers).has((product, purchase))
    == is_among(product, purchase, usual_of(page, when, numbers), unusual_of(page, numbers))

  prove every usual in page.usual {
    undated(dated_in(when, usual)) == pages.unpacked(usual, when)
  } by {
    dating_keeps_the_purchase(when, usual)
  }

  prove page.placed(when, numbers)
    == usual_of(page, when, numbers).map(each => (each.product, undated(each.dated)))
      + unusual_of(page, numbers).map(each => (each.product, each.purchase))
}

proof fn pages_have_their_purchases(
  pages: [Page],
  when: time.YearMonth,
  numbers: [List<u32>],
  product: Int,
  purchase: Purchase,
) {
  decreases pages.size
  claim pages.flat_map(page => page.placed(when, numbers)).has((product, purchase))
    == is_among(product, purchase, usual_on(pages, when, numbers), unusual_on(pages, numbers))

  if pages.last() is some(last) {
    pages_have_their_purchases(pages[..pages.size - 1], when, numbers, product, purchase)
    page_has_its_purchases(last, when, numbers, product, purchase)
  }
}

proof fn months_have_their_purchases(
  months: [Month],
  numbers: [List<u32>],
  product: Int,
  purchase: Purchase,
) {
  decreases months.size
  claim months.any(month => month.purchases(numbers).has((product, purchase)))
    == is_among(product, purchase, usual_in(months, numbers), unusual_in(months, numbers))

  if months.last() is some(last) {
    earlier = months[..months.size - 1]
    months_have_their_purchases(earlier, numbers, product, purchase)
    pages_have_their_purchases(last.pages, last.when, numbers, product, purchase)
  }
}

proof fn spans_have_the_journal(
  all: Journal,
  spans: [[Month]],
  censuses: [List<Census>],
  histories: Histories,
) {
  require spans.flat_map(months => months) == all.months
  require spans.size == censuses.size == histories.spans.size,
    histories.is_gathered.size == all.products.size
  require every at in 0..spans.size {
    is_census(censuses[at], usual_in(spans[at], all.numbers), unusual_in(spans[at], all.numbers))
  }

  require every product, is_gathered in histories.is_gathered {
    if is_gathered {
      every at in 0..spans.size {
        histories.spans[at].holds(
          product,
          usual_in(spans[at], all.numbers),
          unusual_in(spans[at], all.numbers),
        )
      }
    } else {
      has_one_size_in(censuses, product)
    }
  }

  claim histories.are_of(all)

  prove every product in 0..all.products.size {
    every purchase: Purchase {
      all.has(product, purchase) == is_in_a_span(spans, all.numbers, product, purchase)
    }
  } by {
    journal_is_its_spans(all, spans, product, purchase)
  }

  prove every product, is_gathered in histories.is_gathered {
    every purchase: Purchase {
      if is_gathered {
        histories.holds(product, purchase) == is_in_a_span(spans, all.numbers, product, purchase)
      }
    }
  } by {
    prove every at in 0..spans.size {
      histories.spans[at].has(product, purchase) == is_among(
        product,
        purchase,
        usual_in(spans[at], all.numbers),
        unusual_in(spans[at], all.numbers),
      )
    } by {
      span_has_its_purchases(
        histories.spans[at],
        product,
        purchase,
        usual_in(spans[at], all.numbers),
        unusual_in(spans[at], all.numbers),
      )
    }
  }

  prove every product, is_gathered in histories.is_gathered {
    every a: Purchase {
      every b: Purchase {
        if not is_gathered
            and is_in_a_span(spans, all.numbers, product, a)
            and is_in_a_span(spans, all.numbers, product, b) {
          a.size == b.size
        }
      }
    }
  }
}

spec fn is_in_a_span(
  spans: [[Month]],
  numbers: [List<u32>],
  product: Int,
  purchase: Purchase,
) -> Bool {
  any at in 0..spans.size {
    is_among(product, purchase, usual_in(spans[at], numbers), unusual_in(spans[at], numbers))
  }
}

proof fn journal_is_its_spans(all: Journal, spans: [[Month]], product: Int, purchase: Purchase) {
  require spans.flat_map(months => months) == all.months
  claim all.has(product, purchase) == is_in_a_span(spans, all.numbers, product, purchase)

  prove every at in 0..spans.size {
    spans[at].any(month => month.purchases(all.numbers).has((product, purchase))) == is_among(
      product,
      purchase,
      usual_in(spans[at], all.numbers),
      unusual_in(spans[at], all.numbers),
    )
  } by {
    months_have_their_purchases(spans[at], all.numbers, product, purchase)
  }
}
