// Counts a purchase in pages, to show that none is lost, repeated or given to another product.
part of journal

spec fn names_of(names: [[Name]], part: Int) -> [Name] {
  if 0 <= part < names.size { names[part] } else { [] }
}

// `names` has each part's.
spec fn times_on(pages: [Page], names: [[Name]], wanted: Bought) -> Int {
  pages.sum(page => page.times(names_of(names, page.part), wanted))
}

spec fn times_joined(by_month: Map<YearMonth, Month>, names: [[Name]], wanted: Bought) -> Int {
  if by_month.get(wanted.when) is some(month) { times_on(month.pages, names, wanted) } else { 0 }
}

spec fn Month.has_counts_of(self, bought: [Bought], names: [[Name]]) -> Bool {
  every each: Bought {
    each.when != @when or bought.count_of(each) == times_on(@pages, names, each)
  }
}

spec fn all_lead_to(numbers: [List<u32>], all: [Name], names: [[Name]]) -> Bool {
  numbers.size == names.size
    and every part in 0..names.size { spellings.leads_to(numbers[part], all, names[part]) }
}

proof fn pages_keep_the_names(
  pages: [Page],
  names: [[Name]],
  all: [Name],
  numbers: [List<u32>],
  wanted: Bought,
) {
  require all_lead_to(numbers, all, names)
  decreases pages.size
  claim times_on(pages, names, wanted)
    == pages
      .flat_map(page => page.placed(wanted.when, numbers))
      .count(
        ((product, purchase)) => purchase == wanted.purchase and all.get(product) == wanted.name
      )

  if pages.last() is some(last) {
    pages_keep_the_names(pages[..pages.size - 1], names, all, numbers, wanted)
    own = names_of(names, last.part)
    prove every number: Int {
      all.get(position_of(numbers, last.part, number)) == own.get(number)
    }
  }
}

proof fn numbers_keep_the_names(
  month: Month,
  bought: [Bought],
  names: [[Name]],
  all_products: [Product],
  numbers: [List<u32>],
) {
  spec all = all_products.map(one => one.name())

  require month.has_counts_of(bought, names), all_lead_to(numbers, all, names)

  claim month.keeps(bought, all_products, numbers)

  prove every each: Bought {
    each.when != month.when
      or times_on(month.pages, names, each) == month.purchases(numbers)
        .count(((product, purchase)) => purchase == each.purchase and all.get(product) == each.name)
  } by {
    pages_keep_the_names(month.pages, names, all, numbers, each)
  }
}

spec fn total_in(by_month: Map<YearMonth, Month>, when: YearMonth) -> Int {
  if by_month.get(when) is some(month) { month.spent } else { 0 }
}
