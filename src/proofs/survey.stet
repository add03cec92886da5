// Joins what's proved of the journal, the varieties and the baskets.
part of survey

proof fn purchase_is_a_row(
  journal: Journal,
  month: journal.Month,
  product: Int,
  purchase: Purchase,
) {
  require journal.months.has(month), month.purchases(journal.numbers).has((product, purchase))
  require 0 <= product < journal.products.size

  spec row = Bought { when: month.when, name: journal.products[product].name(), purchase }
  claim journal.bought.has(row)
}

proof fn month_is_unmixed(journal: Journal, at: Int, all: Varieties, basket: Basket) {
  require 0 <= at < journal.months.size, all.are_of(journal)

  spec month = journal.months[at]

  require basket.is_of(month, journal.numbers, all)

  claim is_unmixed(month, journal, all)

  prove every each in month.purchases(journal.numbers) {
    0 <= each.0 < journal.products.size
      and all.product_of.get(all.variety(each.0, each.1)) == each.0
      and journal.bought.has(Bought {
        when: month.when,
        name: journal.products[each.0].name(),
        purchase: each.1,
      })
  }
}

proof fn journal_has_only_rows(journal: Journal, product: Int, purchase: Purchase) {
  require 0 <= product < journal.products.size, journal.has(product, purchase)
  claim any row in journal.bought {
    row.purchase == purchase and row.name == journal.products[product].name()
  }

  if journal.months.first_where(month => month.purchases(journal.numbers).has((product, purchase)))
      is some(month) {
    purchase_is_a_row(journal, month, product, purchase)
  }
}

proof fn shrink_is_in_one_unit(journal: Journal, all: Varieties, shrink: Shrink) {
  require all.are_of(journal), all.shrinks.has(shrink)
  claim is_in_one_unit(shrink, journal)

  varieties.shrink_is_one_products(all, journal, shrink)
  prove every product, each in journal.products {
    if each.unit == shrink.unit
        and journal.has(product, shrink.before)
        and journal.has(product, shrink.after) {
      is_in_one_unit(shrink, journal)
    }
  } by {
    journal_has_only_rows(journal, product, shrink.before)
    journal_has_only_rows(journal, product, shrink.after)
  }
}
