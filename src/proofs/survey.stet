// Joins what's proved of the journal, the varieties and the baskets.
part of survey

proof fn purchase_is_a_row(
  ledger: Journal,
  month: journal.Month,
  product: Int,
  purchase: Purchase,
) {
  require ledger.months.has(month), month.purchases(ledger.numbers).has((product, purchase))
  require 0 <= product < ledger.products.size

  spec row = Bought { when: month.when, name: ledger.products[product].name(), purchase }
  claim ledger.bought.has(row)
}

proof fn month_is_unmixed(ledger: Journal, at: Int, all: Varieties, basket: Basket) {
  require 0 <= at < ledger.months.size, all.are_of(ledger)

  spec month = ledger.months[at]

  require basket.is_of(month, ledger.numbers, all)

  claim is_unmixed(month, ledger, all)

  prove every each in month.purchases(ledger.numbers) {
    0 <= each.0 < ledger.products.size
      and all.product_of.get(all.variety(each.0, each.1)) == each.0
      and ledger.bought.has(Bought {
        when: month.when,
        name: ledger.products[each.0].name(),
        purchase: each.1,
      })
  }
}

proof fn journal_has_only_rows(ledger: Journal, product: Int, purchase: Purchase) {
  require 0 <= product < ledger.products.size, ledger.has(product, purchase)
  claim any row in ledger.bought {
    row.purchase == purchase and row.name == ledger.products[product].name()
  }

  if ledger.months.first_where(month => month.purchases(ledger.numbers).has((product, purchase)))
      is some(month) {
    purchase_is_a_row(ledger, month, product, purchase)
  }
}

proof fn shrink_is_in_one_unit(ledger: Journal, all: Varieties, shrink: Shrink) {
  require all.are_of(ledger), all.shrinks.has(shrink)
  claim is_in_one_unit(shrink, ledger)

  varieties.shrink_is_one_products(all, ledger, shrink)
  prove every product, each in ledger.products {
    if each.unit == shrink.unit
        and ledger.has(product, shrink.before)
        and ledger.has(product, shrink.after) {
      is_in_one_unit(shrink, ledger)
    }
  } by {
    journal_has_only_rows(ledger, product, shrink.before)
    journal_has_only_rows(ledger, product, shrink.after)
  }
}
