// Counts how many times a page has a purchase.
part of pages

pub spec fn Page.is_below(self, product_count: Int) -> Bool {
  (every usual in @usual { product_of(usual) < product_count })
    and every each in @unusual { each.0 < product_count }
}

pub spec fn times_usual(purchases: [Packed], names: [Name], wanted: Bought) -> Int {
  purchases.count(
    usual => unpacked(usual, wanted.when) == wanted.purchase
      and names.get(product_of(usual)) == wanted.name
  )
}

spec fn times_unusual(purchases: [(Size, Purchase)], names: [Name], wanted: Bought) -> Int {
  purchases.count(each => each.1 == wanted.purchase and names.get(each.0) == wanted.name)
}

// How many times a page has a purchase from its own month. `names` is its part's.
pub spec fn Page.times(self, names: [Name], wanted: Bought) -> Int {
  times_usual(@usual, names, wanted) + times_unusual(@unusual, names, wanted)
}

pub proof fn new_name_is_unused(page: Page, names: [Name], name: Name, wanted: Bought) {
  require page.is_below(names.size)
  claim page.times(names + [name], wanted) == page.times(names, wanted)
}
