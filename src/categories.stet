// Puts each product in the category on which it has the most yen.
import time { YearMonth }
import ./ledger { Entry }
import ./points { Points }
import ./products { Product }
import ./spending { Yen }
import ./typed

// `labels` are as they were first typed, in order of name. `of_product` has positions there.
pub data Categories { labels: List<Text>, of_product: List<Size> }

// A cell that says this is in the same category as the products that have none.
const no_category = "(none)"

// `cells` has each entry's category, and `all` has the entries' products.
pub fn of(
  entries: [Entry],
  cells: [Text],
  all: [Product],
  is_rated: fn(YearMonth) -> Bool,
) -> Categories {
  require cells.size == entries.size

  // Tidying is slow, so rows are first added up by how their category was spelled.
  var by_spelling = Map<Str, Map<(Str, Str), Yen>>()
  for at, entry in entries {
    goods = entry.priced_goods() else continue
    if typed.is_blank_name(cells[at]) { continue }
    edit by_product = by_spelling.get_or_insert(cells[at], Map())
    if is_rated(entry.date.year_month()) {
      by_product.get_or_insert((goods.item[..], goods.size.unit.text()), 0) += entry.yen
    }
  }

  var labels = Map<Text, Str>(), spent = Map<(Str, Str), Map<Text, Yen>>()
  labels[no_category] = no_category
  for spelling, by_product in by_spelling {
    name = typed.name(spelling)
    if not labels.has(name) { labels[name] = spelling }
    for product, yen in by_product {
      spent.get_or_insert(product, Map()).get_or_insert(name, 0) += yen
    }
  }

  names = labels.keys().sorted()
  Categories {
    labels: names.map(name => Text(labels.get(name) else panic("it's a key"))),
    of_product: all.map(product => {
      chosen = spent.get(product.key()).map(by_name => most_spent_on(by_name)) else no_category
      names.partition_point(name => name < chosen)
    }),
  }
}

fn most_spent_on(by_name: Map<Text, Yen>) -> Text {
  most = by_name.entry_list().min_by(each => (-each.value, each.key[..])) else panic("it has a row")
  most.key
}

// Adds up the points of each category's products.
pub fn Categories.add_up(self, by_product: [Points]) -> List<Points> {
  claim result.size == @labels.size and result.sum() == by_product.sum()

  var sums = List<Points>.filled(@labels.size, 0)
  for product, amount in by_product { sums[@of_product[product]] += amount }
  sums
}
