// Compares two periods, and works out the figures that the `--why` report shows.
import time { YearMonth }
import ./categories { Categories }
import ./causes { Causes }
import ./inflation { Refusal }
import ./journal
import ./ledger { Sheet }
import ./levels { Levels }
import ./links { MinShared }
import ./parts
import ./periods { Periods }
import ./points { Points }
import ./products { Product }
import ./ranking { Top }
import ./survey { Survey }
import ./unit_prices { Pool }

// `base` is only checked.
pub data Question { periods: Periods, top: Top, min_shared: MinShared, base: YearMonth? }

// `index` is the later period's, where the earlier's is 100. There are no categories, here or in
// the items, unless the ledger has a column for them.
pub data Answer {
  periods: Periods,
  index: F64,
  pair_count: Size,
  causes: Causes,
  categories: List<Category>?,
  items: List<Item>,
  others: Points?,
  total: Points,
}

// `unit_price` is the later period's over the earlier's, if they can be compared.
pub data Item { product: Product, category: Text?, unit_price: F64?, points: Points }

pub data Category { label: Text, points: Points }

pub data NoRatedPair { periods: Periods }

// The positions of two rated months, and the logarithm of the ratio of their indexes.
data Pair { earlier: Size, later: Size, log_change: F64 }

spec fn is_steady(product: Int, found: Survey) -> Bool {
  parts.is_steady(product, found.baskets, found.varieties.product_of)
}

pub fn answer(sheet: Sheet, question: Question) -> Answer {
  // The items' points add up exactly to the total, and so do the categories'.
  claim if succeeds {
    result.items.sum(item => item.points) + (result.others else 0) == result.total
  }

  claim if succeeds and result.categories is some(listed) {
    listed.sum(category => category.points) == result.total
  }

  // An item whose unit prices never change gets no points, and isn't listed.
  claim every survey.of returned found {
    every points.of returned shares {
      every at, amount in shares?.by_part else [] { amount == 0 or not is_steady(at, found) }
    }
  }

  claim if succeeds {
    every survey.of(all) returned found {
      every item in result.items {
        any at, product in all.products { product == item.product and not is_steady(at, found) }
      }
    }
  }

  all = journal.of(sheet.entries)
  all_products = copy all.products
  found = survey.of(all)
  levels = found.levels(question.min_shared)
  _ = inflation.find_base(found.months, levels, question.base)
  pairs = rated_pairs(question.periods, found, levels)
  if pairs.is_empty() { fail NoRatedPair { periods: question.periods } }

  spending = total_causes(found, levels, pairs)
  log_change = pairs.sum(pair => pair.log_change) / F64(pairs.size)
  shares = points.of(log_change, parts_of(found, levels, pairs, all_products.size))
    else fail Refusal.too_large(found.months[pairs[pairs.size - 1].later].when)
  ranked = ranking.furthest(shares.by_part, question.top)
  changes = direct_changes(found, pairs, all_products.size)
  filed = sheet.categories.map(
    cells => categories.of(
      sheet.entries,
      cells,
      all_products,
      when => is_rated(when, found, levels),
    )
  )
  Answer {
    periods: question.periods,
    index: inflation.index_of(log_change),
    pair_count: pairs.size,
    causes: spending,
    categories: filed.map(each => category_lines(each, shares.by_part)),
    items: ranked.listed.map(line => Item {
      product: all_products[line.at],
      category: filed.map(each => each.labels[each.of_product[line.at]]),
      unit_price: changes[line.at].map(change => inflation.index_of(change) / 100.0),
      points: line.points,
    }),
    others: ranked.others,
    total: shares.total,
  }
}

fn is_rated(when: YearMonth, found: Survey, levels: Levels) -> Bool {
  found.find_month(when) is some(at) and levels.is_rated(at)
}

fn rated_pairs(periods: Periods, found: Survey, levels: Levels) -> List<Pair> {
  periods.pairs().filter_map(((from, to)) => {
    (earlier, later) = (try found.find_month(from), try found.find_month(to))
    Pair { earlier, later, log_change: try levels.log_change(earlier, later) }
  })
}

// Adds up what the monthly report shows for each later month, with the earlier as its base.
fn total_causes(found: Survey, levels: Levels, pairs: [Pair]) -> Causes {
  spent = found.spent_by_month(levels)
  var total = Causes { prices: 0, quantity: 0, other: 0 }
  for Pair { earlier, later, log_change } in pairs {
    rated = inflation.rate(spent[earlier], spent[later], log_change)
      else fail Refusal.too_large(found.months[later].when)
    total.prices += rated.causes.prices
    total.quantity += rated.causes.quantity
    total.other += rated.causes.other
  }

  total
}

// Returns each product's part of the mean of the pairs' changes.
fn parts_of(found: Survey, levels: Levels, pairs: [Pair], product_count: Size) -> List<F64> {
  var weights = List.filled(found.months.size, 0.0)
  for pair in pairs {
    weights[pair.earlier] = -1.0 / F64(pairs.size)
    weights[pair.later] = 1.0 / F64(pairs.size)
  }

  parts.by_product(found.baskets, found.varieties.product_of, product_count, levels.links, weights)
}

fn direct_changes(found: Survey, pairs: [Pair], product_count: Size) -> List<F64?> {
  var earlier = Pool(), later = Pool()
  for pair in pairs {
    earlier.add(found.baskets[pair.earlier])
    later.add(found.baskets[pair.later])
  }

  unit_prices.changes(earlier, later, found.varieties.product_of, product_count)
}

fn category_lines(filed: Categories, by_product: [Points]) -> List<Category> {
  ranking.all(filed.add_up(by_product))
    .map(line => Category { label: filed.labels[line.at], points: line.points })
}
