// Finds out what each month bought, at what unit prices, and how the months' prices compare.
part proofs/survey

import time { YearMonth }
import ./baskets { Basket }
import ./causes { Spent }
import ./geks
import ./histories
import ./journal { Journal }
import ./levels { Levels }
import ./links { MinShared }
import ./pairs
import ./products { Bought, Purchase }
import ./rating
import ./recurring
import ./shrinkage { Shrink }
import ./varieties { Varieties }

// A job for one core has at least this many purchases, or it isn't worth a thread.
const job_purchases = 8192

// What each month bought, and at what unit prices. The months no longer have their pages.
pub type Survey {
  pub readonly months: List<journal.Month>,
  pub readonly varieties: Varieties,
  pub readonly baskets: List<Basket>,
}
  claim @baskets.size == @months.size and baskets.are_counted(@baskets, @varieties.product_of)

spec fn Survey.shares_enough(self, a: Int, b: Int, min_shared: Int) -> Bool {
  0 <= a < @baskets.size
    and 0 <= b < @baskets.size
    and a != b
    and links.shared_count(@baskets[a], @baskets[b], @varieties.product_of) >= min_shared
}

// A month is rated if and only if it shares enough products with another month that is. If any two
// months share enough, some month is rated.
pub spec fn Survey.is_rating(self, is_rated: [Bool], min_shared: Int) -> Bool {
  opaque
  every a in 0..is_rated.size {
    is_rated[a] == (any b in 0..is_rated.size { is_rated[b] and @shares_enough(a, b, min_shared) })
      and every b in 0..is_rated.size { is_rated.has(true) or not @shares_enough(a, b, min_shared) }
  }
}

// The comparisons of months all came out as zero.
pub spec fn found_no_change() -> Bool {
  every pairs.total_changes returned changes { pairs.are_zero(changes) }
}

// Returns the month's position, if it has entries.
pub fn Survey.find_month(self, when: YearMonth) -> Size? {
  at = @months.partition_point(month => month.when < when)
  if @months.get(at)?.when == when { at } else { none }
}

pub fn Survey.levels(self, min_shared: MinShared) -> Levels {
  claim result.logs.size == @months.size
  claim if found_no_change() {
    every level in result.logs { level is none or level == 0.0 }
  }

  claim any pairs.total_changes(months, _, all_links) returned _ {
    identical(months, @baskets) and all_links.overlap(months)
  }

  claim @is_rating(result.are_rated(), min_shared)

  all_links = links.of(@baskets, @varieties.product_of, min_shared)
  changes = pairs.total_changes(@baskets, @varieties.product_of.size, all_links)
  logs = geks.log_levels(all_links, changes)
  prove every a in 0..logs.size {
    every b in 0..logs.size {
      rating.shares_enough(all_links, a, b) == @shares_enough(a, b, min_shared)
    }
  }

  prove @is_rating(rating.rated_months(all_links), min_shared)
  Levels { logs, links: all_links }
}

pub spec fn Survey.spent(self, at: Int, is_rated: [Bool]) -> Spent {
  require 0 <= at < @months.size

  Spent {
    total: @months[at].spent,
    priced: @baskets[at].priced,
    recurring: recurring.yen_of(@baskets[at], @baskets, is_rated, @varieties.product_of),
  }
}

pub fn Survey.spent_by_month(self, levels: Levels) -> List<Spent> {
  claim result.size == @months.size
  claim every at, spent in result { identical(spent, @spent(at, levels.are_rated())) }

  recurring_yen = recurring.yen_by_month(@baskets, levels, @varieties.product_of)
  List.filled_by(@months.size, at => Spent {
    total: @months[at].spent,
    priced: @baskets[at].priced,
    recurring: recurring_yen[at],
  })
}

spec fn is_unmixed(month: journal.Month, journal: Journal, all: Varieties) -> Bool {
  opaque
  every (product, purchase) in month.purchases(journal.numbers) {
    all.product_of.get(all.variety(product, purchase)) is some(owner)
      and owner < journal.products.size
      and journal.bought.has(Bought {
        when: month.when,
        name: journal.products[owner].name(),
        purchase,
      })
  }
}

// Both of the shrink's purchases are rows of one item, in the unit that it's shown in.
pub spec fn is_in_one_unit(shrink: Shrink, journal: Journal) -> Bool {
  opaque
  any before in journal.bought {
    any after in journal.bought {
      (before.purchase, after.purchase) == (shrink.before, shrink.after)
        and before.name == after.name
        and after.name.unit == shrink.unit
    }
  }
}

pub fn of(take journal: Journal) -> Survey {
  claim result.months.map(month => (month.when, month.spent))
    == journal.months.map(month => (month.when, month.spent))

  // Each unit price is from just one product's purchases in one month, grouped by the listed
  // shrinks.
  claim result.varieties.are_of(journal)
  claim every at, month in journal.months {
    result.baskets[at].is_of(month, journal.numbers, result.varieties)
  }

  // So whatever goes into a variety's unit price, in any month, is a row with its item and its
  // unit.
  claim every month in journal.months { is_unmixed(month, journal, result.varieties) }
  claim every shrink in result.varieties.shrinks { is_in_one_unit(shrink, journal) }

  spec given = journal
  job_count = (journal.purchase_count() / job_purchases).clamp(1, 32)
  all_varieties = varieties.of(journal, histories.of(journal, min(job_count, 4)), job_count)
  var (months, numbers) = journal.into_months()
  all_baskets = baskets.of(edit months, numbers, all_varieties, job_count)
  prove every at, month in given.months { is_unmixed(month, given, all_varieties) } by {
    month_is_unmixed(given, at, all_varieties, all_baskets[at])
  }

  prove every shrink in all_varieties.shrinks { is_in_one_unit(shrink, given) } by {
    shrink_is_in_one_unit(given, all_varieties, shrink)
  }

  Survey { months, varieties: all_varieties, baskets: all_baskets }
}
