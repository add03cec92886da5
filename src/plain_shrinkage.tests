// The plain way to find shrinks, which keeps a list of purchases for each size.
import time
import ./products { Product, Purchase }
import ./shrinkage { Shrink }

const old_stock_days = 31
const trial_days = 90
const typical_of = 5

pub fn find(product: Product, purchases: [Purchase]) -> List<Shrink> {
  size_changes(purchases)
    .filter(change => shrinkage.is_quiet_shrink(change.before, change.after))
    .map(change => Shrink {
      label: product.label,
      unit: product.unit,
      since: change.since,
      before: change.before,
      after: change.after,
    })
}

data SizeChange { since: time.Date, before: Purchase, after: Purchase }

// All the purchases of one size, in order of date.
type Run { purchases: List<Purchase> } where purchases.size > 0

fn Run.first_day(self) -> time.DayNumber { @purchases[0].day }
fn Run.last_day(self) -> time.DayNumber { @purchases[@purchases.size - 1].day }

fn Run.amount(self) -> F64 { F64(@purchases[0].amount()) }

// How many times the larger size is the smaller.
fn Run.size_ratio(self, other: Run) -> F64 {
  max(@amount(), other.amount()) / min(@amount(), other.amount())
}

// Sizes as far apart as 5 kg and 2 kg are different packages, whenever they were bought.
fn Run.gives_way_to(self, next: Run) -> Bool {
  @first_day() < next.first_day()
    and @last_day() < next.last_day()
    and @last_day() - next.first_day() <= old_stock_days
    and @size_ratio(next) <= 2.0
}

// Pairs each size with the one that it replaced, whether it's smaller or not. If several were on
// sale, that's the nearest.
fn size_changes(purchases: [Purchase]) -> List<SizeChange> {
  if not is_packaged(purchases) { return [] }
  var changes = List<SizeChange>(), unreplaced = List<Run>()
  runs = regular_runs(purchases)
  for run in runs {
    nearest =
      unreplaced.find_min_by(earlier => (not earlier.gives_way_to(run), earlier.size_ratio(run)))
    if nearest is some(at) and unreplaced[at].gives_way_to(run) {
      change = SizeChange {
        since: time.Date.from_day_number(run.first_day()),
        before: typical(unreplaced[at].purchases.last_items(typical_of)),
        after: typical(run.purchases.first_items(typical_of)),
      }

      is_listed = shrinkage.is_quiet_shrink(change.before, change.after)
      was_only_tried = not is_listed and run.last_day() - run.first_day() <= trial_days
      if not was_only_tried { _ = unreplaced.remove(at) }
      changes.push(change)
    }

    unreplaced.push(run)
  }

  changes
}

// Meat and fish that are sold by weight come in a new size nearly every time, while a package's
// size repeats. With too few purchases to show that, it's a package if its price never moved.
pub fn is_packaged(purchases: [Purchase]) -> Bool {
  var repeats = 0
  for at, purchase in purchases {
    if purchases[..at].last_items(2).any(recent => recent.size == purchase.size) { repeats += 1 }
  }

  4 * repeats >= purchases.size - 1
    or (purchases.size <= 3
      and purchases.all(each => each.package_price() == purchases[0].package_price()))
}

// Leaves out a size that was bought on just one day, unless the product's history begins or ends
// there, where it can't yet be told from a regular one.
fn regular_runs(purchases: [Purchase]) -> List<Run> {
  purchases
    .group_by(purchase => purchase.amount())
    .map((_, of_size) => Run { purchases: of_size })
    .filter(run => {
      run.first_day() < run.last_day()
        or run.first_day() == purchases[0].day
        or run.last_day() == purchases[purchases.size - 1].day
    })
}

// Takes the higher of two middle prices, since the lower is likelier to be a sale.
fn typical(purchases: [Purchase]) -> Purchase {
  purchases.sorted_by(purchase => purchase.package_price())[purchases.size / 2]
}
