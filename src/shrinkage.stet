// Finds packages that gave way to smaller ones, without a matching cut in price.
import big
import time
import ./measures { Unit }
import ./products { Product, Purchase }
import ./typed { Positive }

// `before` and `after` are typical purchases of the two sizes. `since` is the day that the smaller
// was first bought.
pub data Shrink { label: Text, unit: Unit, since: time.Date, before: Purchase, after: Purchase }

// Shops go on selling old stock for about this long after a new size arrives.
const old_stock_days = 31

// A new size that's bought for no longer than this, and isn't a shrink, was only tried.
const trial_days = 90

// A size's typical price is the median of this many purchases, so that one sale doesn't count.
const typical_of = 5

// The new package is smaller, and each unit of it costs more.
pub spec fn is_less_for_more(before: Purchase, after: Purchase) -> Bool {
  after.size < before.size
    and after.yen * before.size.units * before.count.units
      > before.yen * after.size.units * after.count.units
}

// Both purchases are the product's own, so their sizes are in its unit.
pub spec fn Shrink.is_of(self, product: Product, purchases: [Purchase]) -> Bool {
  @label == product.label
    and @unit == product.unit
    and purchases.has(@before)
    and purchases.has(@after)
}

// No shrink ends in a size that an earlier one began or ended in.
pub spec fn each_size_is_new(shrinks: [Shrink]) -> Bool {
  every later in 0..shrinks.size {
    every earlier in 0..later {
      shrinks[later].after.amount() != shrinks[earlier].before.amount()
        and shrinks[later].after.amount() != shrinks[earlier].after.amount()
    }
  }
}

// Returns the product's shrinks, oldest first. Its purchases have to be in their `order`.
//
// Each size replaces an old one, whether it's smaller or not. If several were on sale, that's the
// nearest. A size that was only tried replaces none, though it can be replaced.
pub fn find(product: Product, purchases: [Purchase]) -> List<Shrink> {
  claim every shrink in result { is_less_for_more(shrink.before, shrink.after) }
  claim each_size_is_new(result)
  claim every shrink in result { shrink.is_of(product, purchases) }

  if not is_packaged(purchases) { return [] }
  var shrinks = List<Shrink>(), unreplaced = List<Run>()
  runs = regular_runs(purchases)
  for done, run in runs {
    invariant every earlier in unreplaced { earlier.is_of(purchases) }
    invariant every i in done..runs.size {
      every earlier in unreplaced { earlier.size != runs[i].size }
    }

    invariant every i in done..runs.size {
      every shrink in shrinks {
        shrink.before.size != runs[i].size and shrink.after.size != runs[i].size
      }
    }

    nearest =
      unreplaced.find_min_by(earlier => (not earlier.gives_way_to(run), earlier.size_ratio(run)))
    if nearest is some(at) and unreplaced[at].gives_way_to(run) {
      before = typical(unreplaced[at].last_few(purchases))
      after = typical(run.first_few(purchases))
      has_shrunk = is_quiet_shrink(before, after)
      was_only_tried = not has_shrunk and run.last_day - run.first_day <= trial_days
      if not was_only_tried { _ = unreplaced.remove(at) }
      if has_shrunk {
        since = time.Date.from_day_number(run.first_day)
        shrinks.push(Shrink { label: product.label, unit: product.unit, since, before, after })
      }
    }

    unreplaced.push(run)
  }

  shrinks
}

// A much smaller package at a lower price is one that she chose, and not one that shrank.
pub fn is_quiet_shrink(before: Purchase, after: Purchase) -> Bool {
  claim if result { is_less_for_more(before, after) }

  (was, now) = (before.amount(), after.amount())
  if now >= was { return false }

  // Each package's price is multiplied by both counts, so that they compare exactly.
  old_price = big.Integer.from_int(before.yen).mul_int(after.count.units)
  new_price = big.Integer.from_int(after.yen).mul_int(before.count.units)
  if new_price.mul_int(was).compare(old_price.mul_int(now)) <= 0 { return false }
  new_price.compare(old_price) >= 0 or was - now <= was / 4
}

// What's needed of all the purchases of one size. `earliest` has the positions of the first few,
// and `latest` of the last few, as a ring in which the next would go at `count % typical_of`.
data Run {
  size: Positive,
  first_day: time.DayNumber,
  last_day: time.DayNumber,
  count: Size,
  earliest: [Size; typical_of],
  latest: [Size; typical_of],
}

// Returns a run that's about to be given its first purchase.
fn Run.new(at: Size, first: Purchase) -> Run {
  Run {
    size: first.size,
    first_day: first.day,
    last_day: first.day,
    count: 0,
    earliest: [at; typical_of],
    latest: [at; typical_of],
  }
}

spec fn Run.is_of(self, purchases: [Purchase]) -> Bool {
  every k in 0..typical_of {
    @earliest[k] < purchases.size
      and purchases[@earliest[k]].size == @size
      and @latest[k] < purchases.size
      and purchases[@latest[k]].size == @size
  }
}

fn Run.add(edit self, at: Size, day: time.DayNumber) {
  if @count < typical_of { @earliest[@count] = at }
  @latest[@count % typical_of] = at
  (@count, @last_day) = (@count + 1, day)
}

fn Run.first_few(self, purchases: [Purchase]) -> List<Purchase> {
  claim if @is_of(purchases) {
    every purchase in result { purchase.size == @size and purchases.has(purchase) }
  }

  @earliest[..min(@count, typical_of)].map(at => purchases[at])
}

fn Run.last_few(self, purchases: [Purchase]) -> List<Purchase> {
  claim if @is_of(purchases) {
    every purchase in result { purchase.size == @size and purchases.has(purchase) }
  }

  @latest[..min(@count, typical_of)].sorted().map(at => purchases[at])
}

// In thousandths, which are whole numbers, so that equal ratios come out as the very same float.
fn Run.amount(self) -> F64 { F64(@size.units) }

// How many times the larger size is the smaller.
fn Run.size_ratio(self, other: Run) -> F64 {
  max(@amount(), other.amount()) / min(@amount(), other.amount())
}

// Sizes as far apart as 5 kg and 2 kg are different packages, whenever they were bought.
fn Run.gives_way_to(self, next: Run) -> Bool {
  @first_day < next.first_day
    and @last_day < next.last_day
    and @last_day - next.first_day <= old_stock_days
    and @size_ratio(next) <= 2.0
}

// Meat and fish that are sold by weight come in a new size nearly every time, while a package's
// size repeats. With too few purchases to show that, it's a package if its price never moved.
pub fn is_packaged(purchases: [Purchase]) -> Bool {
  var repeats = 0, last = 0, before_last = 0
  for purchase in purchases {
    repeats += Int((purchase.amount() == last) | (purchase.amount() == before_last))
    if 4 * repeats >= purchases.size - 1 { return true }
    (last, before_last) = (purchase.amount(), last)
  }

  purchases.size <= 3
    and purchases.all(each => each.package_price() == purchases[0].package_price())
}

// Leaves out a size that was bought on just one day, unless the product's history begins or ends
// there, where it can't yet be told from a regular one.
fn regular_runs(purchases: [Purchase]) -> List<Run> {
  claim every run in result { run.is_of(purchases) }
  claim every i in 0..result.size {
    every j in 0..i { result[i].size != result[j].size }
  }

  var runs = List<Run>(), positions = Map<Int, Size>()
  for at, Purchase { day, size, .. } in purchases {
    invariant every run in runs { run.is_of(purchases) }
    invariant every i in 0..runs.size { positions.get(runs[i].size.units) == i }
    invariant every units, i in positions { i < runs.size and runs[i].size.units == units }

    // Most products have two sizes at most, and a look at those is quicker than the map.
    guess = Int(runs.size > 1 and runs[1].size == size)
    position = if runs.get(guess)?.size == size {
      guess
    } else {
      positions.get_or_insert(size.units, runs.size)
    }

    if position == runs.size { runs.push(Run(at, purchases[at])) }
    runs[position].add(at, day)
  }

  runs.filter(run => {
    run.first_day < run.last_day
      or run.first_day == purchases[0].day
      or run.last_day == purchases[purchases.size - 1].day
  })
}

// Takes the higher of two middle prices, since the lower is likelier to be a sale.
fn typical(purchases: [Purchase]) -> Purchase {
  purchases.sorted_by(purchase => purchase.package_price())[purchases.size / 2]
}
