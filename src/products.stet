// Products, whose unit prices can be compared over time, and purchases of them.
import time
import ./measures { Unit }
import ./typed { Positive }

pub type Paid = Int where it > 0

// `count` packages that each hold `size` of the product's unit, for `yen` in all.
pub data Purchase { day: time.DayNumber, yen: Paid, size: Positive, count: Positive }

// What one package holds, in thousandths of its unit.
pub fn Purchase.amount(self) -> Int { @size.units }

// One division of whole numbers gives the very same float for the same price, whatever the count.
pub fn Purchase.package_price(self) -> F64 { 1000.0 * F64(@yen) / F64(@count.units) }

// Finding shrinks depends on the order of a day's purchases too, so this key leaves no ties.
pub fn Purchase.order(self) -> (Int, Int, Int, Int) { (@day, @amount(), @count.units, @yen) }

// One item in one kind of unit. Tomatoes by weight and tomatoes by the bag are two products.
// README.md and the reports call each of them an item. Here `item` is just the tidied name, and
// `label` is that name as it was first typed.
pub data Product { item: Text, label: Text, unit: Unit }

pub fn Product.key(self) -> (Str, Str) { (@item, @unit.text()) }

// What makes a product the one that it is.
pub spec data Name { item: Text, unit: Unit }

pub spec fn Product.name(self) -> Name { Name { item: @item, unit: @unit } }

// A row that has a unit price.
pub spec data Bought { when: time.YearMonth, name: Name, purchase: Purchase }

pub spec fn are_distinct(all: [Product]) -> Bool {
  every later in 0..all.size {
    every at in 0..later { all[at].name() != all[later].name() }
  }
}

pub spec fn name_for(label: Str, unit: Unit) -> Name { Name { item: typed.name(label), unit } }

// What some purchases of one product add up to. `millionths` is of the product's unit.
//
// These are whole numbers, which floats add exactly at any household's scale. So the same price
// comes out as the very same float, whatever amount was bought.
pub data Total { yen: F64 = 0.0, millionths: F64 = 0.0 }

pub fn Total.add(edit self, purchase: Purchase) {
  claim identical(self, (old self).plus(purchase))

  @millionths += F64(purchase.amount()) * F64(purchase.count.units)
  @yen += F64(purchase.yen)
}

pub spec fn Total.plus(self, purchase: Purchase) -> Total {
  Total {
    yen: @yen + F64(purchase.yen),
    millionths: @millionths + F64(purchase.amount()) * F64(purchase.count.units),
  }
}

pub spec fn total_of(purchases: [Purchase]) -> Total {
  last = purchases.last() else return Total {}
  total_of(purchases[..purchases.size - 1]).plus(last)
}

// Returns the yen paid for each gram, milliliter or other unit.
pub fn Total.unit_price(self) -> F64 { @yen / @millionths * 1e6 }

pub fn unit_price(purchases: [Purchase]) -> F64 {
  claim identical(result, total_of(purchases).unit_price())

  var total = Total {}
  for at, purchase in purchases {
    invariant identical(total, total_of(purchases[..at]))

    total.add(purchase)
  }

  total.unit_price()
}
