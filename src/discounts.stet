// Takes each discount off what was paid for its item that day.
import time
import ./ledger { Entry, Sheet }
import ./spending { Yen }
import ./typed

// What was bought of one item on one day. `purchases` has the positions of its rows that have a
// unit price, and `paid` is their yen. `off` is how much of that its discounts take off.
data Day { purchases: List<Size> = [], paid: Yen = 0, off: Yen = 0 }

// Moves yen from the discounts to their purchases, as if the lower amounts had been written. Every
// row keeps its place. A discount's row is left with 0 yen, or with what its purchases couldn't
// take. The sheet has to have been read with every label.
pub fn take_off(take sheet: Sheet) -> Sheet {
  var entries = take sheet.entries, days = days_of(entries)
  for edit entry in entries {
    if entry.goods is not none or entry.yen >= 0 { continue }
    edit day = days.get((entry.date, typed.tidy(entry.label))) else continue
    used = min(-Yen(entry.yen), day.paid - day.off)
    entry.yen = Int(entry.yen + used)
    day.off += used
  }

  for _, edit day in days {
    if day.off == 0 { continue }
    day.purchases.sort_by(
      at => sharing_order(entries[at], sheet.categories.map(cells => cells[at][..]))
    )
    share_out(day, edit entries)
  }

  Sheet { entries, categories: take sheet.categories }
}

fn days_of(entries: [Entry]) -> Map<(time.Date, Text), Day> {
  var days = Map<(time.Date, Text), Day>()
  for at, entry in entries {
    goods = entry.goods else continue
    if entry.yen <= 0 { continue }
    edit day = days.get_or_insert((entry.date, goods.item), Day {})
    day.purchases.push(at)
    day.paid += entry.yen
  }

  days
}

// The order of the ledger's rows mustn't decide which gets an odd yen, even if they only differ in
// their category.
fn sharing_order(purchase: Entry, category: Str?) -> (Str, Int, Int, Int, Str) {
  goods = purchase.goods else panic("a purchase has a size")
  (
    goods.size.unit.text(),
    goods.size.amount.units,
    goods.count.units,
    purchase.yen,
    category else "",
  )
}

// Lowers the day's purchases in proportion to their yen. It's the running total that's rounded, so
// a size gets the same share however many rows it's written on.
fn share_out(day: Day, edit entries: [Entry]) {
  var paid: Yen = 0, given: Yen = 0
  for at in day.purchases {
    paid += entries[at].yen
    due = day.off.mul_div(paid, day.paid, :floor) else panic("it's at most the whole discount")
    entries[at].yen -= Int(due - given)
    given = due
  }
}
