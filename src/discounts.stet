// Takes each discount off what was paid for its item that day.
part proofs/discounts

import time { YearMonth }
import ./ledger { Entry, Goods, Sheet }
import ./spending { Yen }
import ./typed

// A date, and an item's tidied name.
type Occasion = (time.Date, Text)

spec fn key_of(entry: Entry) -> Occasion {
  (entry.date, if entry.goods is some(goods) { goods.item } else { typed.name(entry.label) })
}

spec fn is_purchase(entry: Entry) -> Bool { entry.goods is not none and entry.yen > 0 }

// Such a row is a discount if its item has a purchase that day.
spec fn is_deduction(entry: Entry) -> Bool { entry.goods is none and entry.yen < 0 }

spec fn paid_for(entries: [Entry], key: Occasion) -> Int {
  entries.sum(entry => if is_purchase(entry) and key_of(entry) == key { entry.yen } else { 0 })
}

spec fn deducted_for(entries: [Entry], key: Occasion) -> Int {
  entries.sum(entry => if is_deduction(entry) and key_of(entry) == key { -entry.yen } else { 0 })
}

// Only its yen changed, and only toward zero.
spec fn is_lessened(was: Entry, now: Entry) -> Bool {
  now.date == was.date
    and now.label == was.label
    and now.goods == was.goods
    and min(was.yen, 0) <= now.yen <= max(was.yen, 0)
}

// What was bought of one item on one day. `purchases` has the positions of its rows that have a
// unit price, and `paid` is their yen. `off` is how much of that its discounts take off.
data Day { purchases: List<Size> = [], paid: Yen = 0, off: Yen = 0 }

// Moves yen from the discounts to their purchases, as if the lower amounts had been written. Every
// row keeps its place. A discount's row is left with 0 yen, or with what its purchases couldn't
// take.
pub fn take_off(take sheet: Sheet) -> Sheet {
  spec written = (old sheet).entries

  // What's paid for an item on a day falls by the discounts that name it, and by no others.
  claim every key: Occasion {
    paid_for(result.entries, key) == max(paid_for(written, key) - deducted_for(written, key), 0)
  }

  // No yen is lost or counted twice.
  claim every when: YearMonth {
    spending.total_of_entries(result.entries, when) == spending.total_of_entries(written, when)
  }

  // No purchase gets dearer, and only purchases and their discounts change at all.
  claim result.entries.size == written.size and result.categories == (old sheet).categories
  claim every at, was in written {
    is_lessened(was, result.entries[at])
      and (result.entries[at] == was
        or is_purchase(was)
        or (is_deduction(was) and paid_for(written, key_of(was)) > 0))
  }

  var entries = take sheet.entries, days = days_of(entries)
  collect(edit days, edit entries)
  spec collected = entries
  for key, day in days {
    invariant entries.size == written.size
    invariant every at, was in collected {
      is_lessened(was, entries[at])
        and (entries[at] == was or (is_purchase(was) and not _rest.has(key_of(was))))
    }

    invariant every each: Occasion {
      paid_for(entries, each)
        == paid_for(collected, each) - if _rest.has(each) { 0 } else { off_on(days, each) }
    }

    invariant every when: YearMonth {
      spending.total_of_entries(entries, when)
        == spending.total_of_entries(written, when) + off_in(_rest.entry_list(), when)
    }

    if day.off == 0 { continue }
    prove day.is_of(key, written)
    prove day.is_of(key, entries) by {
      sum_same(day.purchases, at => yen_at(written, at), at => yen_at(entries, at))
    }

    purchases = day.purchases.sorted_by(
      at => sharing_order(entries[at], sheet.categories.map(cells => cells[at][..]))
    )
    share_out(Day { ..day, purchases }, proof_only(key), edit entries)
  }

  Sheet { entries, categories: take sheet.categories }
}

fn days_of(entries: [Entry]) -> Map<Occasion, Day> {
  claim every key, day in result { day.is_of(key, entries) and day.off == 0 }
  claim every key: Occasion { paid_on(result, key) == paid_for(entries, key) }

  var days = Map<Occasion, Day>()
  for at, entry in entries {
    invariant every key, day in days {
      day.is_of(key, entries) and day.off == 0 and every done in day.purchases { done < at }
    }

    invariant every key: Occasion { paid_on(days, key) == paid_for(entries[..at], key) }

    goods = entry.priced_goods() else continue
    edit day = days.get_or_insert((entry.date, goods.item), Day {})
    day.purchases.push(at)
    day.paid += entry.yen
  }

  days
}

// Moves each discount from its row to its day, up to what was paid.
fn collect(edit days: Map<Occasion, Day>, edit entries: [Entry]) {
  proved require every _, day in days { day.off == 0 and day.paid >= 0 }
  claim every key: Occasion {
    off_on(days, key) == min(deducted_for(old entries, key), paid_on(old days, key))
      and paid_for(entries, key) == paid_for(old entries, key)
  }

  claim every key, day in days {
    (old days).get(key) is some(was) and day.purchases == was.purchases and day.paid == was.paid
  }

  claim every when: YearMonth {
    spending.total_of_entries(entries, when)
      == spending.total_of_entries(old entries, when) + off_in(days.entry_list(), when)
  }

  claim every at, was in old entries {
    is_lessened(was, entries[at])
      and (entries[at] == was or (is_deduction(was) and paid_on(old days, key_of(was)) > 0))
  }

  for at, edit entry in entries {
    invariant every key: Occasion {
      off_on(days, key) == min(deducted_for((old entries)[..at], key), paid_on(old days, key))
        and paid_for(entries, key) == paid_for(old entries, key)
        and days.has(key) == (old days).has(key)
    }

    invariant every key, day in days {
      (old days).get(key) is some(was) and day.purchases == was.purchases and day.paid == was.paid
    }

    invariant every when: YearMonth {
      spending.total_of_entries(entries, when)
        == spending.total_of_entries(old entries, when) + off_in(days.entry_list(), when)
    }

    invariant every i, was in old entries {
      is_lessened(was, entries[i])
        and (entries[i] == was
          or (i < at and is_deduction(was) and paid_on(old days, key_of(was)) > 0))
    }

    if entry.goods is not none or entry.yen >= 0 { continue }
    edit day = days.get((entry.date, typed.name(entry.label))) else continue
    used = min(-Yen(entry.yen), day.paid - day.off)
    entry.yen = Int(entry.yen + used)
    day.off += used
  }
}

// The order of the ledger's rows mustn't decide which gets an odd yen, even if they only differ in
// their category.
fn sharing_order(purchase: Entry, category: Str?) -> (Str, Int, Int, Int, Str) {
  Goods { size, count, .. } = purchase.goods else panic("a purchase has a size")
  (size.unit.text(), size.amount.units, count.units, purchase.yen, category else "")
}

// Lowers the day's purchases in proportion to their yen. It's the running total that's rounded, so
// a size gets the same share however many rows it's written on.
fn share_out(day: Day, key: ProofOnly<Occasion>, edit entries: [Entry]) {
  proved require day.is_of(key, entries) and day.off > 0
  claim every each: Occasion {
    paid_for(entries, each) == paid_for(old entries, each) - if each == key { day.off } else { 0 }
  }

  claim every when: YearMonth {
    spending.total_of_entries(entries, when)
      == spending.total_of_entries(old entries, when)
        - if when == key.0.year_month() { day.off } else { 0 }
  }

  claim every at, was in old entries {
    is_lessened(was, entries[at]) and (entries[at] == was or day.purchases.has(at))
  }

  var paid: Yen = 0, given: Yen = 0
  for done, at in day.purchases {
    invariant paid == day.purchases[..done].sum(each => yen_at(old entries, each))
    invariant given * day.paid <= day.off * paid < (given + 1) * day.paid
    invariant every each: Occasion {
      paid_for(entries, each) == paid_for(old entries, each) - if each == key { given } else { 0 }
    }

    invariant every when: YearMonth {
      spending.total_of_entries(entries, when)
        == spending.total_of_entries(old entries, when)
          - if when == key.0.year_month() { given } else { 0 }
    }

    invariant every i, was in old entries {
      is_lessened(was, entries[i]) and (entries[i] == was or day.purchases[..done].has(i))
    }

    prove entries[at] == (old entries)[at]
    paid += entries[at].yen
    due = day.off.mul_div(paid, day.paid, :floor) else panic("it's at most the whole discount")
    prove 0 <= due - given <= entries[at].yen
    entries[at].yen -= Int(due - given)
    given = due
  }
}
