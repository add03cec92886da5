// Says what the days hold, while yen are on their way from discounts to purchases.
part of discounts

spec fn yen_at(entries: [Entry], at: Int) -> Int {
  if 0 <= at < entries.size { entries[at].yen } else { 0 }
}

// The day lists purchases of its own item and date, each once, and they add up to `paid`.
spec fn Day.is_of(self, key: Occasion, entries: [Entry]) -> Bool {
  (every at in @purchases {
    at < entries.size
      and is_purchase(entries[at])
      and key_of(entries[at]) == key
      and @purchases.count_of(at) == 1
  })
    and @purchases.sum(at => yen_at(entries, at)) == @paid
    and 0 <= @off <= @paid
}

spec fn paid_on(days: Map<Occasion, Day>, key: Occasion) -> Int {
  if days.get(key) is some(day) { day.paid } else { 0 }
}

spec fn off_on(days: Map<Occasion, Day>, key: Occasion) -> Int {
  if days.get(key) is some(day) { day.off } else { 0 }
}

spec fn off_in(days: [MapEntry<Occasion, Day>], when: YearMonth) -> Int {
  days.sum(each => if each.key.0.year_month() == when { each.value.off } else { 0 })
}
