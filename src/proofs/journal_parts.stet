// Says what a part's months hold, to show that no yen or purchase is lost or repeated.
part of journal_parts

pub spec fn closed_yen(months: Map<YearMonth, PartMonth>, when: YearMonth) -> Int {
  if months.get(when) is some(month) { month.spent } else { 0 }
}

spec fn open_yen(open: PartMonth) -> Int {
  open.spent + open.page.usual.sum(usual => packed.yen(usual))
}

pub spec fn times_in(months: Map<YearMonth, PartMonth>, names: [Name], wanted: Bought) -> Int {
  if months.get(wanted.when) is some(month) { month.page.times(names, wanted) } else { 0 }
}
