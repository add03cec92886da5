// Joins the cores' parts into one journal, without moving any purchase.
part of journal

pub fn join(take parts: List<Part>) -> Journal {
  claim result.rows == parts.flat_map(part => part.rows)
  claim result.bought == parts.flat_map(part => part.bought)

  var typed_as = List<Spellings>(), closed = List<Closed>()
  for part in take parts {
    invariant typed_as.map(each => each.names) == closed.map(each => each.names)

    (of_part, months) = part.close()
    typed_as.push(of_part)
    closed.push(months)
  }

  spec rows = closed.flat_map(each => each.rows)
  spec (bought, names) = (closed.flat_map(each => each.bought), closed.map(each => each.names))
  (months, (all_products, numbers)) = if closed.size == 1 {
    (join_months(closed), spellings.merge(typed_as))
  } else {
    parallel.both_complete(() => join_months(closed.take()), () => spellings.merge(typed_as))
  }

  prove every month in months { month.keeps(bought, all_products, numbers) } by {
    numbers_keep_the_names(month, bought, names, all_products, numbers)
  }

  Journal {
    products: all_products,
    numbers,
    months,
    rows: proof_only(rows),
    bought: proof_only(bought),
  }
}

fn join_months(take parts: List<Closed>) -> List<Month> {
  spec names = (old parts).map(part => part.names)
  claim has_totals_of(result, parts.flat_map(part => part.rows))
  claim every month in result {
    month.has_counts_of(parts.flat_map(part => part.bought), names)
  }

  spec given = parts
  var by_month = Map<YearMonth, Month>()
  for at, part in take parts {
    spec rows = given[..at].flat_map(each => each.rows)

    invariant every when, month in by_month { month.when == when }
    invariant every row in rows { by_month.has(row.when) }
    invariant every when: YearMonth {
      total_in(by_month, when) == spending.total_of_rows(rows, when)
    }

    invariant every each: Bought {
      times_joined(by_month, names, each)
        == given[..at].flat_map(done => done.bought).count_of(each)
    }

    prove given[..at + 1].flat_map(each => each.bought)
      == given[..at].flat_map(each => each.bought) + part.bought
    prove given[..at + 1].flat_map(each => each.rows) == rows + part.rows
    add_months(edit by_month, at, part.into_months(), proof_only(names))
  }

  var months = List<Month>()
  for _, month in take by_month { months.push(month) }
  months.sort_by(month => month.when)
  months
}

fn add_months(
  edit by_month: Map<YearMonth, Month>,
  part: Size,
  take months: Map<YearMonth, PartMonth>,
  names: ProofOnly<List<List<Name>>>,
) {
  proved require part < names.size
  proved require every when, month in by_month { month.when == when }
  claim every when, month in by_month { month.when == when }
  claim every when: YearMonth {
    by_month.has(when) == ((old by_month).has(when) or months.has(when))
      and total_in(by_month, when) == total_in(old by_month, when) + closed_yen(months, when)
  }

  claim every each: Bought {
    times_joined(by_month, names, each)
      == times_joined(old by_month, names, each) + times_in(months, names[part], each)
  }

  for when, edit own in months {
    invariant every each: Bought {
      times_joined(by_month, names, each)
        == times_joined(old by_month, names, each)
          + if _rest.has(each.when) { 0 } else { times_in(old months, names[part], each) }
    }

    invariant every other: YearMonth {
      is_done = (old months).has(other) and not _rest.has(other)
      by_month.has(other) == ((old by_month).has(other) or is_done)
        and total_in(by_month, other)
          == total_in(old by_month, other) + if is_done { closed_yen(old months, other) } else { 0 }
    }

    edit month = by_month.get_or_insert(when, Month { when, spent: 0, pages: [] })
    month.spent += own.spent
    month.pages.push(Page { part, usual: own.page.usual.take(), unusual: own.page.unusual.take() })
  }
}
