import unicode

fn expect_plain_layout(rows: [List<Yen>]) {
  var fast = Table(), plain = List<List<Text>>()
  for at, amounts in rows {
    var cells: List<Text> = ["x".repeat(at % 4), ""]
    for cell in cells { fast.add(cell) }
    for column, amount in amounts {
      plus = if column % 2 == 0 { "+" } else { "" }
      fast.add_yen(amount, plus)
      cells.push("{if amount > 0 { plus } else { "" }}{amount.text().with_commas()}")
    }

    fast.add("end")
    fast.end_row()
    plain.push(cells + ["end"])
  }

  column_count = plain.map(cells => cells.size).max() else 0
  alignments =
    List<unicode.Align>.filled_by(column_count, at => if at == 0 { :left } else { :right })
  expect fast.text() == unicode.format_table(plain, alignments)
}

test "a table is laid out as the library does it" (rows: List<List<Int>>) {
  expect_plain_layout(rows.map(amounts => amounts.map(amount => Yen(amount))))
}

test "amounts are written in full, on both sides of each limit" {
  amounts: List<Yen> = [0, 999, 1000, 1_000_001, 4_294_967_295, 4_294_967_296, Yen(1) << 100]
  expect_plain_layout([amounts, amounts.map(amount => -amount)])
}
