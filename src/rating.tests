import ./links { MinShared }
import ./samples

// Each word is a month, and each of its letters is an item that it bought. Marks rated months "R".
fn rated(months: Str, min_shared: MinShared) -> Text {
  var rows = ""
  for at, items in months.words().list() {
    for item in items.chars { rows.add("2024/{at + 1}/1,{item},1g,1,100\n") }
  }

  is_rated = rated_months(samples.links_of(rows, min_shared))
  is_rated.map(yes => if yes { "R" } else { "-" }).join("")
}

test rated {
  "", 3                    => ""
  "abc", 3                 => "-"
  "abc abc", 3             => "RR"
  "abc abx", 3             => "--"
  "abc abx", 2             => "RR"
  "abc abx abc", 3         => "R-R"
  "abc def abcdef", 3      => "RRR"
  "abc abc abc xyz xyz", 3 => "RRR--"
  "abc xyz xyz abc", 3     => "R--R"
  "abc abc xyz xyz", 3     => "--RR"
}
