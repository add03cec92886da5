fn top_of(by_name: [Points], top: Top) -> (List<Size>, Points?) {
  Ranking { listed, others } = furthest(by_name, top)
  (listed.map(line => line.at), others)
}

test "those furthest from zero are listed highest first, and every tie goes by name" {
  by_name: List<Points> = [-5, 0, 2, 5, -9, 5]
  expect top_of(by_name, 1) == ([4], 7)
  expect top_of(by_name, 2) == ([0, 4], 12)
  expect top_of(by_name, 3) == ([3, 0, 4], 7)
  expect top_of(by_name, each(5, Int.max_value())) == ([3, 5, 2, 0, 4], none)
}

test "there are others if any that isn't at zero is left out, even if they cancel" {
  expect top_of([9, 1, -1], 1) == ([0], 0)
  expect top_of([9, 0, 0], 1) == ([0], none)
  expect top_of([0, 0], 1) == ([], none)
}
