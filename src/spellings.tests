import random
import ./samples { one_of }

test "spellings merge as a plain sort would merge them, however alike they begin" (seed: u32) {
  var rng = random.new(seed), lists = List.filled_by(3, _ => Spellings())
  var added = List<(Size, Size, Product)>()
  for position in 0..rng.below(80) {
    var label = one_of(edit rng, ["a", "北海道", "北海道産の大きなほうれん草"]) + ""
    for _ in 0..rng.below(4) {
      label.add(one_of(edit rng, ["a", "A", "Ａ", " b", "\u{0}", "牛"]))
    }

    units: List<Unit> = [:grams, :milliliters, :centimeters, :pieces, :other("枚")]
    (unit, list) = (units[rng.below(units.size)], rng.below(lists.size))
    number = lists[list].add(label, unit, position)
    added.push((list, number, Product { item: typed.name(label), label, unit }))
  }

  (merged, positions) = merge(lists)
  var expected = added.map(each => each.2).sorted_by(product => product.key())
  expected.dedup_by(product => "{product.unit.text()} {product.item}")
  expect merged == expected
  for (list, number, product) in added {
    expect merged[positions[list][number]].key() == product.key()
  }
}
