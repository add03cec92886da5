// Shows that each spelling is merged into the product that it names.
part of spellings

spec fn start_of(added: [Spelling], at: Int) -> Int {
  if 0 < at <= added.size { added[at - 1].end } else { 0 }
}

pub spec fn spells(spelling: [u8], name: Name) -> Bool {
  opaque
  (unit, some(label)) = spelling.cut(' ') else return false
  unit == name.unit.text() and is_utf8(label) and typed.name(label) == name.item
}

pub proof fn spelling_names_its_product(label: Str, unit: Unit) {
  claim spells(unit.text().bytes + [' '] + label.bytes, products.name_for(label, unit))
}

spec fn Unique.name(self) -> Name { Name { item: @item, unit: measures.unit_shown_as(@unit) } }

spec fn Unique.is_sound(self) -> Bool { measures.unit_shown_as(@unit).text() == @unit }

spec fn are_seen(seen: Map<Str, u32>, uniques: [Unique], names: [Name]) -> Bool {
  names.size == uniques.size <= 1 << 32
    and (every at, each in uniques { each.is_sound() and each.name() == names[at] })
    and every spelling, number in seen { number < names.size and spells(spelling, names[number]) }
}

spec fn key_of(uniques: [Unique], key: u64) -> ([u8], [u8]) {
  each = uniques.get(number_in(key)) else return ([], [])
  (each.item.bytes, each.unit.bytes)
}

spec fn is_in_order(keys: [u64], uniques: [Unique]) -> Bool {
  every later in 0..keys.size {
    every at in 0..later { key_of(uniques, keys[at]) <= key_of(uniques, keys[later]) }
  }
}

proof fn each_comes_once(order: [u64], count: Int) {
  require is_permutation(order.map(key => number_in(key)), range_list(0, count))
  claim order.size == max(count, 0) and every key in order { number_in(key) < count }
  claim every later in 0..order.size {
    every at in 0..later { number_in(order[at]) != number_in(order[later]) }
  }

  claim every number in 0..count {
    any key in order { number_in(key) == number }
  }
}

// An item's byte, as if zeros followed it.
spec fn byte_at(item: [u8], at: Int) -> Int { Int(item.get(at) else 0) }

spec fn agree(a: [u8], b: [u8], depth: Int) -> Bool {
  every at in 0..depth { byte_at(a, at) == byte_at(b, at) }
}

spec fn all_agree(keys: [u64], uniques: [Unique], depth: Int) -> Bool {
  every a in keys {
    every b in keys { agree(key_of(uniques, a).0, key_of(uniques, b).0, depth) }
  }
}

spec fn four_bytes(item: [u8], depth: Int) -> Int {
  0x100_0000 * byte_at(item, depth)
    + 0x1_0000 * byte_at(item, depth + 1)
    + 0x100 * byte_at(item, depth + 2)
    + byte_at(item, depth + 3)
}

spec fn has_four_bytes(key: u64, uniques: [Unique], depth: Int) -> Bool {
  opaque
  key >> 32 == four_bytes(key_of(uniques, key).0, depth)
}

// Two keys are either in order already, or tie in four more bytes.
spec fn are_in_runs(a: u64, b: u64, uniques: [Unique], depth: Int) -> Bool {
  a >> 32 <= b >> 32
    and if a >> 32 == b >> 32 {
      agree(key_of(uniques, a).0, key_of(uniques, b).0, depth + 4)
    } else {
      key_of(uniques, a) <= key_of(uniques, b)
    }
}

spec fn is_in_runs(keys: [u64], uniques: [Unique], depth: Int) -> Bool {
  every later in 0..keys.size {
    every at in 0..later { are_in_runs(keys[at], keys[later], uniques, depth) }
  }
}

proof fn first_difference_decides(a: [u8], b: [u8], at: Int) {
  require 0 <= at, agree(a, b, at), byte_at(a, at) < byte_at(b, at)
  claim a < b
}

proof fn four_bytes_decide(a: u64, b: u64, uniques: [Unique], depth: Int) {
  spec (first, second) = (key_of(uniques, a).0, key_of(uniques, b).0)

  require 0 <= depth, a <= b, agree(first, second, depth)
  require has_four_bytes(a, uniques, depth), has_four_bytes(b, uniques, depth)

  claim are_in_runs(a, b, uniques, depth)

  if byte_at(first, depth) != byte_at(second, depth) {} else {
    if byte_at(first, depth + 1) != byte_at(second, depth + 1) {
      first_difference_decides(first, second, depth + 1)
    } else {
      if byte_at(first, depth + 2) != byte_at(second, depth + 2) {
        first_difference_decides(first, second, depth + 2)
      } else {
        if byte_at(first, depth + 3) != byte_at(second, depth + 3) {
          first_difference_decides(first, second, depth + 3)
        }
      }
    }
  }
}

// The keys before `start` are in their final places, and the rest are as they were in `sorted`.
spec fn is_sorted_before(start: Int, keys: [u64], sorted: [u64], uniques: [Unique]) -> Bool {
  0 <= start <= keys.size == sorted.size
    and keys[start..] == sorted[start..]
    and is_permutation(keys.map(key => number_in(key)), sorted.map(key => number_in(key)))
    and every later in 0..keys.size {
      every at in 0..min(later, start) { key_of(uniques, keys[at]) <= key_of(uniques, keys[later]) }
    }
}

proof fn run_is_sorted(
  before: [u64],
  keys: [u64],
  sorted: [u64],
  uniques: [Unique],
  start: Int,
  end: Int,
  depth: Int,
) {
  require is_sorted_before(start, before, sorted, uniques), is_in_runs(sorted, uniques, depth)
  require start < end <= keys.size == before.size
  require every at in start..end { sorted[at] >> 32 == sorted[start] >> 32 }
  require end == keys.size or sorted[end] >> 32 != sorted[start] >> 32
  require keys[..start] == before[..start], keys[end..] == before[end..]

  spec (run, was) =
    (keys[start..end].map(key => number_in(key)), before[start..end].map(key => number_in(key)))

  require is_permutation(run, was), is_in_order(keys[start..end], uniques)

  claim is_sorted_before(end, keys, sorted, uniques)

  (head, tail) = (keys[..start].map(key => number_in(key)), keys[end..].map(key => number_in(key)))
  prove keys.map(key => number_in(key)) == head + run + tail
  prove before.map(key => number_in(key)) == head + was + tail
  prove is_permutation(head + run + tail, head + was + tail)
  prove every at in start..end {
    any i in start..end { number_in(keys[at]) == number_in(before[i]) }
  } by {
    prove was.has(run[at - start])
  }

  prove every later in end..keys.size { sorted[later] >> 32 > sorted[start] >> 32 }
  prove every later in end..keys.size {
    every at in start..end { key_of(uniques, before[at]) <= key_of(uniques, keys[later]) }
  }

  prove every later in end..keys.size {
    every at in start..end { key_of(uniques, keys[at]) <= key_of(uniques, keys[later]) }
  }

  prove every later in start..end {
    every at in 0..start { key_of(uniques, keys[at]) <= key_of(uniques, keys[later]) }
  }

  prove every later in start..end {
    every at in start..later { key_of(uniques, keys[at]) <= key_of(uniques, keys[later]) }
  }
}
