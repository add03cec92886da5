// Keeps products as they were typed, and merges several cores' lists of them into one.
part proofs/spellings

import sorted/numbers
import ./measures { Unit }
import ./products { Name, Product }
import ./typed

// Each spelling in `text` is a unit, a space and a label. `names` has what each stands for.
pub type Spellings {
  text: Text = "",
  added: List<Spelling> = [],
  pub readonly names: ProofOnly<List<Name>> = proof_only([]),
}
  claim @names.size == @added.size and start_of(@added, @added.size) == @text.size
  claim every at, each in @added {
    start_of(@added, at) <= each.end <= @text.size
      and spells(@text.bytes[start_of(@added, at)..each.end], @names[at])
  }

// `position` says how far into the ledger the spelling was first seen.
data Spelling { end: Size, position: Size }

// Room that isn't used takes no memory, whereas each list that's outgrown leaves some behind.
pub fn Spellings.new() -> Spellings {
  claim result.names.is_empty()

  var spellings = Spellings {}
  spellings.text.reserve(1 << 16)
  spellings.added.reserve(1 << 12)
  spellings
}

// Returns the spelling's number. Adding one twice does no harm.
pub fn Spellings.add(edit self, label: Str, unit: Unit, position: Size) -> Size {
  claim result == (old @names).size and @names == old @names + [products.name_for(label, unit)]

  proof spelling_names_its_product(label, unit)
  @names = proof_only(@names + [products.name_for(label, unit)])
  @text.add("{unit.text()} {label}")
  @added.push(Spelling { end: @text.size, position })
  @added.size - 1
}

// A spelling, with the first place that it was seen.
data Unique { item: Text, label: Str, unit: Str, first_seen: (Size, Size) }

// Returns the products in order of name, each with the label that it first had in the ledger. For
// each list, it also returns the position there of each spelling's product.
pub fn merge(lists: [Spellings]) -> (List<Product>, List<List<u32>>) {
  // Each spelling's product has its item and its unit, and no other product has both.
  claim result.1.size == lists.size
  claim every at, list in lists {
    leads_to(result.1[at], result.0.map(product => product.name()), list.names)
  }

  claim products.are_distinct(result.0)

  var (uniques, by_list) = without_repeats(lists)
  var order = List.filled_by(uniques.size, at => u64(at))
  prove order.map(key => number_in(key)) == range_list(0, uniques.size)
  sort_from(edit order, uniques, 0)
  (merged, positions) = merge_in_order(uniques, order)
  for edit of_list in by_list { renumber(edit of_list, positions) }

  (merged, by_list)
}

inline fn renumber(edit of_list: [u32], positions: [u32]) {
  claim every at, number in old of_list {
    number < positions.size and of_list[at] == positions[number]
  }

  for edit number in of_list { number = positions[number] }
}

// Each number is the position in `all` of the name that's wanted there.
pub spec fn leads_to(positions: [u32], all: [Name], wanted: [Name]) -> Bool {
  positions.size == wanted.size
    and every at, position in positions { position < all.size and all[position] == wanted[at] }
}

// For each list, it also returns the position of each of its spellings.
fn without_repeats(lists: [Spellings]) -> (List<Unique>, List<List<u32>>) {
  claim result.0.size <= 1 << 32 and every each in result.0 { each.is_sound() }
  claim result.1.size == lists.size
  claim every at, list in lists {
    leads_to(result.1[at], result.0.map(each => each.name()), list.names)
  }

  var seen = Map<Str, u32>(), uniques = List<Unique>(), by_list = List<List<u32>>()
  expected = lists.map(list => list.added.size + list.added.size / 8).max() else 0
  seen.reserve(expected)
  uniques.reserve(expected)
  spec var names = List<Name>()
  for list_at, list in lists {
    invariant are_seen(seen, uniques, names) and by_list.size == list_at
    invariant every done in 0..list_at { leads_to(by_list[done], names, lists[done].names) }

    var of_list = List<u32>.filled(list.added.size, 0), start: Size = 0
    for at, Spelling { end, position } in list.added {
      invariant are_seen(seen, uniques, names) and start == start_of(list.added, at)
      invariant every done in 0..list_at { leads_to(by_list[done], names, lists[done].names) }
      invariant every done in 0..at {
        of_list[done] < names.size and names[of_list[done]] == list.names[done]
      }

      spelling = list.text[start..end]
      prove spells(spelling, list.names[at])
      number = seen.get_or_insert(spelling, u32(uniques.size))
      if number == uniques.size {
        (unit, some(label)) = spelling.cut(' ') else panic("a space follows the unit")
        uniques.push(Unique { item: typed.name(label), label, unit, first_seen: (position, at) })
        prove uniques[number].name() == list.names[at] and uniques[number].is_sound()
        spec names += [list.names[at]]
      }

      uniques[number].first_seen = min(uniques[number].first_seen, (position, at))
      (of_list[at], start) = (number, end)
    }

    by_list.push(of_list)
  }

  prove names == uniques.map(each => each.name())
  (uniques, by_list)
}

// Returns a product for each name, and the position there of each spelling's.
fn merge_in_order(take uniques: List<Unique>, order: [u64]) -> (List<Product>, List<u32>) {
  proved require every each in uniques { each.is_sound() }
  proved require is_permutation(order.map(key => number_in(key)), range_list(0, uniques.size))
  proved require is_in_order(order, uniques)
  claim leads_to(
    result.1,
    result.0.map(product => product.name()),
    uniques.map(each => each.name()),
  )
  claim products.are_distinct(result.0)

  spec given = uniques
  proof each_comes_once(order, uniques.size)
  var merged = List<Product>(), positions = List<u32>.filled(order.size, 0)
  merged.reserve(order.size)
  for at, key in order {
    invariant uniques.size == given.size
    invariant every later in order[at..] {
      identical(uniques[number_in(later)], given[number_in(later)])
    }

    invariant every done in order[..at] {
      positions[number_in(done)] < merged.size
        and merged[positions[number_in(done)]].name() == given[number_in(done)].name()
    }

    invariant every later in 0..merged.size {
      every i in 0..later { merged[i].key() < merged[later].key() }
    }

    invariant if at == 0 {
      merged.is_empty()
    } else {
      merged.last() is some(last)
        and last.key() == key_of(given, order[at - 1])
        and last.name() == given[number_in(order[at - 1])].name()
    }

    edit each = uniques[number_in(key)]
    if merged.last()?.key() != (each.item[..], each.unit) {
      item = replace(edit each.item, "")
      merged.push(Product { item, label: each.label, unit: measures.unit_shown_as(each.unit) })
    }

    positions[number_in(key)] = u32(merged.size - 1)
  }

  (merged, positions)
}

fn number_in(key: u64) -> Size { Int(key & 0xffff_ffff) }

// Sorts spellings whose items agree in their first `depth` bytes. The low half of each key is a
// position in `uniques`. The high half gets the item's next four bytes, as numbers sort much
// faster.
fn sort_from(edit keys: [u64], uniques: [Unique], depth: Size) {
  proved require all_agree(keys, uniques, depth)
  claim is_permutation(keys.map(key => number_in(key)), (old keys).map(key => number_in(key)))
  claim is_in_order(keys, uniques)

  if keys.size <= 2 or depth >= 32 {
    return keys.sort_by(key => {
      each = uniques[number_in(key)]
      (each.item[..], each.unit, each.first_seen)
    })
  }

  sort_by_four_bytes(edit keys, uniques, depth)
  spec sorted = keys
  var start: Size = 0
  for end in 1..keys.size + 1 {
    invariant start < end and is_sorted_before(start, keys, sorted, uniques)
    invariant every at in start..min(end, keys.size) { sorted[at] >> 32 == sorted[start] >> 32 }
    invariant end <= keys.size or start == keys.size

    if end < keys.size and keys[end] >> 32 == keys[start] >> 32 { continue }
    spec before = keys
    prove all_agree(keys[start..end], uniques, depth + 4)
    if end - start > 1 { sort_from(edit keys[start..end], uniques, depth + 4) }
    proof run_is_sorted(before, keys, sorted, uniques, start, end, depth)
    start = end
  }
}

inline fn sort_by_four_bytes(edit keys: [u64], uniques: [Unique], depth: Size) {
  proved require all_agree(keys, uniques, depth)
  claim is_permutation(keys.map(key => number_in(key)), (old keys).map(key => number_in(key)))
  claim is_in_runs(keys, uniques, depth)

  for at, edit key in keys {
    invariant every done in 0..at {
      number_in(keys[done]) == number_in((old keys)[done])
        and has_four_bytes(keys[done], uniques, depth)
    }

    key = with_four_bytes(key, uniques, depth)
  }

  prove all_agree(keys, uniques, depth)
  numbers.sort_u64s(edit keys)
  prove all_agree(keys, uniques, depth)
    and every key in keys { has_four_bytes(key, uniques, depth) }
  prove every later in 0..keys.size {
    every at in 0..later { are_in_runs(keys[at], keys[later], uniques, depth) }
  } by {
    four_bytes_decide(keys[at], keys[later], uniques, depth)
  }
}

inline fn with_four_bytes(key: u64, uniques: [Unique], depth: Size) -> u64 {
  claim number_in(result) == number_in(key) and has_four_bytes(result, uniques, depth)

  item = uniques[number_in(key)].item.bytes
  next = item[min(depth, item.size)..].load_le64_padded()
  (next.swap_bytes() & ~0xffff_ffff) | u64(number_in(key))
}
