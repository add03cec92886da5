// Keeps products as they were typed, and merges several cores' lists of them into one.
import sorted/numbers
import ./measures { Unit }
import ./products { Product }
import ./typed

// Each spelling in `text` is a unit, a space and a label.
pub type Spellings { text: Text = "", entries: List<Entry> = [] }

// `position` says how far into the ledger the spelling was first seen.
data Entry { end: Size, position: Size }

// Room that isn't used takes no memory, whereas each list that's outgrown leaves some behind.
pub fn Spellings.new() -> Spellings {
  var spellings = Spellings {}
  spellings.text.reserve(1 << 16)
  spellings.entries.reserve(1 << 12)
  spellings
}

// Returns the spelling's number. Adding one twice does no harm.
pub fn Spellings.add(edit self, label: Str, unit: Unit, position: Size) -> Size {
  @text.add("{unit.text()} {label}")
  @entries.push(Entry { end: @text.size, position })
  @entries.size - 1
}

// A spelling, with the first place that it was seen.
data Unique { item: Text, label: Str, unit: Str, first_seen: (Size, Size) }

// Returns the products in order of name, each with the label that it first had in the ledger. For
// each list, it also returns the position there of each spelling's product.
pub fn merge(lists: [Spellings]) -> (List<Product>, List<List<u32>>) {
  var seen = Map<Str, u32>(), uniques = List<Unique>(), by_list = List<List<u32>>()
  expected = lists.map(list => list.entries.size + list.entries.size / 8).max() else 0
  seen.reserve(expected)
  uniques.reserve(expected)
  for list in lists {
    var of_list = List<u32>.filled(list.entries.size, 0), start: Size = 0
    for at, Entry { end, position } in list.entries {
      spelling = list.text[start..end]
      number = seen.get_or_insert(spelling, u32(uniques.size))
      if number == uniques.size {
        (unit, some(label)) = spelling.cut(' ') else panic("a space follows the unit")
        uniques.push(Unique { item: typed.tidy(label), label, unit, first_seen: (position, at) })
      }

      uniques[number].first_seen = min(uniques[number].first_seen, (position, at))
      (of_list[at], start) = (number, end)
    }

    by_list.push(of_list)
  }

  var order = List.filled_by(uniques.size, at => u64(at))
  sort_from(edit order, uniques, 0)
  var merged = List<Product>(), positions = List<u32>.filled(order.size, 0)
  merged.reserve(order.size)
  for key in order {
    edit each = uniques[number_in(key)]
    if merged.last()?.key() != (each.item[..], each.unit) {
      item = replace(edit each.item, "")
      merged.push(Product { item, label: each.label, unit: measures.unit_shown_as(each.unit) })
    }

    positions[number_in(key)] = u32(merged.size - 1)
  }

  for edit of_list in by_list {
    for edit number in of_list { number = positions[number] }
  }

  (merged, by_list)
}

fn number_in(key: u64) -> Size { Int(key & 0xffff_ffff) }

// Sorts spellings whose items agree in their first `depth` bytes. The low half of each key is a
// position in `uniques`. The high half gets the item's next four bytes, as numbers sort much
// faster.
fn sort_from(edit keys: [u64], uniques: [Unique], depth: Size) {
  if keys.size <= 2 or depth >= 32 {
    return keys.sort_by(key => {
      each = uniques[number_in(key)]
      (each.item[..], each.unit, each.first_seen)
    })
  }

  for edit key in keys {
    item = uniques[number_in(key)].item.bytes
    next = item[min(depth, item.size)..].load_le64_padded().swap_bytes()
    key = (next & ~0xffff_ffff) | u64(number_in(key))
  }

  numbers.sort_u64s(edit keys)
  var start: Size = 0
  for end in 1..keys.size + 1 {
    if end < keys.size and keys[end] >> 32 == keys[start] >> 32 { continue }
    if end - start > 1 { sort_from(edit keys[start..end], uniques, depth + 4) }
    start = end
  }
}
