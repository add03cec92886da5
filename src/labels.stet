// Remembers which product an item's cell and a unit's spelling stand for, since a ledger repeats
// them. It's only a cache, and may turn a key away.
import masks

// The longest item that's kept, in bytes.
pub const longest = 32

// `factor` is how many of the product's unit the spelling stands for, such as 1000 for kg.
pub data Meaning { product: u32, factor: u16 }

// `shape` stands for the unit's spelling and the size of the name, and is never 0.
pub data Label { name: [u8; longest], shape: u64, meaning: Meaning }

const slot_bits = 14
const most_probes = 8
pub type Home = Int where 0 <= it < 1 << slot_bits

// A slot has a position in `known`, or 0 if it's free. A key is in one of the first few slots
// from its home, so no choice of keys can make a search long.
pub type Labels { slots: List<u16>, pub readonly known: List<Label> }
  where slots.size == (1 << slot_bits) + most_probes

pub fn Labels.new() -> Labels {
  nothing = Label { name: [0; longest], shape: 0, meaning: Meaning { product: 0, factor: 0 } }
  var known: List<Label> = [nothing]
  known.reserve(4096)
  Labels { slots: List.filled((1 << slot_bits) + most_probes, 0), known }
}

// `first` and `last` are the first and last eight bytes of the name, or as many as it has.
pub inline fn home(first: u64, last: u64) -> Home {
  Int(((first *% 0x9e37_79b9_7f4a_7c15) +% (last *% 0xc2b2_ae3d_27d4_eb4f)) >> (64 - slot_bits))
}

// The name is the first `size` of the bytes.
pub data Key { bytes: [u8], size: Size, shape: u64, home: Home } where bytes.size == longest

pub inline fn Labels.get(self, key: Key) -> Meaning? {
  claim if result is some(meaning) {
    any label in @known {
      label.shape == key.shape
        and label.meaning == meaning
        and label.name[..min(key.size, longest)] == key.bytes[..min(key.size, longest)]
    }
  }

  var at: Size = key.home
  loop {
    label = @known[@slots[at]]
    same = masks.bitmask_x32(k => key.bytes[k] == label.name[k])
    if label.shape == key.shape and (~same).trailing_zeros() >= key.size { return label.meaning }
    at += 1
    if label.shape == 0 or at == key.home + most_probes { return none }
  }
}

// Returns the slot that the key would go in, if there's room.
pub fn Labels.free_slot(self, key: Key) -> Size? {
  @slots[key.home..key.home + most_probes].find(0).map(at => key.home + at)
}

pub fn Labels.put(edit self, slot: Size, key: Key, meaning: Meaning) {
  claim @known.size == (old @known).size + 1 and (old @known).is_prefix_of(@known)
  claim @known.last() is some(label)
    and label.name == key.bytes
    and label.shape == key.shape
    and label.meaning == meaning

  var name = [u8(0); longest]
  name.copy_from(key.bytes)
  @slots[slot] = u16(@known.size)
  @known.push(Label { name, shape: key.shape, meaning })
}
