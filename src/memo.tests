import random

test "a memo agrees with a map, even if it's crowded or its keys differ only in the middle" (
  seed: u32,
) {
  var rng = random.new(seed), memo = Memo<Int>.new(each(1, 16, 4096))
  var model = Map<(List<u8>, Size), Int>(), worked_out = 0
  for _ in 0..300 {
    var key = List<u8>.filled([0, 1, 7, 8, 9, 17, 31, 32, 33, 70][rng.below(10)], 0)
    if not key.is_empty() { key[rng.below(key.size)] = u8(rng.below(2)) }

    // What's around the cell changes every time, and mustn't matter.
    noise = List.filled_by(margin, _ => u8(rng.below(256)))
    (start, salt) = (rng.below(3), rng.below(2))
    text = noise[..start] + key + noise
    found = memo.recall(Cell { text, start, end: start + key.size }, salt, () => {
      worked_out += 1
      worked_out
    })

    next = model.size + 1
    expect found == model.get_or_insert((key, salt), next)
  }
}
