// Shows that a block's masks cut it into cells.
part of batches

spec fn has_quote_from(window: [u8], start: Int) -> Bool {
  0 <= start and any at in start..min(0xffff, window.size) { window[at] == '"' }
}

spec fn are_cells(window: [u8], starts: [u16], count: Int) -> Bool {
  0 <= count < starts.size and every at in 0..count { is_cell(window, starts[at], starts[at + 1]) }
}

// The mask without its lowest few bits.
spec fn after_bits(mask: u64, count: Int) -> u64 {
  if count <= 0 { return mask }
  left = after_bits(mask, count - 1)
  left & (left -% 1)
}

proof fn lowest_bit_is_cleared(mask: u64) {
  claim (mask & (mask -% 1)).count_ones() == max(mask.count_ones() - 1, 0)
  claim (mask == 0) == (mask.count_ones() == 0)
  claim mask == 0 or has_bit(mask, mask.trailing_zeros())
  claim every k in 0..64 {
    has_bit(mask & (mask -% 1), k) == (has_bit(mask, k) and k > mask.trailing_zeros())
  }

  claim every k in 0..mask.trailing_zeros() { not has_bit(mask, k) }
}

proof fn bits_run_out(mask: u64, count: Int) {
  require count >= 0
  decreases count

  spec left = after_bits(mask, count)
  claim left.count_ones() == max(mask.count_ones() - count, 0)
  claim (left == 0) == (count >= mask.count_ones())
  claim left == 0 or has_bit(mask, left.trailing_zeros())
  claim every k in 0..64 { has_bit(mask, k) or not has_bit(left, k) }

  lowest_bit_is_cleared(left)
  if count > 0 {
    bits_run_out(mask, count - 1)
    lowest_bit_is_cleared(after_bits(mask, count - 1))
  }
}

// The mask has the bytes that end a cell, among the first `simple` of the block at `from`.
spec fn marks_ends(window: [u8], from: Int, mask: u64, simple: Int) -> Bool {
  0 <= from <= window.size - 65 and 0 <= simple <= 64 and every k in 0..64 {
    if has_bit(mask, k) {
      k < simple and (window[from + k] == ',' or window[from + k] == '\n')
    } else {
      k >= simple or is_in_cell(window, from + k)
    }
  }
}

proof fn block_is_cut(
  window: [u8],
  starts: [u16],
  done: Int,
  from: Int,
  mask: u64,
  simple: Int,
  count: Int,
) {
  require marks_ends(window, from, mask, simple), 0 <= count <= mask.count_ones()
  require are_cells(window, starts, done), done + count < starts.size, starts[done] <= from
  require every at in Int(starts[done])..from { is_in_cell(window, at) }
  require every k in 0..count {
    starts[done + 1 + k] == from + 1 + after_bits(mask, k).trailing_zeros()
  }

  decreases count

  spec (left, last) = (after_bits(mask, count), Int(starts[done + count]))
  claim are_cells(window, starts, done + count) and last <= from + simple
  claim every k in 0..64 { has_bit(left, k) == (has_bit(mask, k) and from + k >= last) }
  claim every at in last..from + min(simple, left.trailing_zeros()) { is_in_cell(window, at) }

  lowest_bit_is_cleared(left)
  if count > 0 {
    block_is_cut(window, starts, done, from, mask, simple, count - 1)
    bits_run_out(mask, count - 1)
    lowest_bit_is_cleared(after_bits(mask, count - 1))
    prove is_cell(window, starts[done + count - 1], last)
  }

  prove every at in last..from + min(simple, left.trailing_zeros()) {
    at < from or not has_bit(mask, at - from)
  }
}
