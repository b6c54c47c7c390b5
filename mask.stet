// A mask is a set of columns, as a list of words. Column c is bit c % 64 of word c / 64.

import masks

// The mask of the first `count` columns, in `size` words.
pub fn first_columns(count: Size, size: Size) -> List<u64> {
  require count <= size * 64

  var mask = List.filled(size, u64(0))
  mask[..count / 64].fill(u64.max_value())
  if count % 64 > 0 { mask[count / 64] = (u64(1) << (count % 64)) - 1 }
  mask
}

pub simd fn intersect(edit mask: [u64], other: [u64]) {
  require mask.size == other.size

  for at in 0..mask.size { mask[at] &= other[at] }
}

pub simd fn unite(edit mask: [u64], other: [u64]) {
  require mask.size == other.size

  for at in 0..mask.size { mask[at] |= other[at] }
}

// Counts the columns of `mask` that aren't in `other`.
pub simd fn count_outside(mask: [u64], other: [u64]) -> Size {
  require mask.size == other.size

  var count = 0
  for at in 0..mask.size { count += (mask[at] & ~other[at]).count_ones() }
  count
}

// Lists the mask's columns in order.
pub fn columns(mask: [u64]) -> List<Size> {
  var found = List<Size>()
  for at, word in mask {
    var rest = word
    while rest != 0 {
      found.push(at * 64 + masks.first_set_bit(rest))
      rest = masks.clear_first_set_bit(rest)
    }
  }

  found
}
