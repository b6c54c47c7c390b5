// A mask is a set of columns, as a list of words.

import masks
import cpu/simd512

pub spec fn has(mask: [u64], column: Int) -> Bool {
  0 <= column < mask.size * 64 and has_bit(mask[column / 64], column % 64)
}

// The mask of the first `count` columns, in `size` words.
pub fn first_columns(count: Int, size: Size) -> List<u64> {
  require 0 <= count <= size * 64
  claim result.size == size
  claim every column: Int { has(result, column) == (0 <= column < count) }

  var mask = List.filled(size, u64(0))
  mask[..count / 64].fill(u64.max_value())
  if count % 64 > 0 { mask[count / 64] = low_bits(count % 64) }
  mask
}

pub inline fn low_bits(count: masks.Lane64) -> u64 {
  claim every bit in 0..64 { has_bit(result, bit) == (bit < count) }

  (u64(1) << count) - 1
}

pub simd fn intersect(edit mask: [u64], other: [u64]) {
  require mask.size == other.size
  claim every at in 0..mask.size { mask[at] == (old mask)[at] & other[at] }
  claim every column: Int {
    has(mask, column) == (has(old mask, column) and has(other, column))
  }

  for at in 0..mask.size { mask[at] &= other[at] }
}

pub simd fn unite(edit mask: [u64], other: [u64]) {
  require mask.size == other.size
  claim every at in 0..mask.size { mask[at] == (old mask)[at] | other[at] }
  claim every column: Int {
    has(mask, column) == (has(old mask, column) or has(other, column))
  }

  for at in 0..mask.size { mask[at] |= other[at] }
}

// Takes the columns of `other` out of `mask`.
pub simd fn subtract(edit mask: [u64], other: [u64]) {
  require mask.size == other.size
  claim every at in 0..mask.size { mask[at] == (old mask)[at] & ~other[at] }
  claim every column: Int {
    has(mask, column) == (has(old mask, column) and not has(other, column))
  }

  for at in 0..mask.size { mask[at] &= ~other[at] }
}

// Takes the columns `start..end` out of a mask.
pub fn remove_range(edit mask: [u64], start: Size, end: Size) {
  require end <= mask.size * 64
  claim every column: Int {
    has(mask, column) == (has(old mask, column) and not (start <= column < end))
  }

  for at in start / 64..end.ceil_div(64) {
    mask[at] &= ~word_before(end, at) | word_before(start, at)
  }
}

// One word of the mask of all the columns before `end`.
inline fn word_before(end: Size, at: Size) -> u64 {
  claim every bit in 0..64 { has_bit(result, bit) == (at * 64 + bit < end) }

  if at < end / 64 { u64.max_value() } else if at == end / 64 { low_bits(end % 64) } else { 0 }
}

pub fn in_both(mask: [u64], other: [u64]) -> List<u64> {
  require mask.size == other.size
  claim result.size == mask.size
  claim every column: Int {
    has(result, column) == (has(mask, column) and has(other, column))
  }

  var both = copy mask
  intersect(edit both, other)
  both
}

pub inline fn complement(mask: [u64]) -> List<u64> { mask.map(word => ~word) }

pub inline fn is_empty(mask: [u64]) -> Bool { mask.all(word => word == 0) }

pub inline fn count_columns(mask: [u64]) -> Size { mask.sum(word => word.count_ones()) }

pub simd fn count_in_both(mask: [u64], other: [u64]) -> Size {
  require mask.size == other.size
  claim result <= count_columns(mask)

  simd512.enable()
  var count = 0
  for at in 0..mask.size {
    invariant count <= mask[..at].sum(word => word.count_ones())

    count += (mask[at] & other[at]).count_ones()
  }

  count
}
