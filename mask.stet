// A mask is a set of columns, as a list of words.

import masks

pub spec fn has(mask: [u64], column: Int) -> Bool {
  0 <= column < mask.size * 64 and has_bit(mask[column / 64], column % 64)
}

// The mask of the first `count` columns, in `size` words.
pub fn first_columns(count: Int, size: Size) -> List<u64> {
  require 0 <= count <= size * 64
  claim result.size == size
  claim every column: Int { has(result, column) == (0 <= column < count) }

  var mask = List.filled(size, u64(0))
  mask[..count / 64].fill(u64.max_value())
  if count % 64 > 0 { mask[count / 64] = low_bits(count % 64) }
  mask
}

pub inline fn low_bits(count: masks.Lane64) -> u64 {
  claim every bit in 0..64 { has_bit(result, bit) == (bit < count) }

  (u64(1) << count) - 1
}

pub simd fn intersect(edit mask: [u64], other: [u64]) {
  require mask.size == other.size
  claim every at in 0..mask.size { mask[at] == (old mask)[at] & other[at] }
  claim every column: Int {
    has(mask, column) == (has(old mask, column) and has(other, column))
  }

  for at in 0..mask.size { mask[at] &= other[at] }
}

// Counts the columns of `mask` that aren't in `other`.
pub simd fn count_outside(mask: [u64], other: [u64]) -> Size {
  require mask.size == other.size

  var count = 0
  for at in 0..mask.size { count += (mask[at] & ~other[at]).count_ones() }
  count
}

// Lists the mask's columns in order.
pub fn columns(mask: [u64]) -> List<Size> {
  claim lists_up_to(result, mask, mask.size * 64)

  var found = List<Size>()
  for at, word in mask {
    invariant lists_up_to(found, mask, at * 64)

    var rest = word
    spec var from = 0
    while rest != 0 {
      invariant 0 <= from <= 64 and lists_up_to(found, mask, at * 64 + from)
      invariant every bit in 0..64 { has_bit(rest, bit) == (bit >= from and has_bit(word, bit)) }

      bit = masks.first_set_bit(rest)
      found.push(at * 64 + bit)
      rest = masks.clear_first_set_bit(rest)
      spec from = bit + 1
    }
  }

  found
}

// Whether `found` is exactly the mask's columns below `end`, in order.
pub spec fn lists_up_to(found: [Size], mask: [u64], end: Int) -> Bool {
  (every column in found { column < end and has(mask, column) })
    and (every column in 0..end {
      if has(mask, column) {
        any each in found { each == column }
      }
    })
    and every j in 0..found.size {
      every i in 0..j { found[i] < found[j] }
    }
}
