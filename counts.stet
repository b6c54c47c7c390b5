// A count for each batch, kept sideways.

import ./mask

// There's a mask for each binary digit that's been needed, with the lowest first.
pub type Counts { pub readonly mask_size: Size, digits: List<List<u64>> }
  claim @digits.size <= 56 and every digit in @digits { digit.size == @mask_size }

pub fn Counts.new(mask_size: Size) -> Counts { Counts { mask_size, digits: [] } }

// Adds one for each of a mask's batches, or two to the power of `place`.
pub simd fn Counts.add(edit self, take columns: List<u64>, place: Size = 0) {
  require columns.size == @mask_size

  var carry = take columns, next = place
  while not mask.is_empty(carry) {
    if next >= 56 { panic("a query has fewer than 2^56 terms") }
    while @digits.size <= next { @digits.push(List.filled(@mask_size, u64(0))) }
    edit digit = @digits[next]
    for at in 0..carry.size {
      (digit[at], carry[at]) = (digit[at] ^ carry[at], digit[at] & carry[at])
    }

    next += 1
  }
}

pub fn Counts.add_times(edit self, columns: [u64], times: Size) {
  require columns.size == @mask_size

  for place in 0..u64(times).bit_width() {
    if (times >> place) & 1 == 1 { @add(columns, place) }
  }
}

pub fn Counts.add_all(edit self, other: Counts) {
  require other.mask_size == @mask_size

  for place, digit in other.digits { @add(digit, place) }
}

pub fn Counts.more_than_one(self, searched: [u64]) -> List<u64> {
  require searched.size == @mask_size

  var found = List.filled(@mask_size, u64(0))
  for place in 1..@digits.size { mask.unite(edit found, @digits[place]) }
  mask.intersect(edit found, searched)
  found
}

// Returns a mask of the batches whose two counts differ.
pub simd fn Counts.differences(self, other: Counts) -> List<u64> {
  require other.mask_size == @mask_size

  var found = List.filled(@mask_size, u64(0))
  shared = min(@digits.size, other.digits.size)
  for place, digit in @digits[..shared] {
    for at, word in other.digits[place] { found[at] |= word ^ digit[at] }
  }

  for digit in @digits[shared..] { mask.unite(edit found, digit) }
  for digit in other.digits[shared..] { mask.unite(edit found, digit) }
  found
}

// Sorts a mask's batches by their counts. It returns each count that there is, with its mask.
pub fn Counts.split(self, columns: [u64]) -> List<(Size, List<u64>)> {
  require columns.size == @mask_size
  claim every part in result { part.1.size == @mask_size }

  var parts = List<(Size, List<u64>)>()
  parts.push((0, columns))
  for place, digit in @digits {
    invariant every part in parts { part.0 < 1 << place and part.1.size == @mask_size }

    for (count, part) in parts.take() {
      invariant every done in parts { done.0 < 2 << place and done.1.size == @mask_size }

      var zeros = copy part
      mask.subtract(edit zeros, digit)
      ones = mask.in_both(part, digit)
      if not mask.is_empty(zeros) { parts.push((count, zeros)) }
      if not mask.is_empty(ones) { parts.push((count + (1 << place), ones)) }
    }
  }

  parts
}
