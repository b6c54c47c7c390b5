// A batch's fluke is the chance that a term which it lacks would seem to be there. A search may
// have tens of thousands of leads, so their flukes are worked on a group at a time.

import ./settings { Settings }

pub const lanes = 16

// A number for each of a few batches.
pub type Group = [F64; lanes]

pub spec fn is_chance(x: F64) -> Bool { 0.0 <= x <= 1.0 }

pub spec fn are_chances(xs: [F64]) -> Bool {
  every x in xs { is_chance(x) }
}

// Whether a signature can have this many bits set.
pub spec fn is_bit_count(settings: Settings, bits: F64) -> Bool {
  0.0 <= bits <= F64(settings.signature_bits)
}

pub inline fn group_at(numbers: [F64], start: Size) -> Group {
  require start + lanes <= numbers.size
  claim every k in 0..lanes { identical(result[k], numbers[start + k]) }

  var group: Group = [0.0; lanes]
  for k in 0..lanes { group[k] = numbers[start + k] }
  group
}

// This gives what `Settings.fluke_chance` does.
pub inline fn flukes_of(settings: Settings, set_bits: Group) -> Group {
  claim every k in 0..lanes {
    if is_bit_count(settings, set_bits[k]) { is_chance(result[k]) }
  }

  var fills = set_bits
  for k in 0..lanes { fills[k] /= F64(settings.signature_bits) }
  powers(fills, settings.bits_per_term)
}

// This multiplies in the same order as `powi`.
pub inline fn powers(bases: Group, exponent: Size) -> Group {
  claim every k in 0..lanes {
    if is_chance(bases[k]) { is_chance(result[k]) }
  }

  var products: Group = [1.0; lanes], squares = bases, rest = exponent
  loop {
    invariant every k in 0..lanes {
      if is_chance(bases[k]) { is_chance(products[k]) and is_chance(squares[k]) }
    }

    if rest % 2 == 1 {
      for k in 0..lanes { products[k] *= squares[k] }
    }

    rest /= 2
    if rest == 0 { return products }
    for k in 0..lanes { squares[k] *= squares[k] }
  }
}

// How many leads there are, and the mean and the highest of their flukes.
pub data Spread { count: Size, mean: F64, highest: F64 }

// The flukes so far, with a sum and a maximum for each lane.
pub type Tally { sums: Group, highest: Group }

pub inline fn Tally.new() -> Tally { Tally { sums: [0.0; lanes], highest: [0.0; lanes] } }

pub inline fn Tally.add(edit self, flukes: Group) {
  for k in 0..lanes { @sums[k] += flukes[k] }
  for k in 0..lanes { @highest[k] = higher(flukes[k], @highest[k]) }
}

pub inline fn Tally.spread(self, count: Size) -> Spread {
  var sum = 0.0, highest = 0.0
  for k in 0..lanes {
    (sum, highest) = (sum + @sums[k], higher(@highest[k], highest))
  }

  Spread { count, mean: sum / F64(count), highest }
}

inline fn higher(a: F64, b: F64) -> F64 {
  if a > b { a } else { b }
}
