// The shape of a signature: its size, the bits that a term sets, and how full it may get.

import splitmix
import ./chances { is_chance }

// A term has only 64 bits, so more than 64 couldn't tell terms apart any better.
pub type BitsPerTerm = Int where 1 <= it <= 64
pub type Percent = Int where 0 <= it <= 100

// With the defaults, a batch takes 4 KiB and holds about 2,800 different terms, and a term that it
// lacks seems to be there once in 256 times.
pub data Settings {
  signature_bits: Size = 32_768,
  bits_per_term: BitsPerTerm = 8,
  max_fill_percent: Percent = 50,
} where signature_bits > 0

// Whether terms set the same bits as they do with the default settings.
internal inline fn Settings.has_default_shape(self) -> Bool {
  @signature_bits == Settings {}.signature_bits and @bits_per_term == Settings {}.bits_per_term
}

// The most bits that a signature can have set without being over `percent` full.
internal fn Settings.bit_limit(self, percent: Percent) -> Size { @signature_bits * percent / 100 }

// The chance that a signature with this many bits set has all the bits of a term that it lacks.
internal fn Settings.fluke_chance(self, set_bits: Size) -> F64 {
  claim if set_bits <= @signature_bits { is_chance(result) }

  chances.of_all(F64(set_bits) / F64(@signature_bits), @bits_per_term)
}

const multipliers: List<u64> = List.filled_by(64, n => splitmix.mix(u64(n + 1)) | 1)

// The row of a term's nth bit. The term is scrambled first, so that plain ids work as terms.
internal inline fn Settings.row(self, term: u64, n: Size) -> Size {
  require n < @bits_per_term
  claim result < @signature_bits

  scrambled = splitmix.mix(term +% splitmix.increment) *% multipliers[n]
  Size(scrambled.mul_high(u64(@signature_bits)))
}

internal fn Settings.rows(self, term: u64) -> List<Size> {
  List.filled_by(@bits_per_term, n => @row(term, n))
}

// Whether any of the terms sets this row's bit.
pub spec fn Settings.sets(self, terms: [u64], row: Int) -> Bool {
  any term in terms {
    any n in 0..@bits_per_term { @row(term, n) == row }
  }
}
