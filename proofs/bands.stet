part of bands

// A band's mask has no more columns than it has batches, and their mean is no fuller than can be.
proof fn counts_are_within(band: Band, level: Int, settings: Settings, sealed: [Size]) {
  require band.holds(level, settings, sealed)
  require every bits in sealed { bits <= settings.signature_bits }
  claim band.columns.sum(word => word.count_ones()) == band.size
  claim 0 <= band.set_bits <= band.size * settings.signature_bits

  total_is_within(sealed, settings.signature_bits, bits => level_of(settings, bits) == level)
  counts_words(band.columns, band.columns.size)
  counts_places(
    sealed,
    max(sealed.size, band.columns.size * 64),
    bits => level_of(settings, bits) == level,
    column => mask.has(band.columns, column),
  )
  counts_past_end(band.columns, max(sealed.size, band.columns.size * 64))
}

proof fn total_is_within(sealed: [Size], most: Int, is_in: fn(Size) -> Bool) {
  require every bits in sealed { bits <= most }
  claim 0 <= sealed.sum(bits => if is_in(bits) { bits } else { 0 }) <= sealed.count(is_in) * most

  if sealed.size > 0 { total_is_within(sealed[..sealed.size - 1], most, is_in) }
}

spec fn count_before(columns: [u64], end: Int) -> Int {
  range_list(0, end).count(column => mask.has(columns, column))
}

proof fn counts_words(columns: [u64], done: Int) {
  require 0 <= done <= columns.size
  decreases done
  claim columns[..done].sum(word => word.count_ones()) == count_before(columns, done * 64)

  if done > 0 {
    counts_words(columns, done - 1)
    counts_all(columns[done - 1])
  }
}

spec fn count_low(word: u64, bits: Int) -> Int {
  range_list(0, bits).count(bit => has_bit(word, bit))
}

proof fn counts_all(word: u64) { claim word.count_ones() == count_low(word, 64) }

proof fn counts_past_end(columns: [u64], end: Int) {
  require end >= columns.size * 64
  decreases end
  claim count_before(columns, end) == count_before(columns, columns.size * 64)

  if end > columns.size * 64 { counts_past_end(columns, end - 1) }
}

proof fn counts_places(sealed: [Size], end: Int, is_in: fn(Size) -> Bool, has: fn(Int) -> Bool) {
  require end >= 0,
    every column in 0..end {
      has(column) == (column < sealed.size and is_in(sealed[column]))
    }

  decreases end
  claim range_list(0, end).count(has) == sealed[..min(end, sealed.size)].count(is_in)

  if end > 0 { counts_places(sealed, end - 1, is_in, has) }
}
