part of sheet

// Counting a column's words counts its rows.
proof fn counts_rows(words: [u64], height: Int, is_set: fn(Int) -> Bool) {
  require 0 <= height <= words.size * 64
  require every row in 0..words.size * 64 { has_row(words, row) == (row < height and is_set(row)) }
  claim words.sum(word => word.count_ones()) == range_list(0, height).count(is_set)

  counts_low_rows(words, 64)
  prove every word in words { word.count_ones() == count_low(word, 64) } by { counts_all(word) }
  count_range(range_list(height, words.size * 64), row => has_row(words, row))
}

spec fn has_row(words: [u64], row: Int) -> Bool {
  words.size > 0 and row >= 0 and has_bit(words[row % words.size], row / words.size)
}

spec fn count_low(word: u64, bits: Int) -> Int {
  range_list(0, bits).count(bit => has_bit(word, bit))
}

proof fn counts_all(word: u64) { claim word.count_ones() == count_low(word, 64) }

// The first rows are the words' low bits.
proof fn counts_low_rows(words: [u64], bits: Int) {
  require bits >= 0
  decreases bits
  claim words.sum(word => count_low(word, bits))
    == range_list(0, words.size * bits).count(row => has_row(words, row))

  if bits > 0 {
    counts_low_rows(words, bits - 1)
    counts_next_rows(words, bits - 1, words.size)
  }
}

proof fn counts_next_rows(words: [u64], bit: Int, done: Int) {
  require bit >= 0, 0 <= done <= words.size
  decreases done
  claim words[..done].sum(word => count_low(word, bit + 1))
      - words[..done].sum(word => count_low(word, bit))
    == range_list(0, words.size * bit + done).count(row => has_row(words, row))
      - range_list(0, words.size * bit).count(row => has_row(words, row))

  if done > 0 {
    counts_next_rows(words, bit, done - 1)
    prove has_row(words, words.size * bit + done - 1) == has_bit(words[done - 1], bit)
  }
}
