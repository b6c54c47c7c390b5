// Says where saved bytes keep each bit: one tile after another, with a little-endian word for each
// row. The claims on both saving and loading are written in these terms.

pub spec fn word_at(saved: [u8], at: Int) -> u64 {
  if 0 <= at and at * 8 + 8 <= saved.size { saved.load_le64(at * 8) } else { 0 }
}

pub spec fn word(saved: [u8], height: Int, row: Int, tile: Int) -> u64 {
  word_at(saved, tile * height + row)
}

pub spec fn has(saved: [u8], height: Int, row: Int, column: Int) -> Bool {
  has_bit(word(saved, height, row, column / 64), column % 64)
}

pub inline fn put(edit saved: [u8], height: Size, row: Size, tile: Size, new_word: u64) {
  require row < height, (tile * height + row) * 8 + 8 <= saved.size
  claim word(saved, height, row, tile) == new_word
  claim every t: Size {
    every r in 0..height {
      if t != tile or r != row { word(saved, height, r, t) == word(old saved, height, r, t) }
    }
  }

  saved.store_le64((tile * height + row) * 8, new_word)
}

// Cutting out a run of tiles only changes their numbers.
pub proof fn keeps_words(saved: [u8], part: [u8], height: Int, first: Int, count: Int) {
  require height >= 0, first >= 0, count >= 0, (first + count) * height * 8 <= saved.size
  require part == saved[first * height * 8..(first + count) * height * 8]
  claim every tile in 0..count {
    every row in 0..height {
      word(part, height, row, tile) == word(saved, height, row, first + tile)
    }
  }
}

// The number of a saved tile's first rows that have a column's bit set.
pub spec fn count_set(tile: [u8], rows: Int, column: Int) -> Int {
  claim 0 <= result <= max(rows, 0)

  range_list(0, rows).count(row => has_bit(word_at(tile, row), column))
}
