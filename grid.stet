// The signatures, stored sideways: a column for each batch, and a row for each bit of a signature.
// One word of a row holds the same bit of 64 neighboring batches.
//
// Only the last column is ever written. It lives in a tile, which has one word for each row, so
// that writing stays within one small block of memory. A full tile is dealt out to the ends of the
// rows, so that a search reads each row straight through.

pub type Grid {
  rows: List<List<u64>>,  // The columns before the tile's.
  tile: List<u64>,
  pub readonly last: Size,  // The number of the last column.
}

// Makes a grid with one blank column.
pub fn Grid.new(height: Size) -> Grid {
  Grid { rows: List.filled(height, List<u64>()), tile: List.filled(height, u64(0)), last: 0 }
}

pub fn Grid.height(self) -> Size { @tile.size }

pub fn Grid.is_marked(self, row: Size) -> Bool {
  require row < @height()

  (@tile[row] >> (@last % 64)) & 1 == 1
}

// Sets a bit of the last column, and returns whether it was clear before.
pub fn Grid.mark(edit self, row: Size) -> Bool {
  require row < @height()

  was_marked = @is_marked(row)
  @tile[row] |= u64(1) << (@last % 64)
  not was_marked
}

// Adds a blank column, which becomes the last.
pub fn Grid.add_column(edit self) {
  if @last % 64 == 63 {
    for row, word in @tile { @rows[row].push(word) }
    @tile.fill(0)
  }

  @last += 1
}

// Returns a mask of the columns that have all of these rows set. Column c is bit c % 64 of word
// c / 64. The bits past the last column mean nothing.
pub simd fn Grid.columns_with(self, rows: [Size]) -> List<u64> {
  require every row in rows { row < @height() }

  full = @last / 64
  var mask = List.filled(full + 1, u64.max_value())
  for row in rows {
    intersect(edit mask[..full], @rows[row])
    mask[full] &= @tile[row]
  }

  mask
}

inline fn intersect(edit mask: [u64], other: [u64]) {
  require mask.size == other.size

  for at in 0..mask.size { mask[at] &= other[at] }
}
