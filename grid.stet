// The signatures, stored sideways: a column for each batch, and a row for each bit of a signature.
// One word of a row holds the same bit of 64 neighboring batches.
//
// Only the last column is ever written. It lives in a tile, which has one word for each row, so
// that writing stays within one small block of memory. A full tile is dealt out to the ends of the
// rows, so that a search reads each row straight through.

import ./mask
import ./signature { Mark }

pub type Grid {
  rows: List<List<u64>>,  // The columns before the tile's.
  tile: List<u64>,
  pub readonly last: Size,  // The number of the last column.
}
  claim @rows.size == @tile.size and every words in @rows { words.size == @last / 64 }
  // The columns after the last are blank.
  claim every word in @tile {
    every bit in @last % 64 + 1..64 { not has_bit(word, bit) }
  }

// Whether a bit is set. None is, outside the grid.
pub spec fn Grid.has(self, row: Int, column: Int) -> Bool {
  0 <= row < @tile.size
    and 0 <= column <= @last
    and has_bit(
      if column / 64 < @last / 64 { @rows[row][column / 64] } else { @tile[row] },
      column % 64,
    )
}

// Makes a grid with one blank column.
pub fn Grid.new(height: Size) -> Grid {
  claim result.height() == height and result.last == 0
  claim every r: Int {
    every c: Int { not result.has(r, c) }
  }

  Grid { rows: List.filled(height, List<u64>()), tile: List.filled(height, u64(0)), last: 0 }
}

pub fn Grid.height(self) -> Size { @tile.size }

// Fills in the last column, which has to be blank, and adds another after it.
pub simd fn Grid.push(edit self, marks: [Mark]) {
  require marks.size == @height()

  bit = @last % 64
  for row, mark in marks { @tile[row] |= u64(mark) << bit }
  @add_column()
}

// Adds a blank column, which becomes the last.
pub fn Grid.add_column(edit self) {
  claim @height() == old @height() and @last == old @last + 1
  claim every r: Int {
    every c: Int { @has(r, c) == (old self).has(r, c) }
  }

  if @last % 64 == 63 {
    for row, word in @tile { @rows[row].push(word) }
    @tile.fill(0)
  }

  @last += 1
}

// The number of words in a mask of this grid's columns.
pub fn Grid.mask_size(self) -> Size { @last / 64 + 1 }

// Returns a mask of the columns that have all of these rows set.
pub fn Grid.columns_with(self, rows: [Size]) -> List<u64> {
  proved require every row in rows { row < @height() }
  claim result.size == @mask_size()
  claim every c: Int {
    mask.has(result, c) == (0 <= c <= @last and every r in rows { @has(r, c) })
  }

  full = @last / 64
  var found = mask.first_columns(@last + 1, @mask_size())
  for row in rows {
    mask.intersect(edit found[..full], @rows[row])
    found[full] &= @tile[row]
  }

  found
}

fn Grid.copy_tile(self, at: Size) -> List<u64> {
  if at < @last / 64 { @rows.map(words => words[at]) } else { @tile }
}

// Writes every tile, as little-endian words.
pub fn Grid.write(self, edit out: [u8]) {
  require out.size == @mask_size() * @height() * 8

  for at in 0..@mask_size() {
    for row, word in @copy_tile(at) { out.store_le64((at * @height() + row) * 8, word) }
  }
}

// Makes a grid of the first `count` columns of tiles that are laid out as `write` does.
pub fn Grid.read(words: [u8], height: Size, count: Size) -> Grid {
  require words.size == (count / 64 + 1) * height * 8

  var grid = Grid.new(height)
  for tile in words.chunks(height * 8) {
    columns = min(count - grid.last, 64)
    kept = if columns == 64 { u64.max_value() } else { mask.low_bits(columns) }
    if columns > 0 {
      grid.push_tile(tile.load_le64s(word => word & kept), columns)
    }
  }

  grid
}

// Adds the first `count` columns of a tile, whose others have to be blank.
pub fn Grid.push_tile(edit self, take tile: List<u64>, count: Size) {
  require @last % 64 == 0, tile.size == @height(), 1 <= count <= 64

  @tile = tile
  @last += count - 1
  @add_column()
}

// Tiles that were taken out of a grid, with the oldest last.
pub type Tiles { left: List<List<u64>> }

pub fn Tiles.next(edit self) -> List<u64> { @left.pop() else panic("no tile is read twice") }

// Removes the tiles from number `first` on.
pub fn Grid.split_off(edit self, first: Size) -> Tiles {
  require first <= @last / 64

  left = List.filled_by(@mask_size() - first, back => @copy_tile(@last / 64 - back))
  for edit words in @rows { words.truncate(first) }
  @tile.fill(0)
  @last = first * 64
  Tiles { left }
}
