// The sealed batches' signatures, stored sideways: a column for each batch, and a row for each bit
// of a signature. One word of a row holds the same bit of 64 neighboring batches.
//
// Writing wants a column to be compact, and searching wants a row to be. So as columns arrive, they
// are gathered into ever wider pieces: a strip of 8, a tile of 64, and a block of many tiles.

import parallel
import ./block { Block, block_tiles }
import ./mask
import ./signature { Mark }

// The fields hold the columns in this order, and each holds only what doesn't fill the one above.
pub type Grid {
  blocks: List<Block>,
  tiles: List<List<u64>>,  // A word for each row.
  tile: List<u64>,         // The strips that don't fill a tile, and blanks.
  strip: List<u8>,         // The columns that don't fill a strip, and blanks.
  pub readonly width: Size,
}

// Whether a bit is set. None is, outside the grid.
pub spec fn Grid.has(self, row: Int, column: Int) -> Bool {
  0 <= row < @height() and 0 <= column < @width and has_bit(@word(row, column / 64), column % 64)
}

spec fn Grid.word(self, row: Size, tile: Size) -> u64 {
  if tile / block_tiles < @blocks.size {
    @blocks[tile / block_tiles].word(row, tile % block_tiles)
  } else if tile < @width / 64 {
    @tiles[tile % block_tiles][row]
  } else {
    @last_word(row)
  }
}

pub fn Grid.new(height: Size) -> Grid {
  Grid {
    blocks: [],
    tiles: [],
    tile: List.filled(height, u64(0)),
    strip: List.filled(height, u8(0)),
    width: 0,
  }
}

pub fn Grid.height(self) -> Size { @tile.size }

// The number of words in a mask of this grid's columns, with room for one more column.
pub fn Grid.mask_size(self) -> Size { @width / 64 + 1 }

// Adds a column.
pub simd fn Grid.push(edit self, marks: [Mark]) {
  require marks.size == @height()

  (bit, shift) = (u8(1) << (@width % 8), @strip_start())
  edit strip = @strip[..marks.size]
  for row, mark in marks {
    strip[row] |= if mark == 0 { 0 } else { bit }
  }

  if @width % 8 == 7 {
    edit tile = @tile[..strip.size]
    for row, byte in strip { tile[row] |= u64(byte) <<% shift }
    strip.fill(0)
  }

  @width += 1
  if @width % 64 == 0 { @keep(replace(edit @tile, List.filled(marks.size, u64(0)))) }
}

// Where the strip belongs in the last tile.
inline fn Grid.strip_start(self) -> Size { @width % 64 / 8 * 8 }

// A row of the last tile, with the strip in its place.
inline fn Grid.last_word(self, row: Size) -> u64 {
  @tile[row] | (u64(@strip[row]) <<% @strip_start())
}

// Adds the first `count` columns of a tile, whose others have to be blank.
pub fn Grid.push_tile(edit self, take tile: List<u64>, count: Size) {
  require @width % 64 == 0, tile.size == @height(), count <= 64

  @width += count
  if count == 64 {
    @keep(tile)
  } else {
    start = @strip_start()
    @strip = tile.map(word => u8(word >> start))
    @tile = tile.map(word => word & mask.low_bits(start))
  }
}

fn Grid.keep(edit self, take tile: List<u64>) {
  @tiles.push(tile)
  if @tiles.size == block_tiles {
    @blocks.push(Block.of(@tiles))
    @tiles.clear()
  }
}

// Adds to a mask the columns that have all of these rows set.
pub simd fn Grid.find(self, rows: [Size], edit found: [u64]) {
  require rows.size > 0, found.size == @mask_size()

  for at, block in @blocks {
    if @blocks.get(at + 2) is some(later) { later.prefetch(rows) }
    block.find(rows, edit found[at * block_tiles..][..block_tiles])
  }

  for at, tile in @tiles {
    var word = u64.max_value()
    for row in rows { word &= tile[row] }
    found[@blocks.size * block_tiles + at] |= word
  }

  var word = u64.max_value()
  for row in rows { word &= @last_word(row) }
  found[@width / 64] |= word
}

// Tiles that were taken out of a grid. Both lists have the oldest last.
pub type Tiles { ready: List<List<u64>>, blocks: List<Block>, rest: List<List<u64>> }

pub fn Tiles.next(edit self) -> List<u64> {
  if @ready.is_empty() {
    @ready = if @blocks.pop() is some(block) { block.tiles() } else { @rest.take() }
    @ready.reverse()
  }

  @ready.pop() else panic("no more tiles are read than were taken out")
}

// Removes the tiles from number `first` on.
pub fn Grid.split_off(edit self, first: Size) -> Tiles {
  require first <= @width / 64

  var rest = @tiles.take()
  rest.push(List.filled_by(@height(), row => @last_word(row)))
  var blocks = @blocks.split_off(first / block_tiles)
  blocks.reverse()
  var taken = Tiles { ready: [], blocks, rest }

  for _ in 0..first % block_tiles { @tiles.push(taken.next()) }
  @tile.fill(0)
  @strip.fill(0)
  @width = first * 64
  taken
}

// Writes every tile, as little-endian words. The last has room for one more column.
pub fn Grid.write(self, edit out: [u8]) {
  require out.size == @mask_size() * @height() * 8

  tile_size = @height() * 8
  block_size = block_tiles * tile_size
  parallel.each_index(@blocks.size, at => @blocks[at].write(edit out.chunk(at, block_size)))

  for at, tile in @tiles {
    edit part = out.chunk(@blocks.size * block_tiles + at, tile_size)
    for row, word in tile { part.store_le64(row * 8, word) }
  }

  edit last = out.last_items(tile_size)
  for row in 0..@height() { last.store_le64(row * 8, @last_word(row)) }
}

// Makes a grid of the first `width` columns of tiles that are laid out as `write` does.
pub fn Grid.read(words: [u8], height: Size, width: Size) -> Grid {
  require words.size == (width / 64 + 1) * height * 8

  tile_size = height * 8
  var grid = Grid.new(height)
  grid.blocks = parallel.filled_by(width / 64 / block_tiles, at => {
    Block.read(words.chunk(at, block_tiles * tile_size))
  })

  grid.width = grid.blocks.size * block_tiles * 64
  for at in grid.width / 64..width / 64 {
    grid.push_tile(words.chunk(at, tile_size).load_le64s(word => word), 64)
  }

  kept = mask.low_bits(width % 64)
  grid.push_tile(words.last_items(tile_size).load_le64s(word => word & kept), width % 64)
  grid
}
