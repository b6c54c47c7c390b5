// A block holds many tiles a row at a time, so that a search reads each of its rows in one run.

// More would make the runs longer, but also leave more tiles waiting for a block.
pub const block_tiles = 32

// Copying goes a few rows at a time, so that both sides stay in the nearest cache. That's a cache
// line of each tile, but saving is faster with longer runs.
const line_rows = 8
const saving_rows = 64

pub type Block { words: List<u64> }

fn Block.height(self) -> Size { @words.size / block_tiles }

pub spec fn Block.word(self, row: Size, tile: Size) -> u64 { @words[row * block_tiles + tile] }

// Calls `visit` with each tile's number and a few rows, until it has covered them all.
inline fn in_bands(height: Size, band: Size, visit: fn(Size, Size, Size)) {
  for start in 0..height by band {
    for tile in 0..block_tiles { visit(tile, start, min(start + band, height)) }
  }
}

pub simd fn Block.of(tiles: [List<u64>]) -> Block {
  require tiles.size == block_tiles

  var words = List.filled(tiles[0].size * block_tiles, u64(0))
  in_bands(tiles[0].size, line_rows, (tile, start, end) => {
    for row in start..end { words[row * block_tiles + tile] = tiles[tile][row] }
  })

  Block { words }
}

pub simd fn Block.tiles(self) -> List<List<u64>> {
  var tiles = List.filled_by(block_tiles, _ => List.filled(@height(), u64(0)))
  in_bands(@height(), line_rows, (tile, start, end) => {
    edit words = tiles[tile]
    for row in start..end { words[row] = @words[row * block_tiles + tile] }
  })

  tiles
}

// Reads one tile after another, as little-endian words.
pub simd fn Block.read(saved: [u8]) -> Block {
  height = saved.size / 8 / block_tiles
  var words = List.filled(height * block_tiles, u64(0))
  in_bands(height, line_rows, (tile, start, end) => {
    for row in start..end {
      words[row * block_tiles + tile] = saved.load_le64((tile * height + row) * 8)
    }
  })

  Block { words }
}

pub simd fn Block.write(self, edit out: [u8]) {
  require out.size == @words.size * 8

  height = @height()
  in_bands(height, saving_rows, (tile, start, end) => {
    for row in start..end {
      out.store_le64((tile * height + row) * 8, @words[row * block_tiles + tile])
    }
  })
}

// Asks for each cache line of these rows, which may not start on one.
pub inline fn Block.prefetch(self, rows: [Size]) {
  for row in rows {
    for k in 0..block_tiles by 8 { @words.prefetch(row * block_tiles + k) }
    @words.prefetch(row * block_tiles + block_tiles - 1)
  }
}

// Adds to a mask the columns that have all of these rows set.
pub inline fn Block.find(self, rows: [Size], edit found: [u64]) {
  require found.size == block_tiles

  var all = [u64.max_value(); block_tiles]
  for row in rows {
    words = @words[row * block_tiles..][..block_tiles]
    for k in 0..block_tiles { all[k] &= words[k] }
  }

  for k in 0..block_tiles { found[k] |= all[k] }
}
