// A block holds many tiles a row at a time, so that a search reads each of its rows in one run.

import ./layout

// More would make the runs longer, but also leave more tiles waiting for a block.
pub const block_tiles = 32

// Copying goes a few rows at a time, so that both sides stay in the nearest cache. That's a cache
// line of each tile, but saving is faster with longer runs.
const line_rows = 8
const saving_rows = 64

pub type Block { words: List<u64> }
  claim @words.size % block_tiles == 0

pub fn Block.height(self) -> Size { @words.size / block_tiles }

pub spec fn Block.word(self, row: Int, tile: Int) -> u64 {
  @words.get(row * block_tiles + tile) else 0
}

pub simd fn Block.of(tiles: [List<u64>], height: Size) -> Block {
  proved require tiles.size == block_tiles, every tile in tiles { tile.size == height }
  claim result.height() == height
  claim every row in 0..height {
    every at in 0..block_tiles { result.word(row, at) == tiles[at][row] }
  }

  var words = List.filled(height * block_tiles, u64(0))
  for band in 0..height.ceil_div(line_rows) {
    (start, end) = (band * line_rows, min(band * line_rows + line_rows, height))
    for at, tile in tiles {
      for row in start..end {
        invariant every w in 0..end * block_tiles {
          if w / block_tiles < start
              or w % block_tiles < at
              or (w % block_tiles == at and w / block_tiles < row) {
            words[w] == tiles[w % block_tiles][w / block_tiles]
          }
        }

        words[row * block_tiles + at] = tile[row]
      }
    }
  }

  Block { words }
}

pub simd fn Block.tiles(self) -> List<List<u64>> {
  claim result.size == block_tiles and every tile in result { tile.size == @height() }
  claim every at in 0..block_tiles {
    every row in 0..@height() { result[at][row] == @word(row, at) }
  }

  height = @height()
  var tiles = List.filled_by(block_tiles, _ => List.filled(height, u64(0)))
  for band in 0..height.ceil_div(line_rows) {
    invariant every t in 0..block_tiles {
      every r in 0..min(band * line_rows, height) { tiles[t][r] == @word(r, t) }
    }

    (start, end) = (band * line_rows, min(band * line_rows + line_rows, height))
    for at in 0..block_tiles {
      invariant every t in 0..block_tiles {
        every r in 0..if t < at { end } else { start } { tiles[t][r] == @word(r, t) }
      }

      @copy_rows(at, start, end, edit tiles[at])
    }
  }

  tiles
}

inline fn Block.copy_rows(self, at: Size, start: Size, end: Size, edit tile: [u64]) {
  proved require at < block_tiles, start <= end <= @height(), tile.size == @height()
  claim every row in 0..tile.size {
    tile[row] == if start <= row < end { @word(row, at) } else { (old tile)[row] }
  }

  for row in start..end { tile[row] = @words[row * block_tiles + at] }
}

// Reads one tile after another, as little-endian words.
pub simd fn Block.read(saved: [u8], height: Size) -> Block {
  require saved.size == height * block_tiles * 8
  claim result.height() == height
  claim every row in 0..height {
    every at in 0..block_tiles { result.word(row, at) == layout.word(saved, height, row, at) }
  }

  var words = List.filled(height * block_tiles, u64(0))
  for band in 0..height.ceil_div(line_rows) {
    (start, end) = (band * line_rows, min(band * line_rows + line_rows, height))
    for at in 0..block_tiles {
      for row in start..end {
        invariant every w in 0..end * block_tiles {
          if w / block_tiles < start
              or w % block_tiles < at
              or (w % block_tiles == at and w / block_tiles < row) {
            words[w] == layout.word(saved, height, w / block_tiles, w % block_tiles)
          }
        }

        words[row * block_tiles + at] = saved.load_le64((at * height + row) * 8)
      }
    }
  }

  Block { words }
}

pub simd fn Block.write(self, edit out: [u8]) {
  require out.size == @height() * block_tiles * 8
  claim every row in 0..@height() {
    every at in 0..block_tiles { layout.word(out, @height(), row, at) == @word(row, at) }
  }

  height = @height()
  for band in 0..height.ceil_div(saving_rows) {
    // The earlier bands are written, in every tile.
    invariant every t in 0..block_tiles {
      every r in 0..min(band * saving_rows, height) {
        layout.word(out, height, r, t) == @word(r, t)
      }
    }

    (start, end) = (band * saving_rows, min(band * saving_rows + saving_rows, height))
    for at in 0..block_tiles {
      for row in start..end {
        // Earlier tiles have this band, and later ones only the bands before it.
        invariant every t in 0..block_tiles {
          every r in 0..if t < at { end } else if t == at { row } else { start } {
            layout.word(out, height, r, t) == @word(r, t)
          }
        }

        layout.put(edit out, height, row, at, @words[row * block_tiles + at])
      }
    }
  }
}

// Asks for each cache line of these rows, which may not start on one.
pub inline fn Block.prefetch(self, rows: [Size]) {
  for row in rows {
    for k in 0..block_tiles by 8 { @words.prefetch(row * block_tiles + k) }
    @words.prefetch(row * block_tiles + block_tiles - 1)
  }
}

// Adds to a mask the columns that have all of these rows set.
pub inline fn Block.find(self, rows: [Size], edit found: [u64]) {
  proved require found.size == block_tiles, every row in rows { row < @height() }
  claim every at in 0..block_tiles {
    every bit in 0..64 {
      has_bit(found[at], bit)
        == (has_bit((old found)[at], bit) or every row in rows { has_bit(@word(row, at), bit) })
    }
  }

  var all = [u64.max_value(); block_tiles]
  for done, row in rows {
    invariant every at in 0..block_tiles {
      every bit in 0..64 {
        has_bit(all[at], bit) == every r in 0..done { has_bit(@word(rows[r], at), bit) }
      }
    }

    words = @words[row * block_tiles..][..block_tiles]
    for k in 0..block_tiles { all[k] &= words[k] }
  }

  for k in 0..block_tiles { found[k] |= all[k] }
}
