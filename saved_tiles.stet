// Writes the signatures into saved bytes, and counts the bits that those have.

import masks { Lane64 }
import ./grid { Grid }
import ./layout
import ./signature { Bit }

// The open batch is saved as the last column.
pub spec fn has_bits(tiles: [u8], grid: Grid, open: [Bit]) -> Bool {
  tiles.size == grid.mask_size() * grid.height() * 8
    and open.size == grid.height()
    and every row in 0..grid.height() {
      every column in 0..=grid.width {
        layout.has(tiles, grid.height(), row, column)
          == if column < grid.width { grid.has(row, column) } else { open[row] == 1 }
      }
    }
}

pub fn write(grid: Grid, open: [Bit], edit out: [u8]) {
  require open.size == grid.height(), out.size == grid.mask_size() * grid.height() * 8
  claim has_bits(out, grid, open)

  grid.write(edit out)
  spec sealed = out
  (height, last) = (grid.height(), grid.width / 64)
  for row, bit in open {
    invariant every tile in 0..=last {
      every r in 0..height {
        layout.word(out, height, r, tile)
          == if tile == last and r < row {
            word_with_bit(layout.word(sealed, height, r, tile), open[r], grid.width % 64)
          } else {
            layout.word(sealed, height, r, tile)
          }
      }
    }

    word = out.load_le64((last * height + row) * 8)
    layout.put(edit out, height, row, last, word_with_bit(word, bit, grid.width % 64))
  }
}

inline fn word_with_bit(word: u64, new_bit: Bit, column: Lane64) -> u64 {
  claim every bit in 0..64 {
    has_bit(result, bit) == (has_bit(word, bit) or (bit == column and new_bit == 1))
  }

  word | (u64(new_bit) << column)
}

// Each byte of a sum counts one column, and can count up to 255.
const rows_at_once = 248

// Counts the set bits in each column of a saved tile.
pub simd fn count_columns(tile: [u8]) -> [Size; 64] {
  claim every column in 0..64 {
    result[column] == layout.count_set(tile, tile.size / 8, column)
  }

  var counts: [Size; 64] = [0; 64]
  height = tile.size / 8
  for band in 0..height.ceil_div(rows_at_once) {
    invariant every column in 0..64 {
      counts[column] == layout.count_set(tile, min(band * rows_at_once, height), column)
    }

    (start, end) = (band * rows_at_once, min(band * rows_at_once + rows_at_once, height))
    for bit in 0..8 {
      invariant every column in 0..64 {
        counts[column] == layout.count_set(tile, if column % 8 < bit { end } else { start }, column)
      }

      sum = count_in_bytes(tile, start, end, bit)
      for byte in 0..8 { counts[byte * 8 + bit] += Int((sum >> (byte * 8)) & 255) }
    }
  }

  counts
}

// Counts eight columns at once in rows `start..end`: those of one bit of each byte.
inline fn count_in_bytes(tile: [u8], start: Size, end: Size, bit: Size) -> u64 {
  require start <= end <= tile.size / 8, end - start <= rows_at_once, bit < 8
  claim every byte in 0..8 {
    byte_of(result, byte)
      == layout.count_set(tile, end, byte * 8 + bit) - layout.count_set(tile, start, byte * 8 + bit)
  }

  var sum: u64 = 0
  for row in start..end {
    invariant every byte in 0..8 {
      byte_of(sum, byte)
        == layout.count_set(tile, row, byte * 8 + bit)
          - layout.count_set(tile, start, byte * 8 + bit)
    }

    sum = with_row(sum, tile.load_le64(row * 8), bit)
  }

  sum
}

inline fn with_row(sum: u64, word: u64, bit: Size) -> u64 {
  require bit < 8
  proved require every byte in 0..8 { byte_of(sum, byte) < 255 }
  claim every byte in 0..8 {
    byte_of(result, byte) == byte_of(sum, byte) + Int(has_bit(word, byte * 8 + bit))
  }

  // This never wraps, as the claim shows, but the guard on a `+` would keep it out of vectors.
  sum +% ((word >> bit) & 0x0101_0101_0101_0101)
}
