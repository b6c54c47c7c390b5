// The sealed batches' signatures, stored sideways: a column for each batch, and a row for each bit
// of a signature. One word of a row holds the same bit of 64 neighboring batches.
//
// Writing wants a column to be compact, and searching wants a row to be. So as columns arrive, they
// are gathered into ever wider pieces: a strip of 8, a tile of 64, and a block of many tiles.

import masks
import ./layout
import ./mask
import ./shelf { Shelf, Taken }
import ./signature { Bit, count_set }

pub type Grid {
  shelf: Shelf,
  tile: List<u64>,  // The strips that don't fill a tile.
  strip: List<u8>,  // The columns that don't fill a strip.
  pub readonly width: Size,
}
  claim @tile.size == @shelf.height
    and @strip.size == @shelf.height
    and @shelf.size() == @width / 64
  // The rest of each is blank.
  claim every word in @tile { is_blank_from(word, strip_start(@width)) }
  claim every byte in @strip { is_blank_from(u64(byte), @width % 8) }

pub spec fn is_blank_from(word: u64, first: Int) -> Bool {
  every bit in 0..64 { bit < first or not has_bit(word, bit) }
}

// Where the strip belongs in the last tile.
inline fn strip_start(width: Size) -> masks.Lane64 { width % 64 / 8 * 8 }

// A row of the last tile, with the strip in its place.
inline fn joined(word: u64, byte: u8, width: Size) -> u64 {
  claim every bit in 0..64 {
    has_bit(result, bit)
      == (has_bit(word, bit)
        or (bit >= strip_start(width) and has_bit(u64(byte), bit - strip_start(width))))
  }

  word | (u64(byte) << strip_start(width))
}

// Whether a bit is set. None is, outside the grid.
pub spec fn Grid.has(self, row: Int, column: Int) -> Bool {
  0 <= row < @height()
    and 0 <= column < @width
    and has_bit(
      if column / 64 < @width / 64 {
        @shelf.word(row, column / 64)
      } else {
        joined(@tile[row], @strip[row], @width)
      },
      column % 64,
    )
}

// The number of bits that are set in a column.
pub spec fn Grid.count_set(self, column: Int) -> Int {
  opaque

  claim 0 <= result <= @height()

  range_list(0, @height()).count(row => @has(row, column))
}

// The number of bits that are set in a column or the one before it.
pub spec fn Grid.count_joined(self, column: Int) -> Int {
  opaque
  range_list(0, @height()).count(row => @has(row, column - 1) or @has(row, column))
}

pub fn Grid.new(height: Size) -> Grid {
  claim result.height() == height and result.width == 0

  Grid {
    shelf: Shelf.new(height),
    tile: List.filled(height, u64(0)),
    strip: List.filled(height, u8(0)),
    width: 0,
  }
}

pub fn Grid.height(self) -> Size { @tile.size }

// The number of words in a mask of this grid's columns, with room for one more column.
pub fn Grid.mask_size(self) -> Size { @width / 64 + 1 }

// Adds a column.
pub fn Grid.push(edit self, bits: [Bit]) {
  require bits.size == @height()
  claim @height() == old @height() and @width == old @width + 1
  claim every r in 0..@height() {
    every c in 0..@width {
      @has(r, c) == if c < old @width { (old self).has(r, c) } else { bits[r] == 1 }
    }
  }

  claim every c in 0..old @width { @count_set(c) == (old self).count_set(c) }
  claim @count_set(old @width) == count_set(bits)

  add_to_strip(edit @strip, bits, @width % 8)
  if @width % 8 == 7 {
    add_to_tile(edit @tile, @strip, @width)
    @strip.fill(0)
  }

  if @width % 64 == 63 {
    @shelf.push(replace(edit @tile, List.filled(bits.size, u64(0))))
  }

  @width += 1
}

simd fn add_to_strip(edit strip: [u8], bits: [Bit], column: Size) {
  require strip.size == bits.size, column < 8
  claim every row in 0..strip.size {
    strip[row] == byte_with_bit((old strip)[row], bits[row], column)
  }

  for row in 0..strip.size { strip[row] = byte_with_bit(strip[row], bits[row], column) }
}

inline fn byte_with_bit(byte: u8, new_bit: Bit, column: Size) -> u8 {
  require column < 8
  claim every bit in 0..64 {
    has_bit(u64(result), bit) == (has_bit(u64(byte), bit) or (bit == column and new_bit == 1))
  }

  bit = u8(1) << column
  byte | if new_bit == 0 { 0 } else { bit }
}

simd fn add_to_tile(edit tile: [u64], strip: [u8], width: Size) {
  require tile.size == strip.size
  claim every row in 0..tile.size { tile[row] == joined((old tile)[row], strip[row], width) }

  for row in 0..tile.size { tile[row] = joined(tile[row], strip[row], width) }
}

// Adds the first `count` columns of a tile.
pub fn Grid.push_tile(edit self, take tile: List<u64>, count: Size) {
  require @width % 64 == 0, tile.size == @height(), count <= 64
  proved require @width + count <= Size.largest()
  claim @height() == old @height() and @width == old @width + count
  claim every r in 0..@height() {
    every c in 0..@width {
      @has(r, c) == if c < old @width { (old self).has(r, c) } else { has_bit(tile[r], c % 64) }
    }
  }

  if count == 64 {
    @shelf.push(tile)
  } else {
    @strip = tile.map(word => strip_of(word, count))
    @tile = tile.map(word => word & mask.low_bits(strip_start(count)))
  }

  @width += count
}

// Of a word's first `count` columns, returns those that don't fill a strip.
inline fn strip_of(word: u64, count: masks.Lane64) -> u8 {
  claim every bit in 0..64 {
    has_bit(u64(result), bit) == (bit < count % 8 and has_bit(word, strip_start(count) + bit))
  }

  u8((word >> strip_start(count)) & mask.low_bits(count % 8))
}

// Adds to a mask the columns that have all of these rows set.
pub fn Grid.find(self, rows: [Size], edit found: [u64]) {
  require found.size == @mask_size(), rows.size > 0
  proved require every row in rows { row < @height() }
  claim every c: Int {
    mask.has(found, c) == (mask.has(old found, c) or every r in rows { @has(r, c) })
  }

  @shelf.find(rows, edit found[..@width / 64])

  var word = u64.max_value()
  for done, row in rows {
    invariant every bit in 0..64 {
      has_bit(word, bit) == every r in 0..done { @has(rows[r], @width / 64 * 64 + bit) }
    }

    word &= joined(@tile[row], @strip[row], @width)
  }

  found[@width / 64] |= word
}

// Removes the tiles from number `first` on, the last of which isn't full.
pub fn Grid.split_off(edit self, first: Size) -> Taken {
  require first <= @width / 64
  claim @height() == old @height() and @width == first * 64
  claim result.height == @height() and result.size() == old @mask_size() - first
  claim every r in 0..@height() {
    every c in 0..old @width {
      (old self).has(r, c)
        == if c < @width { @has(r, c) } else { has_bit(result.word(r, c / 64 - first), c % 64) }
    }
  }

  height = @height()
  var last = replace(edit @tile, List.filled(height, u64(0)))
  add_to_tile(edit last, @strip, @width)
  @strip.fill(0)
  @width = first * 64
  @shelf.split_off(first, last)
}

// Removes the first `count` columns, and moves the rest down to take their place.
pub fn Grid.remove_first(edit self, count: Size) {
  require count <= @width
  claim @height() == old @height() and @width == old @width - count
  claim every r in 0..@height() {
    every c in 0..@width { @has(r, c) == (old self).has(r, c + count) }
  }

  claim every c in 0..@width { @count_set(c) == (old self).count_set(c + count) }

  if count == 0 { return }
  width = @width - count
  var tiles = @split_off(0)
  var low = tiles.next()
  for at in 0..count / 64 {
    invariant (old self).has_tiles(at, low, tiles)

    low = tiles.next()
  }

  for at in 0..width.ceil_div(64) {
    invariant @height() == old @height() and @width == min(at * 64, width)
    invariant @width == width or (old self).has_tiles(count / 64 + at, low, tiles)
    invariant every r in 0..@height() {
      every c in 0..@width { @has(r, c) == (old self).has(r, c + count) }
    }

    high = if tiles.size() > 0 { tiles.next() } else { List.filled(low.size, u64(0)) }
    shift_tile(edit low, high, count % 64)
    @push_tile(replace(edit low, high), min(width - @width, 64))
  }
}

// Whether `tile` is the grid's tile with this number, and `later` has those after it.
spec fn Grid.has_tiles(self, number: Int, tile: [u64], later: Taken) -> Bool {
  tile.size == @height()
    and later.height == @height()
    and later.size() == @width / 64 - number
    and every r in 0..@height() {
      every c in number * 64..@width {
        @has(r, c) == has_bit(
          if c / 64 == number { tile[r] } else { later.word(r, c / 64 - number - 1) },
          c % 64,
        )
      }
    }
}

// Drops a tile's first `count` columns, and fills it up from the tile after it.
simd fn shift_tile(edit tile: [u64], next: [u64], count: masks.Lane64) {
  require tile.size == next.size
  claim every row in 0..tile.size { tile[row] == shifted((old tile)[row], next[row], count) }

  for row in 0..tile.size { tile[row] = shifted(tile[row], next[row], count) }
}

inline fn shifted(low: u64, high: u64, count: masks.Lane64) -> u64 {
  claim every bit in 0..64 {
    has_bit(result, bit)
      == if bit + count < 64 { has_bit(low, bit + count) } else { has_bit(high, bit + count - 64) }
  }

  if count == 0 { low } else { (low >> count) | (high <<% (64 - count)) }
}

// Writes every tile, as little-endian words. The last has room for one more column.
pub fn Grid.write(self, edit out: [u8]) {
  require out.size == @mask_size() * @height() * 8
  claim every r in 0..@height() {
    every c in 0..=@width { layout.has(out, @height(), r, c) == @has(r, c) }
  }

  start = out.size - @height() * 8
  @shelf.write(edit out[..start])
  for row in 0..@height() {
    invariant @shelf.is_written(out, @width / 64)
    invariant every done in 0..row {
      layout.word(out, @height(), done, @width / 64) == joined(@tile[done], @strip[done], @width)
    }

    layout.put(edit out, @height(), row, @width / 64, joined(@tile[row], @strip[row], @width))
  }
}

// Makes a grid of the first `width` columns of tiles that are laid out as `write` does.
pub fn Grid.read(saved: [u8], height: Size, width: Size) -> Grid {
  require saved.size == (width / 64 + 1) * height * 8
  claim result.height() == height and result.width == width
  claim every r in 0..height {
    every c in 0..width { result.has(r, c) == layout.has(saved, height, r, c) }
  }

  start = saved.size - height * 8
  var grid = Grid {
    ..Grid.new(height),
    shelf: Shelf.read(saved[..start], height, width / 64),
    width: width / 64 * 64,
  }

  proof layout.keeps_words(saved, saved[..start], height, 0, width / 64)
  proof layout.keeps_words(saved, saved[start..], height, width / 64, 1)
  grid.push_tile(saved[start..].load_le64s(word => word), width % 64)
  grid
}
