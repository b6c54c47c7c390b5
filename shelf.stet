// A shelf holds the grid's full tiles. Each has a word for each row, and they're packed into blocks
// as soon as there are enough of them.

import parallel
import ./block { Block, block_tiles }
import ./layout

pub type Shelf { pub readonly height: Size, blocks: List<Block>, tiles: List<List<u64>> }
  claim @tiles.size < block_tiles and are_tall(@blocks, @tiles, @height)

spec fn are_tall(blocks: [Block], tiles: [List<u64>], height: Int) -> Bool {
  (every block in blocks { block.height() == height })
    and every tile in tiles { tile.size == height }
}

pub fn Shelf.new(height: Size) -> Shelf {
  claim result.height == height and result.size() == 0

  Shelf { height, blocks: [], tiles: [] }
}

// The number of tiles.
pub fn Shelf.size(self) -> Int { @blocks.size * block_tiles + @tiles.size }

pub spec fn Shelf.word(self, row: Int, at: Int) -> u64 {
  if @blocks.get(at / block_tiles) is some(block) {
    block.word(row, at % block_tiles)
  } else {
    word_of(@tiles, row, at % block_tiles)
  }
}

spec fn word_of(tiles: [List<u64>], row: Int, at: Int) -> u64 {
  if tiles.get(at) is some(tile) { tile.get(row) else 0 } else { 0 }
}

pub fn Shelf.push(edit self, take tile: List<u64>) {
  require tile.size == @height
  claim @height == old @height and @size() == old @size() + 1
  claim every row in 0..@height { @word(row, old @size()) == tile[row] }
  claim every row in 0..@height {
    every at in 0..old @size() { @word(row, at) == (old self).word(row, at) }
  }

  @tiles.push(tile)
  if @tiles.size == block_tiles {
    @blocks.push(Block.of(@tiles, @height))
    @tiles.clear()
  }
}

// Adds to a mask the columns that have all of these rows set.
pub simd fn Shelf.find(self, rows: [Size], edit found: [u64]) {
  require found.size == @size()
  proved require every row in rows { row < @height }
  claim @has_found(rows, old found, found, found.size)

  for at, block in @blocks {
    invariant @has_found(rows, old found, found, at * block_tiles)

    if @blocks.get(at + 2) is some(later) { later.prefetch(rows) }
    block.find(rows, edit found[at * block_tiles..at * block_tiles + block_tiles])
  }

  for at, tile in @tiles {
    invariant @has_found(rows, old found, found, @blocks.size * block_tiles + at)

    found[@blocks.size * block_tiles + at] |= common_bits(tile, rows)
  }
}

// Whether `find` has done its work on the first `done` words of a mask, and left the rest.
pub spec fn Shelf.has_found(self, rows: [Size], before: [u64], found: [u64], done: Int) -> Bool {
  found.size == before.size and every at in 0..found.size {
    every bit in 0..64 {
      has_bit(found[at], bit)
        == (has_bit(before[at], bit)
          or (at < done and every row in rows { has_bit(@word(row, at), bit) }))
    }
  }
}

inline fn common_bits(tile: [u64], rows: [Size]) -> u64 {
  proved require every row in rows { row < tile.size }
  claim every bit in 0..64 {
    has_bit(result, bit) == every row in rows { has_bit(tile[row], bit) }
  }

  var word = u64.max_value()
  for row in rows { word &= tile[row] }

  word
}

// Tiles that were taken off a shelf, to be read once in order. A block is only unpacked when it's
// reached, so that they never take much more room than they did.
pub type Taken {
  pub readonly height: Size,
  ready: List<List<u64>>,
  blocks: List<Block>,  // The oldest is last.
  rest: List<List<u64>>,
}
  claim are_tall(@blocks, @ready, @height) and are_tall(@blocks, @rest, @height)

pub fn Taken.size(self) -> Int { @ready.size + @blocks.size * block_tiles + @rest.size }

pub spec fn Taken.word(self, row: Int, at: Int) -> u64 {
  later = at - @ready.size
  if later < 0 {
    word_of(@ready, row, at)
  } else if later < @blocks.size * block_tiles {
    @blocks[@blocks.size - 1 - later / block_tiles].word(row, later % block_tiles)
  } else {
    word_of(@rest, row, later - @blocks.size * block_tiles)
  }
}

pub fn Taken.next(edit self) -> List<u64> {
  proved require @size() > 0
  claim @height == old @height and @size() == old @size() - 1 and result.size == @height
  claim every row in 0..@height { result[row] == (old self).word(row, 0) }
  claim every row in 0..@height {
    every at in 0..@size() { @word(row, at) == (old self).word(row, at + 1) }
  }

  if @ready.is_empty() {
    @ready = if @blocks.pop() is some(block) { block.tiles() } else { @rest.take() }
  }

  @ready.remove(0)
}

// Removes the tiles from number `first` on, and returns them with `last` after them.
pub fn Shelf.split_off(edit self, first: Size, take last: List<u64>) -> Taken {
  require first <= @size(), last.size == @height
  claim @height == old @height and @size() == first
  claim result.height == @height and result.size() == old @size() - first + 1
  claim every row in 0..@height {
    every at in 0..first { @word(row, at) == (old self).word(row, at) }
  }

  claim every row in 0..@height {
    every at in 0..result.size() - 1 { result.word(row, at) == (old self).word(row, first + at) }
  }

  claim every row in 0..@height { result.word(row, result.size() - 1) == last[row] }

  if first / block_tiles == @blocks.size {
    ready = @tiles.split_off(first % block_tiles)
    return Taken { height: @height, ready, blocks: [], rest: [last] }
  }

  var blocks = @blocks.split_off(first / block_tiles + 1), rest = @tiles.take()
  blocks.reverse()
  rest.push(last)
  @tiles = @blocks.remove(first / block_tiles).tiles()
  Taken { height: @height, ready: @tiles.split_off(first % block_tiles), blocks, rest }
}

// Writes every tile, as little-endian words.
pub fn Shelf.write(self, edit out: [u8]) {
  require out.size == @size() * @height * 8
  claim @is_written(out, @size())

  if @blocks.first() is some(first) {
    block_size = first.height() * block_tiles * 8
    parallel.each_index(@blocks.size, at => {
      invariant @is_written(out, at * block_tiles)

      @blocks[at].write(edit out.chunk(at, block_size))
    })
  }

  for at, tile in @tiles {
    number = @blocks.size * block_tiles + at
    for row, word in tile { layout.put(edit out, @height, row, number, word) }
  }
}

// Whether the bytes have the first `count` tiles.
pub spec fn Shelf.is_written(self, out: [u8], count: Int) -> Bool {
  every row in 0..@height {
    every at in 0..count { layout.word(out, @height, row, at) == @word(row, at) }
  }
}

// Reads `count` tiles, which are laid out as `write` does.
pub fn Shelf.read(saved: [u8], height: Size, count: Size) -> Shelf {
  require saved.size == count * height * 8
  claim result.height == height and result.size() == count
  claim every row in 0..height {
    every at in 0..count { result.word(row, at) == layout.word(saved, height, row, at) }
  }

  blocks = parallel.filled_by(count / block_tiles, at => {
    Block.read(saved.chunk(at, height * block_tiles * 8), height)
  })

  tiles = List.filled_by(count % block_tiles, at => {
    saved.chunk(blocks.size * block_tiles + at, height * 8).load_le64s(word => word)
  })

  prove every b in 0..blocks.size {
    every row in 0..height {
      every at in 0..block_tiles {
        blocks[b].word(row, at) == layout.word(saved, height, row, b * block_tiles + at)
      }
    }
  }

  Shelf { height, blocks, tiles }
}
