// A sheet is a tile that's been turned upright, so that each of its 64 columns is a run of words.
// Two signatures can then be compared or joined 64 rows at a time.
//
// With `span` words to a column, row `r` is bit `r / span` of word `r % span`. In that order,
// turning a tile only ever swaps bits between whole runs of words, which suits vectors.

part proofs/sheet

import masks { Lane64 }
import ./mask

pub type Sheet { words: List<u64>, pub readonly height: Size, span: Size }
  claim @span == @height.ceil_div(64) and @words.size == @span * 64
  // The rows that round it up to whole words are blank, so counting can go by words.
  claim every row in @height..@span * 64 {
    every column in 0..64 {
      not has_bit(word_of(@words, @span, column, row % @span), row / @span)
    }
  }

pub spec fn Sheet.has(self, row: Int, column: Int) -> Bool {
  0 <= row < @height and has_bit(word_of(@words, @span, column, row % @span), row / @span)
}

spec fn word_of(words: [u64], span: Int, run: Int, at: Int) -> u64 {
  words.get(run * span + at) else 0
}

pub fn Sheet.blank(height: Size) -> Sheet {
  claim result.height == height
  claim every row in 0..height {
    every column in 0..64 { not result.has(row, column) }
  }

  span = height.ceil_div(64)
  Sheet { words: List.filled(span * 64, u64(0)), height, span }
}

pub fn Sheet.of(take tile: List<u64>) -> Sheet {
  claim result.height == tile.size
  claim every row in 0..tile.size {
    every column in 0..64 { result.has(row, column) == has_bit(tile[row], column) }
  }

  (height, span) = (tile.size, tile.size.ceil_div(64))
  var words = take tile
  words.grow_to(span * 64, 0)
  turn(edit words, span)
  Sheet { words, height, span }
}

pub fn Sheet.into_tile(take self) -> List<u64> {
  claim result.size == @height
  claim every row in 0..@height {
    every column in 0..64 { has_bit(result[row], column) == @has(row, column) }
  }

  var words = take @words
  turn(edit words, @span)
  words.truncate(@height)
  words
}

// Sets in a column every bit that's set in one of the source's.
pub fn Sheet.merge(edit self, column: Lane64, source: Sheet, from: Lane64) {
  require source.height == @height
  claim @height == old @height
  claim every r in 0..@height {
    every c in 0..64 {
      @has(r, c) == ((old self).has(r, c) or (c == column and source.has(r, from)))
    }
  }

  mask.unite(
    edit @words[column * @span..column * @span + @span],
    source.words[from * @span..from * @span + @span],
  )

  prove every at in 0..@span {
    every c in 0..64 {
      word_of(@words, @span, c, at)
        == word_of(old @words, @span, c, at)
          | if c == column { word_of(source.words, @span, from, at) } else { 0 }
    }
  }
}

// Counts the bits that the column would have after that merge.
pub simd fn Sheet.count_merged(self, column: Lane64, source: Sheet, from: Lane64) -> Size {
  require source.height == @height
  claim result == range_list(0, @height).count(row => @has(row, column) or source.has(row, from))

  words = @words[column * @span..][..@span]
  var count = 0
  spec merged = range_list(0, @span)
    .map(at => word_of(@words, @span, column, at) | word_of(source.words, @span, from, at))
  for at, word in source.words[from * @span..][..@span] {
    invariant count == merged[..at].sum(done => done.count_ones())

    count += (words[at] | word).count_ones()
  }

  proof counts_rows(merged, @height, row => @has(row, column) or source.has(row, from))
  count
}

// Swaps bit `b` of run `r` with bit `r` of run `b`, for 64 runs of `span` words.
simd fn turn(edit words: [u64], span: Size) {
  require words.size == span * 64
  claim is_turned(words, old words, span, 1)

  // Each step turns the squares that the last one moved. Every step cites the lemma, though the
  // prover can do without some.
  swap_corners(edit words, span, 32)
  spec at_32 = words
  swap_corners(edit words, span, 16)
  proof turns_finer(old words, at_32, words, span, 16)
  spec at_16 = words
  swap_corners(edit words, span, 8)
  proof turns_finer(old words, at_16, words, span, 8)
  spec at_8 = words
  swap_corners(edit words, span, 4)
  proof turns_finer(old words, at_8, words, span, 4)  // Squares of 4 have moved.
  spec at_4 = words
  swap_corners(edit words, span, 2)
  proof turns_finer(old words, at_4, words, span, 2)
  spec at_2 = words
  swap_corners(edit words, span, 1)
  proof turns_finer(old words, at_2, words, span, 1)  // So has each single bit.
}

// Whether each square of bits that's `side` wide has moved across the diagonal, in one piece.
spec fn is_turned(words: [u64], before: [u64], span: Int, side: Side) -> Bool {
  every at in 0..span {
    every run in 0..64 {
      every bit in 0..64 {
        has_bit(word_of(words, span, run, at), bit) == has_bit(
          word_of(before, span, bit - bit % side + run % side, at),
          run - run % side + bit % side,
        )
      }
    }
  }
}

proof fn turns_finer(tile: [u64], before: [u64], after: [u64], span: Size, side: Side) {
  require side < 32,
    is_turned(before, tile, span, side * 2),
    has_swapped(after, before, span, side, 64)
  claim is_turned(after, tile, span, side)

  prove every at in 0..span {
    every run in 0..64 {
      every bit in 0..64 {
        has_bit(word_of(after, span, run, at), bit) == has_bit(
          word_of(tile, span, bit - bit % side + run % side, at),
          run - run % side + bit % side,
        )
      }
    }
  } by {
    from_run = run - half(run, side) + half(bit, side)
    from_bit = bit - half(bit, side) + half(run, side)
    halves(run, bit, side)
    prove has_bit(word_of(after, span, run, at), bit)
      == has_bit(word_of(before, span, from_run, at), from_bit)
  }
}

spec fn half(at: Lane64, side: Side) -> Int {
  if is_low(at, side) { 0 } else { side }
}

proof fn halves(run: Lane64, bit: Lane64, side: Side) {
  require side < 32

  spec from_run = run - half(run, side) + half(bit, side)
  spec from_bit = bit - half(bit, side) + half(run, side)
  claim 0 <= from_run < 64 and 0 <= from_bit < 64
  claim from_bit - from_bit % (side * 2) + from_run % (side * 2) == bit - bit % side + run % side
  claim from_run - from_run % (side * 2) + from_bit % (side * 2) == run - run % side + bit % side
}

type Side = Int where it is 1 | 2 | 4 | 8 | 16 | 32

// Whether a run or a bit is in the first half of its square.
inline fn is_low(at: Lane64, side: Side) -> Bool { at & side == 0 }

// In each square of bits that's `2 * side` wide, swaps the two corners that are off the diagonal.
inline fn swap_corners(edit words: [u64], span: Size, side: Side) {
  proved require words.size == span * 64
  claim has_swapped(words, old words, span, side, 64)

  for run in 0..64 {
    invariant has_swapped(words, old words, span, side, run)

    if is_low(run, side) { swap_runs(edit words, span, run, side) }
  }
}

// Whether the runs before `done` have swapped corners with their partners.
spec fn has_swapped(words: [u64], before: [u64], span: Int, side: Side, done: Int) -> Bool {
  every at in 0..span {
    every run in 0..64 {
      word_of(words, span, run, at)
        == if is_low(run, side) and run < done {
          swapped(word_of(before, span, run, at), word_of(before, span, run + side, at), side).0
        } else if not is_low(run, side) and run - side < done {
          swapped(word_of(before, span, run - side, at), word_of(before, span, run, at), side).1
        } else {
          word_of(before, span, run, at)
        }
    }
  }
}

inline fn swap_runs(edit words: [u64], span: Size, run: Lane64, side: Side) {
  proved require words.size == span * 64, run + side < 64
  claim every at in 0..span {
    every r in 0..64 {
      word_of(words, span, r, at)
        == if r == run {
          swapped(
            word_of(old words, span, run, at),
            word_of(old words, span, run + side, at),
            side,
          ).0
        } else if r == run + side {
          swapped(
            word_of(old words, span, run, at),
            word_of(old words, span, run + side, at),
            side,
          ).1
        } else {
          word_of(old words, span, r, at)
        }
    }
  }

  (low, high) = (run * span, (run + side) * span)
  swap_words(edit words[..high][low..low + span], edit words[high..][..span], side)
}

inline fn swap_words(edit lows: [u64], edit highs: [u64], side: Side) {
  require lows.size == highs.size
  claim every at in 0..lows.size {
    (lows[at], highs[at]) == swapped((old lows)[at], (old highs)[at], side)
  }

  for at in 0..lows.size { (lows[at], highs[at]) = swapped(lows[at], highs[at], side) }
}

inline fn swapped(low: u64, high: u64, side: Side) -> (u64, u64) {
  claim every bit in 0..64 {
    has_bit(result.0, bit)
      == if is_low(bit, side) { has_bit(low, bit) } else { has_bit(high, bit - side) }
  }

  claim every bit in 0..64 {
    has_bit(result.1, bit)
      == if is_low(bit, side) { has_bit(low, bit + side) } else { has_bit(high, bit) }
  }

  differences = ((low >> side) ^ high) & low_bits(side)
  (low ^ (differences << side), high ^ differences)
}

inline fn low_bits(side: Side) -> u64 {
  match side {
    1 => 0x5555_5555_5555_5555
    2 => 0x3333_3333_3333_3333
    4 => 0x0f0f_0f0f_0f0f_0f0f
    8 => 0x00ff_00ff_00ff_00ff
    16 => 0x0000_ffff_0000_ffff
    else => 0x0000_0000_ffff_ffff
  }
}
