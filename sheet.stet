// A sheet is a tile that's been turned upright, so that each of its 64 columns is a run of words.
// Two signatures can then be compared or joined 64 rows at a time.
//
// With `span` words to a column, row `r` is bit `r / span` of word `r % span`. In that order,
// turning a tile only ever swaps bits between whole runs of words, which suits vectors.

pub type Sheet { words: List<u64>, height: Size, span: Size }
  where words.size == span * 64 and height <= words.size

pub fn Sheet.blank(height: Size) -> Sheet {
  span = height.ceil_div(64)
  Sheet { words: List.filled(span * 64, u64(0)), height, span }
}

pub fn Sheet.of(take tile: List<u64>) -> Sheet {
  (height, span) = (tile.size, tile.size.ceil_div(64))
  var words = take tile
  words.grow_to(span * 64, 0)
  turn(edit words, span)
  Sheet { words, height, span }
}

pub fn Sheet.into_tile(take self) -> List<u64> {
  var words = take @words
  turn(edit words, @span)
  words.truncate(@height)
  words
}

// Sets in a column every bit that's set in one of the source's.
pub simd fn Sheet.merge(edit self, column: Size, source: Sheet, from: Size) {
  require column < 64, from < 64, source.span == @span

  edit words = @words[column * @span..][..@span]
  for at, word in source.words[from * @span..][..@span] { words[at] |= word }
}

// Counts the bits that the column would have after that merge.
pub simd fn Sheet.count_merged(self, column: Size, source: Sheet, from: Size) -> Size {
  require column < 64, from < 64, source.span == @span

  words = @words[column * @span..][..@span]
  var count = 0
  for at, word in source.words[from * @span..][..@span] { count += (words[at] | word).count_ones() }
  count
}

// Swaps bit `b` of run `r` with bit `r` of run `b`, for 64 runs of `span` words.
simd fn turn(edit words: [u64], span: Size) {
  require words.size == span * 64

  swap_corners(edit words, span, 32, 0x0000_0000_ffff_ffff)
  swap_corners(edit words, span, 16, 0x0000_ffff_0000_ffff)
  swap_corners(edit words, span, 8, 0x00ff_00ff_00ff_00ff)

  // An eighth is small enough to stay in the nearest cache for the rest.
  for eighth in 0..8 {
    edit part = words[eighth * 8 * span..][..8 * span]
    swap_corners(edit part, span, 4, 0x0f0f_0f0f_0f0f_0f0f)
    swap_corners(edit part, span, 2, 0x3333_3333_3333_3333)
    swap_corners(edit part, span, 1, 0x5555_5555_5555_5555)
  }
}

// In each square of bits that's `2 * side` wide, swaps the two corners that are off the diagonal.
inline fn swap_corners(edit words: [u64], span: Size, side: Size, low_halves: u64) {
  size = side * span
  var start: Size = 0
  while start < words.size {
    edit square = words[start..][..2 * size]
    square.edit_split(size, (edit upper, edit lower) => {
      for at in 0..size {
        differences = ((upper[at] >> side) ^ lower[at]) & low_halves
        upper[at] ^= differences <<% side
        lower[at] ^= differences
      }
    })

    start += 2 * size
  }
}
