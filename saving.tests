// The exact bytes of each saved format, oldest first. They must always load, and never change.

import codec
import ./batchsig { Index, Query, Settings }
import ./helpers { apply, bounds, found, index_of, marked_after_one, partly_forgotten_while_open }

fn from_hex(hex: Str) -> List<u8> { codec.from_hex(hex) else panic("it's in hex") }

const small = Settings { signature_bits: 8, bits_per_term: 2 }

fn sample() -> Index {
  var index = Index.new(small)
  index.add([1, 2])
  index.seal()
  index.add([3])
  index
}

test "an index that the first version saved can still be read" {
  hex = "830e13d813dca183362f82e6e2f90802183242010258400200000000000000010000000000000003"
    + "00000000000000000000000000000000000000000000000000000000000000010000000000000000"
    + "00000000000000de09221a"

  index = Index.from_bytes(from_hex(hex))
  expect index.settings == small and index.batches == sample().batches
  expect index.search(Query { required: [1, 2] }).spans == [Span { start: 0, end: 1 }]
}

// What the package saved for [1, 9], seal, [1], [2, 9] before there were marks. It's mostly zeros.
fn saved_before_marks() -> List<u8> {
  var tile = List.filled(32_768 * 8, u8(0))
  for row in [299, 3676, 5124, 9532, 10728, 11640, 11880, 12273] { tile[row * 8] = 3 }
  for row in [16680, 18364, 23559, 23938, 24298, 24657, 28101, 31788] { tile[row * 8] = 3 }
  for row in [8368, 19050, 21929, 24311, 27536, 28381, 31783, 32740] { tile[row * 8] = 2 }
  start = from_hex("830e13d813dca183362f82e6e2f91900800818324201035a000004")
  concat([start, tile, [0xd4, 0x66, 0x5f, 0x57]])
}

test "an index from before there were marks has none, and its batches aren't paired" {
  expect index_of([:add([1, 9]), :seal, :add([1]), :add([2, 9])]).to_bytes() == saved_before_marks()
  var index = Index.from_bytes(saved_before_marks())
  expect index.marked_terms() == []
  apply(edit index, [:mark(9), :seal, :add([1]), :add([2, 9])])
  expect found(index, [1, 9]) == [(0, 1), (1, 3)]
}

fn marked_sample() -> Index {
  var index = sample()
  index.mark(9)
  index.mark(300)
  index.seal()
  index.add([9])
  index.unmark(300)
  index
}

test "an index with marks is saved as it was when they were new, and keeps them" {
  hex = "840e13d8135982dca183362f82e6e2f908021832430102036409829e221b8ba102241ff4610200e0"
    + "192c01829e221b8ba102241ff4610200035840020000000000000001000000000000000300000000"
    + "00000000000000000000000000000000000000040000000000000001000000000000000400000000"
    + "0000004cc78415"

  expect codec.hex(marked_sample().to_bytes()) == hex
  index = Index.from_bytes(from_hex(hex))
  expect index.marked_terms() == [9] and codec.hex(index.to_bytes()) == hex
}

// What the package saved for `marked_after_one` before there was forgetting. It's mostly zeros.
fn saved_before_forgetting() -> List<u8> {
  var tile = List.filled(32_768 * 8, u8(0))
  for row in [299, 3676, 5124, 9532, 10728, 11640, 11880, 12273] { tile[row * 8] = 7 }
  for row in [16680, 18364, 23559, 23938, 24298, 24657, 28101, 31788] { tile[row * 8] = 7 }
  for row in [795, 2782, 8368, 15349, 15764, 17864, 19050, 21929] { tile[row * 8] = 2 }
  for row in [24311, 27536, 28381, 28686, 30874, 31783, 32523, 32740] { tile[row * 8] = 2 }
  for row in [335, 781, 1838, 4430, 6320, 16592, 17400, 30140] { tile[row * 8] = 4 }
  hex = "840e13d8135982dca183362f82e6e2f9190080081832430103046209829e221b8ba102241ff4610100e0"
    + "5a000004"

  concat([from_hex(hex), tile, [0x3c, 0x5a, 0x9e, 0x6d]])
}

test "an index from before there was forgetting loads with nothing forgotten" {
  expect marked_after_one().to_bytes() == saved_before_forgetting()
  var index = Index.from_bytes(saved_before_forgetting())
  expect index.first_kept() == 0 and found(index, [1, 9]) == [(0, 1), (3, 4)]
  expect index.forget(before: 3) == 3 and found(index, [9]) == [(3, 4)]
}

// What the package saved for `partly_forgotten_while_open` before it kept whether a batch is partly
// forgotten.
fn saved_before_partly_forgotten() -> List<u8> {
  var tile = List.filled(32_768 * 8, u8(0))
  for row in [299, 1350, 3455, 3676, 5124, 8368, 10691, 10728] { tile[row * 8] = 1 }
  for row in [11640, 12273, 13044, 19050, 19479, 21929, 24298, 24311] { tile[row * 8] = 1 }
  for row in [27090, 27135, 27536, 28101, 28381, 29573, 31783, 32740] { tile[row * 8] = 1 }
  for row in [838, 2835, 8392, 12648, 19165, 20058, 24110, 25216] { tile[row * 8] = 2 }
  for row in [13275, 17158, 19793, 19974, 20782, 24999, 27274, 31811] { tile[row * 8] = 4 }
  for row in [6005, 9326, 14496, 22664, 23123, 23964, 26076, 31058] { tile[row * 8] = 8 }
  hex = "850e13d8135982c090dca183362f82e6e2f919008008183245030405060660015a000004"

  concat([from_hex(hex), tile, [0xa2, 0xce, 0x5a, 0xd5]])
}

test "in an index of the third format, a batch is only partly forgotten once it loses more" {
  var index = Index.from_bytes(saved_before_partly_forgotten())
  expect index.batches == partly_forgotten_while_open().batches
    and index.to_bytes() == saved_before_partly_forgotten()
  expect index.forget(before: 1) == 0
  expect index.combine(before: 5, from: 0) == 2 and bounds(index) == [(1, 5), (5, 6), (6, 6)]
  index.forget(before: 2)
  expect index.combine(before: 6, from: 0) == 0
}

test "an index with a partly forgotten batch is saved in the newest format" {
  hex = "860e13d8137b675982c090dca183362f82e6e2f908021864420203016209829e221b8b6002015840"
    + "02000000000000000100000000000000030000000000000000000000000000000000000000000000"
    + "010000000000000001000000000000000100000000000000140d8428"

  var index = Index.new(Settings { ..small, max_fill_percent: 100 })
  index.mark(9)
  index.add([1])
  index.add([2, 9])
  index.seal()
  index.unmark(9)
  index.add([3])
  index.forget(before: 1)
  expect index.batches == [
    Batch { records: Span { start: 1, end: 2 }, set_bits: 5 },
    Batch { records: Span { start: 2, end: 3 }, set_bits: 2 },
  ]

  expect codec.hex(index.to_bytes()) == hex
  loaded = Index.from_bytes(from_hex(hex))
  expect codec.hex(loaded.to_bytes()) == hex
}

test "any flipped bit or lost ending is refused" {
  saved = (if each(false, true) { marked_sample() } else { sample() }).to_bytes()
  for at in 0..saved.size {
    expect Index.from_bytes(saved[..at]) fails Damaged {}
    for bit in 0..8 {
      var changed = copy saved
      changed[at] ^= u8(1) << bit
      expect Index.from_bytes(changed) fails Damaged {}
    }
  }
}
