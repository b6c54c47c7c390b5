import codec
import ./batchsig { Index, Query }
import ./marking { History }

const small = Settings { signature_bits: 8, bits_per_term: 2 }

fn sample() -> Index {
  var index = Index.new(small)
  index.add([1, 2])
  index.seal()
  index.add([3])
  index
}

test "an index that the first version saved can still be read" {
  hex = "830e13d813dca183362f82e6e2f90802183242010258400200000000000000010000000000000003"
    + "00000000000000000000000000000000000000000000000000000000000000010000000000000000"
    + "00000000000000de09221a"

  index = Index.from_bytes(codec.from_hex(hex) else panic("the sample is in hex"))
  expect index.settings == small and index.batches == sample().batches
  expect index.search(Query { required: [1, 2] }).spans == [Span { start: 0, end: 1 }]
}

fn marked_sample() -> Index {
  var index = sample()
  index.mark(9)
  index.mark(300)
  index.seal()
  index.add([9])
  index.unmark(300)
  index
}

test "an index with marks is saved as it was when they were new, and keeps them" {
  hex = "840e13d8135982dca183362f82e6e2f908021832430102036409829e221b8ba102241ff4610200e0"
    + "192c01829e221b8ba102241ff4610200035840020000000000000001000000000000000300000000"
    + "00000000000000000000000000000000000000040000000000000001000000000000000400000000"
    + "0000004cc78415"

  expect codec.hex(marked_sample().to_bytes()) == hex
  index = Index.from_bytes(codec.from_hex(hex) else panic("the sample is in hex"))
  expect index.marked_terms() == [9] and codec.hex(index.to_bytes()) == hex
}

test "an index with a partly forgotten batch is saved in the newest format" {
  hex = "860e13d8137b675982c090dca183362f82e6e2f908021864420203016209829e221b8b6002015840"
    + "02000000000000000100000000000000030000000000000000000000000000000000000000000000"
    + "010000000000000001000000000000000100000000000000140d8428"

  var index = Index.new(Settings { ..small, max_fill_percent: 100 })
  index.mark(9)
  index.add([1])
  index.add([2, 9])
  index.seal()
  index.unmark(9)
  index.add([3])
  index.forget(before: 1)
  expect index.batches == [
    Batch { records: Span { start: 1, end: 2 }, set_bits: 5 },
    Batch { records: Span { start: 2, end: 3 }, set_bits: 2 },
  ]

  expect codec.hex(index.to_bytes()) == hex
  loaded = Index.from_bytes(codec.from_hex(hex) else panic("the sample is in hex"))
  expect codec.hex(loaded.to_bytes()) == hex
}

test "any flipped bit or lost ending is refused" {
  saved = (if each(false, true) { marked_sample() } else { sample() }).to_bytes()
  for at in 0..saved.size {
    expect Index.from_bytes(saved[..at]) fails Damaged {}
    for bit in 0..8 {
      var changed = copy saved
      changed[at] ^= u8(1) << bit
      expect Index.from_bytes(changed) fails Damaged {}
    }
  }
}

fn with_checksum(body: [u8]) -> List<u8> { concat([body, crc.crc32(0, body).le_bytes()]) }

fn forged(settings: Settings, ends: List<Size>, tile_bytes: Size, first: Size = 0) -> List<u8> {
  tiles = List.filled(tile_bytes, u8(0))
  with_checksum(bytes.encode(SavedIndexV3 { settings, first, ends, marked: Map(), tiles }))
}

test "a good checksum doesn't excuse parts that don't fit together" {
  expect Index.from_bytes(forged(small, [1, 1], 64)).record_count() == 1
  expect Index.from_bytes(forged(small, [], 0)) fails Damaged {}
  expect Index.from_bytes(forged(small, [2, 1], 64)) fails Damaged {}
  expect Index.from_bytes(forged(small, [1, 1, 2], 64)) fails Damaged {}
  expect Index.from_bytes(forged(small, [1], each(0, 56, 65, 128))) fails Damaged {}
  expect Index.from_bytes(forged(Settings { signature_bits: 1 << 55 }, [1], 64)) fails Damaged {}
  expect Index.from_bytes(with_checksum("not an index")) fails Damaged {}
}

test "the first batch starts at the first kept record, and is only empty if it's the open one" {
  index = Index.from_bytes(forged(small, [5, 6], 64, first: 4))
  expect index.first_kept() == 4 and index.record_count() == 6
  expect index.search(Query {}).spans == [Span { start: 4, end: 5 }, Span { start: 5, end: 6 }]
  expect index.to_bytes() == forged(small, [5, 6], 64, first: 4)
  expect Index.from_bytes(forged(small, [5], 64, first: 5)).first_kept() == 5
  expect Index.from_bytes(forged(small, [5, 6], 64, first: 5)) fails Damaged {}
  expect Index.from_bytes(forged(small, [5], 64, first: 6)) fails Damaged {}
}

fn history_of_9(history: History) -> Histories { Map.of_pairs([(u64(9), history)]) }

fn load_history(history: History) -> Index {
  (marked, tiles) = (history_of_9(history), List.filled(64, u8(0)))
  saved = bytes.encode(SavedIndex { settings: small, ends: [5], marked, tiles })
  Index.from_bytes(with_checksum(saved))
}

test "a history is refused if it speaks of records that haven't come yet, or has an empty gap" {
  (past, future) = (Span { start: 0, end: 5 }, Span { start: 0, end: 6 })
  expect load_history(History { gaps: [past], unmarked_from: none }).marked_terms() == [9]
  expect load_history(History { unmarked_from: 5 }).marked_terms() == []
  expect load_history(History { gaps: [future], unmarked_from: none }) fails Damaged {}
  expect load_history(History { unmarked_from: 6 }) fails Damaged {}
  expect load_history(History { gaps: [Span { start: 2, end: 2 }] }) fails Damaged {}
}

// Loads an index of one batch, the open one, whose first few bits are set.
fn load_open_batch(records: Size, set_bits: Size) -> Index {
  tiles = List.filled_by(64, at => u8(Int(at % 8 == 0 and at / 8 < set_bits)))
  Index.from_bytes(with_checksum(bytes.encode(SavedIndex {
    settings: small,
    ends: [records],
    tiles,
  })))
}

// The records that came next would join it, and be in an overcrowded batch or have stray bits.
test "an open batch is refused if it's overcrowded, or has bits and no records" {
  expect load_open_batch(records: 2, set_bits: 4).batches[0].set_bits == 4
  expect load_open_batch(records: 0, set_bits: 0).record_count() == 0
  expect load_open_batch(records: 2, set_bits: 5) fails Damaged {}
  expect load_open_batch(records: 0, set_bits: 1) fails Damaged {}
}

test "no record joins a loaded open batch that its first has overcrowded" {
  var index = load_open_batch(records: 1, set_bits: 5)
  index.add([])
  expect index.batches.map(batch => batch.records.size()) == [1, 1]
}

test "the tiles are introduced as the format would do it, at any size" {
  tiles = List.filled(each(8, 23, 24, 255, 256, 65_535, 65_536, 1 << 24), u8(0))
  unmarked = bytes.encode(SavedIndexV1 { settings: small, ends: [3, 700], tiles })
  expect before_tiles(small, 0, false, [3, 700], Map(), tiles.size)
    == unmarked[..unmarked.size - tiles.size]
  marked = history_of_9(History { unmarked_from: none })
  whole = bytes.encode(SavedIndexV2 { settings: small, ends: [3, 700], marked, tiles })
  expect before_tiles(small, 0, false, [3, 700], marked, tiles.size)
    == whole[..whole.size - tiles.size]
  rest = bytes.encode(SavedIndexV3 { settings: small, first: 2, ends: [3, 700], marked, tiles })
  expect before_tiles(small, 2, false, [3, 700], marked, tiles.size)
    == rest[..rest.size - tiles.size]
  newest = bytes.encode(SavedIndex {
    settings: small,
    first: 2,
    is_partly_forgotten: true,
    ends: [3, 700],
    marked,
    tiles,
  })

  expect before_tiles(small, 2, true, [3, 700], marked, tiles.size)
    == newest[..newest.size - tiles.size]
}

test "tiles that were introduced wrongly are saved the plain way" {
  tiles = List.filled_by(64, at => u8(at))
  marked = history_of_9(History { unmarked_from: 2 })
  start = each(
    before_tiles(small, 1, true, [3], marked, 64),
    before_tiles(small, 1, true, [3], marked, 63),
    before_tiles(small, 1, true, [4], marked, 64),
    before_tiles(small, 1, true, [3], Map(), 64),
    before_tiles(small, 0, true, [3], marked, 64),
    before_tiles(small, 1, false, [3], marked, 64),
    [],
  )
  expect finish(concat([start, tiles, [0, 0, 0, 0]]), small, 1, true, [3], marked, start.size)
    == with_checksum(bytes.encode(SavedIndex {
      settings: small,
      first: 1,
      is_partly_forgotten: true,
      ends: [3],
      marked,
      tiles,
    }))
}

test "the columns of a tile are counted, even if they're full and tall" {
  height = each(1, 7, 8, 9, 2039, 2040, 2041, 2048, 5000)
  words = List.filled_by(height, row => (u64(row) *% 0x9e37_79b9_7f4a_7c15) | 0x8000_00f0_0000_0001)
  var tile = List<u8>()
  tile.put_le64s(words, word => word)
  expected = List.filled_by(64, column => Size(words.count(word => (word >> column) & 1 == 1)))
  expect count_columns(tile).list() == expected
}

test "stray bits after the last column reach no batch" {
  tiles = List.filled(64, u8(0b1111_1100))
  saved = bytes.encode(SavedIndex { settings: small, ends: [1, 1], tiles })
  var index = Index.from_bytes(with_checksum(saved))
  for _ in 0..20 {
    index.add([])
    index.seal()
  }

  expect index.search(Query { required: [1] }).spans == []
}
