import ./batchsig { Index, Query, Span }
import ./marking { History }

const small = Settings { signature_bits: 8, bits_per_term: 2 }

fn with_checksum(body: [u8]) -> List<u8> { concat([body, crc.crc32(0, body).le_bytes()]) }

fn forged(settings: Settings, ends: List<Size>, tile_bytes: Size, first: Size = 0) -> List<u8> {
  tiles = List.filled(tile_bytes, u8(0))
  with_checksum(bytes.encode(SavedIndexV3 { settings, first, ends, marked: Map(), tiles }))
}

test "a good checksum doesn't excuse parts that don't fit together" {
  expect Index.from_bytes(forged(small, [1, 1], 64)).record_count() == 1
  expect Index.from_bytes(forged(small, [], 0)) fails Damaged {}
  expect Index.from_bytes(forged(small, [2, 1], 64)) fails Damaged {}
  expect Index.from_bytes(forged(small, [1, 1, 2], 64)) fails Damaged {}
  expect Index.from_bytes(forged(small, [1], each(0, 56, 65, 128))) fails Damaged {}
  expect Index.from_bytes(forged(Settings { signature_bits: 1 << 55 }, [1], 64)) fails Damaged {}
  expect Index.from_bytes(with_checksum("not an index")) fails Damaged {}
}

test "the first batch starts at the first kept record, and is only empty if it's the open one" {
  index = Index.from_bytes(forged(small, [5, 6], 64, first: 4))
  expect index.first_kept() == 4 and index.record_count() == 6
  expect index.search(Query {}).spans == [Span { start: 4, end: 5 }, Span { start: 5, end: 6 }]
  expect index.to_bytes() == forged(small, [5, 6], 64, first: 4)
  expect Index.from_bytes(forged(small, [5], 64, first: 5)).first_kept() == 5
  expect Index.from_bytes(forged(small, [5, 6], 64, first: 5)) fails Damaged {}
  expect Index.from_bytes(forged(small, [5], 64, first: 6)) fails Damaged {}
}

fn history_of_9(history: History) -> Histories { Map.of_pairs([(u64(9), history)]) }

fn load_history(history: History) -> Index {
  (marked, tiles) = (history_of_9(history), List.filled(64, u8(0)))
  saved = bytes.encode(SavedIndex { settings: small, ends: [5], marked, tiles })
  Index.from_bytes(with_checksum(saved))
}

test "a history is refused if it speaks of records that haven't come yet, or has an empty gap" {
  (past, future) = (Span { start: 0, end: 5 }, Span { start: 0, end: 6 })
  expect load_history(History { gaps: [past], unmarked_from: none }).marked_terms() == [9]
  expect load_history(History { unmarked_from: 5 }).marked_terms() == []
  expect load_history(History { gaps: [future], unmarked_from: none }) fails Damaged {}
  expect load_history(History { unmarked_from: 6 }) fails Damaged {}
  expect load_history(History { gaps: [Span { start: 2, end: 2 }] }) fails Damaged {}
}

// Loads an index of one batch, the open one, whose first few bits are set.
fn load_open_batch(records: Size, set_bits: Size) -> Index {
  tiles = List.filled_by(64, at => u8(Int(at % 8 == 0 and at / 8 < set_bits)))
  Index.from_bytes(with_checksum(bytes.encode(SavedIndex {
    settings: small,
    ends: [records],
    tiles,
  })))
}

// The records that came next would join it, and be in an overcrowded batch or have stray bits.
test "an open batch is refused if it's overcrowded, or has bits and no records" {
  expect load_open_batch(records: 2, set_bits: 4).batches[0].set_bits == 4
  expect load_open_batch(records: 0, set_bits: 0).record_count() == 0
  expect load_open_batch(records: 2, set_bits: 5) fails Damaged {}
  expect load_open_batch(records: 0, set_bits: 1) fails Damaged {}
}

test "no record joins a loaded open batch that its first has overcrowded" {
  var index = load_open_batch(records: 1, set_bits: 5)
  index.add([])
  expect index.batches.map(batch => batch.records.size()) == [1, 1]
}

fn header_of(first: Size, is_partly_forgotten: Bool, marked: Histories) -> Header {
  Header { settings: small, first, is_partly_forgotten, ends: [3, 700], marked }
}

test "the tiles are introduced as each format would do it, at any size" {
  tiles = List.filled(each(8, 23, 24, 255, 256, 65_535, 65_536, 1 << 24), u8(0))
  marked = history_of_9(History { unmarked_from: none })
  v1 = bytes.encode(SavedIndexV1 { settings: small, ends: [3, 700], tiles })
  expect before_tiles(header_of(0, false, Map()), tiles.size) == v1[..v1.size - tiles.size]
  v2 = bytes.encode(SavedIndexV2 { settings: small, ends: [3, 700], marked, tiles })
  expect before_tiles(header_of(0, false, marked), tiles.size) == v2[..v2.size - tiles.size]
  v3 = bytes.encode(SavedIndexV3 { settings: small, first: 2, ends: [3, 700], marked, tiles })
  expect before_tiles(header_of(2, false, marked), tiles.size) == v3[..v3.size - tiles.size]
  newest = bytes.encode(SavedIndex {
    settings: small,
    first: 2,
    is_partly_forgotten: true,
    ends: [3, 700],
    marked,
    tiles,
  })

  expect before_tiles(header_of(2, true, marked), tiles.size) == newest[..newest.size - tiles.size]
}

test "tiles that were introduced wrongly are saved the plain way" {
  tiles = List.filled_by(64, at => u8(at))
  marked = history_of_9(History { unmarked_from: 2 })
  header = header_of(1, true, marked)
  start = each(
    before_tiles(header, 64),
    before_tiles(header, 63),
    before_tiles(Header { ..header, settings: Settings {} }, 64),
    before_tiles(Header { ..header, ends: [4, 700] }, 64),
    before_tiles(Header { ..header, marked: Map() }, 64),
    before_tiles(Header { ..header, first: 0 }, 64),
    before_tiles(Header { ..header, is_partly_forgotten: false }, 64),
    [],
  )
  expect finish(concat([start, tiles, [0, 0, 0, 0]]), header, start.size)
    == with_checksum(bytes.encode(header.with_tiles(tiles)))
}

test "stray bits after the last column reach no batch" {
  tiles = List.filled(64, u8(0b1111_1100))
  saved = bytes.encode(SavedIndex { settings: small, ends: [1, 1], tiles })
  var index = Index.from_bytes(with_checksum(saved))
  for _ in 0..20 {
    index.add([])
    index.seal()
  }

  expect index.search(Query { required: [1] }).spans == []
}
