// Turns an index's parts into bytes and back, so that a restart needn't read the stream again.
// The bytes are a SavedIndex, and then its CRC-32. Without that, one flipped bit could hide a
// record from every later search.

import bytes { Bytes }
import crc
import ./batch { Batch, Span, cover_stream }
import ./grid { Columns, Grid }
import ./settings { Settings }
import ./signature { Mark, Signature }

// The bytes were cut short or changed, or were never an index.
pub data Damaged {}

Damaged is Shown {
  fn text(self) -> Text { "these bytes aren't a whole, undamaged index" }
}

// `ends` has the end of each batch's span, and `tiles` has the grid's tiles as little-endian words.
data SavedIndex is Bytes { settings: Settings, ends: List<Size>, tiles: [u8] }

pub fn encode(batches: [Batch], grid: Grid, open: Signature) -> List<u8> {
  var words = grid.columns_from(0).tiles
  for row, mark in open.marks { words[words.size - 1][row] |= u64(mark) << (grid.last % 64) }

  var tiles = List<u8>()
  for tile in words { tiles.put_le64s(tile, word => word) }

  ends = batches.map(batch => batch.records.end)
  var out = bytes.encode(SavedIndex { settings: open.settings, ends, tiles })
  out.put_le32(crc.crc32(0, out))
  out
}

pub fn decode(saved: [u8]) -> (List<Batch>, Grid, Signature) fails Damaged {
  claim if succeeds {
    cover_stream(result.0)
      and result.1.height() == result.2.settings.signature_bits
      and result.1.last == result.0.size - 1
  }

  body = saved.slice(0, saved.size - 4) else fail Damaged {}
  if saved.le32(body.size) != crc.crc32(0, body) { fail Damaged {} }

  index = bytes.try_decode<SavedIndex>(body) else fail Damaged {}
  height = index.settings.signature_bits
  if index.ends.is_empty() { fail Damaged {} }
  source = read_tiles(index.tiles, index.ends.size.ceil_div(64), height)

  var batches = List<Batch>(), grid = Grid.new(height), start: Size = 0
  for column, end in index.ends {
    invariant batches.size == column and grid.height() == height and grid.last == max(column - 1, 0)
    invariant if column == 0 {
      start == 0
    } else {
      cover_stream(batches) and start == batches[column - 1].records.end
    }

    invariant if 0 < column < index.ends.size { batches[column - 1].records.start < start }

    is_open = column == index.ends.size - 1
    if end < start or (end == start and not is_open) { fail Damaged {} }
    if column > 0 { grid.add_column() }
    set_bits = grid.count_merged(source, column)
    batches.push(Batch { records: Span { start, end }, set_bits })
    if not is_open { grid.merge(source, column) }
    start = end
  }

  marks = source.tiles[grid.last / 64].map(word => Mark((word >> (grid.last % 64)) & 1))
  (batches, grid, Signature.of(index.settings, marks))
}

// This checks the size first, since the height comes from the input and decides what's allocated.
fn read_tiles(words: [u8], count: Size, height: Size) -> Columns fails Damaged {
  if count.checked_mul(height * 8) != words.size { fail Damaged {} }

  tiles = List.filled_by(count, at => {
    List.filled_by(height, row => words.load_le64((at * height + row) * 8))
  })

  Columns { first_tile: 0, tiles }
}
