// Turns an index's parts into bytes and back, so that a restart needn't read the stream again.
// The bytes are a SavedIndex, and then its CRC-32. Without that, one flipped bit could hide a
// record from every later search.

part proofs/saving

import bytes { Bytes }
import crc
import masks { Lane64 }
import parallel
import ./batch { Batch, Span, cover_stream }
import ./combining { has_true_counts }
import ./grid { Grid }
import ./layout
import ./marking { Histories, end_by }
import ./settings { Settings }
import ./signature { Bit, Signature, count_set }

// The bytes were cut short or changed, or were never an index.
pub data Damaged {}

Damaged is Shown {
  fn text(self) -> Text { "these bytes aren't a whole, undamaged index" }
}

// `first` is the first kept record, `is_partly_forgotten` says whether its batch is partly
// forgotten, `ends` has the end of each batch's span, and `tiles` has the grid's tiles as
// little-endian words. The format orders fields by a hash of their names, and these names leave
// `tiles` last.
data SavedIndex {
  settings: Settings,
  first: Size = 0,
  is_partly_forgotten: Bool = false,
  ends: List<Size>,
  marked: Histories = Map(),
  tiles: [u8],
}

SavedIndex is Bytes { is_partly_forgotten as "is_cut" }

// An index with no partly forgotten batch is saved just as before that was kept.
data SavedIndexV3 is Bytes {
  settings: Settings,
  first: Size,
  ends: List<Size>,
  marked: Histories,
  tiles: [u8],
}

// One that has forgotten nothing is saved just as before there was forgetting.
data SavedIndexV2 is Bytes { settings: Settings, ends: List<Size>, marked: Histories, tiles: [u8] }

// If it has nothing in `marked` either, it's saved just as before there were marks.
data SavedIndexV1 is Bytes { settings: Settings, ends: List<Size>, tiles: [u8] }

// Whether these can be the parts of an index.
pub spec fn fit_together(batches: [Batch], grid: Grid, open: Signature, marked: Histories) -> Bool {
  settings = open.settings
  cover_stream(batches)
    and grid.height() == settings.signature_bits
    and grid.width == batches.size - 1
    and has_true_counts(batches, grid)
    and batches[grid.width].set_bits == count_set(open.bits)
    and batches[grid.width].keeps_to(settings.bit_limit(settings.max_fill_percent))
    and end_by(marked, batches[grid.width].records.end)
}

// Whether these are the undamaged bytes of an index with these parts. It leaves out a reader that
// runs out of memory.
pub spec fn holds(
  saved: [u8],
  batches: [Batch],
  grid: Grid,
  open: Signature,
  marked: Histories,
) -> Bool {
  opaque
  if unwrap(saved) returns body {
    body is some(index) and index.has_parts(batches, grid, open, marked)
  }
}

// Whether they say this about the oldest batch being partly forgotten.
pub spec fn holds_cut(saved: [u8], is_partly_forgotten: Bool) -> Bool {
  if unwrap(saved) returns body {
    body is some(index) and index.is_partly_forgotten == is_partly_forgotten
  }
}

pub spec fn is_readable(saved: [u8]) -> Bool { unwrap(saved) returns _ }

spec fn SavedIndex.has_parts(
  self,
  batches: [Batch],
  grid: Grid,
  open: Signature,
  marked: Histories,
) -> Bool {
  @settings == open.settings
    and @ends.size == batches.size
    and (every at, batch in batches { @ends[at] == batch.records.end })
    and batches.first()?.records.start == @first
    and @marked == marked
    and has_bits(@tiles, grid, open.bits)
}

// The open batch is saved as the last column.
spec fn has_bits(tiles: [u8], grid: Grid, open: [Bit]) -> Bool {
  tiles.size == grid.mask_size() * grid.height() * 8
    and open.size == grid.height()
    and every row in 0..grid.height() {
      every column in 0..=grid.width {
        layout.has(tiles, grid.height(), row, column)
          == if column < grid.width { grid.has(row, column) } else { open[row] == 1 }
      }
    }
}

// The tiles are nearly all of the bytes, so they're written straight to their place.
pub fn encode(
  batches: [Batch],
  grid: Grid,
  open: Signature,
  marked: Histories,
  is_partly_forgotten: Bool,
) -> List<u8> {
  require open.bits.size == grid.height(), batches.size > 0
  claim holds(result, batches, grid, open, marked) and holds_cut(result, is_partly_forgotten)

  tile_size = grid.height() * 8
  tiles_size = Size.of(i128(grid.mask_size()) * tile_size) else panic("the grid is in memory")
  (first, ends) = (batches[0].records.start, batches.map(batch => batch.records.end))
  start = before_tiles(open.settings, first, is_partly_forgotten, ends, marked, tiles_size)
  end = start.size + tiles_size

  var out = List.filled(end + 4, u8(0))
  out[..start.size].copy_from(start)
  write_tiles(grid, open.bits, edit out[start.size..end])
  finish(out, open.settings, first, is_partly_forgotten, ends, marked, start.size)
}

fn write_tiles(grid: Grid, open: [Bit], edit out: [u8]) {
  require open.size == grid.height(), out.size == grid.mask_size() * grid.height() * 8
  claim has_bits(out, grid, open)

  grid.write(edit out)
  spec sealed = out
  (height, last) = (grid.height(), grid.width / 64)
  for row, bit in open {
    invariant every tile in 0..=last {
      every r in 0..height {
        layout.word(out, height, r, tile)
          == if tile == last and r < row {
            word_with_bit(layout.word(sealed, height, r, tile), open[r], grid.width % 64)
          } else {
            layout.word(sealed, height, r, tile)
          }
      }
    }

    word = out.load_le64((last * height + row) * 8)
    layout.put(edit out, height, row, last, word_with_bit(word, bit, grid.width % 64))
  }
}

inline fn word_with_bit(word: u64, new_bit: Bit, column: Lane64) -> u64 {
  claim every bit in 0..64 {
    has_bit(result, bit) == (has_bit(word, bit) or (bit == column and new_bit == 1))
  }

  word | (u64(new_bit) << column)
}

// Fills in the checksum, for which `out` has room after the tiles.
fn finish(
  take out: List<u8>,
  settings: Settings,
  first: Size,
  is_partly_forgotten: Bool,
  ends: List<Size>,
  marked: Histories,
  tiles_start: Size,
) -> List<u8> {
  require tiles_start + 4 <= out.size
  claim unwrap(result) == SavedIndex {
    settings,
    first,
    is_partly_forgotten,
    ends,
    marked,
    tiles: out[tiles_start..out.size - 4],
  }

  // `before_tiles` relies on a detail of the format that can't be proved, so its work is read back.
  // That's quick, since the tiles are only borrowed. If it's wrong, they're copied the plain way.
  var saved = take out
  index = SavedIndex {
    settings,
    first,
    is_partly_forgotten,
    ends,
    marked: copy marked,
    tiles: saved[tiles_start..saved.size - 4],
  }

  if bytes.try_decode<SavedIndex>(saved[..saved.size - 4]) != index {
    saved = concat([bytes.encode(index), [0, 0, 0, 0]])
  }

  end = saved.size - 4
  saved.store_le32(end, crc.crc32(0, saved[..end]))
  saved
}

fn unwrap(saved: [u8]) -> SavedIndex? {
  body = try saved.slice(0, saved.size - 4)
  if saved.le32(body.size) != crc.crc32(0, body) { return none }
  bytes.try_decode<SavedIndex>(body)
}

// Returns the bytes of a SavedIndex up to those of its tiles, which the format puts last.
fn before_tiles(
  settings: Settings,
  first: Size,
  is_partly_forgotten: Bool,
  ends: List<Size>,
  marked: Histories,
  tiles_size: Size,
) -> List<u8> {
  var out = if is_partly_forgotten {
    bytes.encode(SavedIndex {
      settings,
      first,
      is_partly_forgotten,
      ends,
      marked: copy marked,
      tiles: [],
    })
  } else if first > 0 {
    bytes.encode(SavedIndexV3 { settings, first, ends, marked: copy marked, tiles: [] })
  } else if marked.is_empty() {
    bytes.encode(SavedIndexV1 { settings, ends, tiles: [] })
  } else {
    bytes.encode(SavedIndexV2 { settings, ends, marked: copy marked, tiles: [] })
  }

  // A run of bytes starts with its size, which is written as a number is, but for its kind.
  kind = out.remove(out.size - 1)
  at = out.size
  bytes.encode_to(tiles_size, edit out)
  out[at] |= kind
  out
}

pub fn decode(saved: [u8]) -> (List<Batch>, Grid, Signature, Histories, Bool) fails Damaged {
  claim if succeeds {
    fit_together(result.0, result.1, result.2, result.3)
      and holds(saved, result.0, result.1, result.2, result.3)
      and holds_cut(saved, result.4)
  }

  claim is_readable(saved)

  // Whatever was saved is accepted.
  claim every batches: List<Batch> {
    every grid: Grid {
      every open: Signature {
        every marked: Histories {
          if fit_together(batches, grid, open, marked)
              and holds(saved, batches, grid, open, marked) {
            succeeds
          }
        }
      }
    }
  } by {
    saves_soundly(saved, batches, grid, open, marked)
  }

  load(unwrap(saved) else fail Damaged {})
}

spec fn SavedIndex.is_sound(self) -> Bool {
  (height, last) = (@settings.signature_bits, @ends.size - 1)
  last >= 0
    and @tiles.size == (last / 64 + 1) * height * 8
    and (every column in 0..last { @start(column) < @ends[column] })
    and end_by(@marked, @ends[last])
    and match @ends[last] - @start(last) {
      0 => @count_set(last) == 0
      1 => true
      else => @ends[last] > @start(last)
        and @count_set(last) <= @settings.bit_limit(@settings.max_fill_percent)
    }
}

spec fn SavedIndex.start(self, column: Int) -> Int { @ends.get(column - 1) else @first }

spec fn SavedIndex.count_set(self, column: Int) -> Int {
  height = @settings.signature_bits
  range_list(0, height).count(row => layout.has(@tiles, height, row, column))
}

fn load(index: SavedIndex) -> (List<Batch>, Grid, Signature, Histories, Bool) fails Damaged {
  claim if index.is_sound() { succeeds }
  claim if succeeds {
    fit_together(result.0, result.1, result.2, result.3)
      and index.has_parts(result.0, result.1, result.2, result.3)
      and result.4 == index.is_partly_forgotten
  }

  if index.ends.is_empty() { fail Damaged {} }

  // The height comes from the input and decides what's allocated, so it's checked first.
  (height, last) = (index.settings.signature_bits, index.ends.size - 1)
  tile_size = height * 8
  if (last / 64 + 1).checked_mul(tile_size) != index.tiles.size { fail Damaged {} }

  set_bits =
    parallel.filled_by(last / 64 + 1, at => count_columns(index.tiles.chunk(at, tile_size)))
  prove every column in 0..last + 1 {
    set_bits[column / 64][column % 64] == index.count_set(column)
  } by {
    tile = index.tiles.chunk(column / 64, tile_size)
    count_same(
      range_list(0, height),
      row => has_bit(layout.word_at(tile, row), column % 64),
      row => layout.has(index.tiles, height, row, column),
    )
  }

  var batches = List<Batch>(), start = index.first
  for column, end in index.ends {
    invariant if column == 0 {
      start == index.first
    } else {
      cover_stream(batches)
        and batches[0].records.start == index.first
        and start == batches[column - 1].records.end
    }

    invariant if 0 < column < index.ends.size { batches[column - 1].records.start < start }
    invariant every done, batch in batches {
      batch.records.end == index.ends[done] and batch.set_bits == set_bits[done / 64][done % 64]
    }

    if end < start or (end == start and column != last) { fail Damaged {} }
    batches.push(Batch {
      records: Span { start, end },
      set_bits: set_bits[column / 64][column % 64],
    })

    start = end
  }

  // No index is saved in such a state, and later records would inherit it.
  limit = index.settings.bit_limit(index.settings.max_fill_percent)
  if not batches[last].keeps_to(limit) { fail Damaged {} }
  if not end_by(index.marked, index.ends[last]) { fail Damaged {} }

  bits = index.tiles.last_items(tile_size).load_le64s(word => Bit((word >> (last % 64)) & 1))
  prove every row in 0..height {
    (bits[row] == 1) == layout.has(index.tiles, height, row, last)
  }

  grid = Grid.read(index.tiles, height, last)
  prove every column in 0..last { batches[column].set_bits == grid.count_set(column) } by {
    // The grid has the saved bits, so it has their counts.
    count_same(
      range_list(0, height),
      row => grid.has(row, column),
      row => layout.has(index.tiles, height, row, column),
    )
  }

  (batches, grid, Signature.of(index.settings, bits), index.marked, index.is_partly_forgotten)
}

// Each byte of a sum counts one column, and can count up to 255.
const rows_at_once = 248

// Counts the set bits in each column of a saved tile.
simd fn count_columns(tile: [u8]) -> [Size; 64] {
  claim every column in 0..64 {
    result[column] == layout.count_set(tile, tile.size / 8, column)
  }

  var counts: [Size; 64] = [0; 64]
  height = tile.size / 8
  for band in 0..height.ceil_div(rows_at_once) {
    invariant every column in 0..64 {
      counts[column] == layout.count_set(tile, min(band * rows_at_once, height), column)
    }

    (start, end) = (band * rows_at_once, min(band * rows_at_once + rows_at_once, height))
    for bit in 0..8 {
      invariant every column in 0..64 {
        counts[column] == layout.count_set(tile, if column % 8 < bit { end } else { start }, column)
      }

      sum = count_in_bytes(tile, start, end, bit)
      for byte in 0..8 { counts[byte * 8 + bit] += Int((sum >> (byte * 8)) & 255) }
    }
  }

  counts
}

// Counts eight columns at once in rows `start..end`: those of one bit of each byte.
inline fn count_in_bytes(tile: [u8], start: Size, end: Size, bit: Size) -> u64 {
  require start <= end <= tile.size / 8, end - start <= rows_at_once, bit < 8
  claim every byte in 0..8 {
    byte_of(result, byte)
      == layout.count_set(tile, end, byte * 8 + bit) - layout.count_set(tile, start, byte * 8 + bit)
  }

  var sum: u64 = 0
  for row in start..end {
    invariant every byte in 0..8 {
      byte_of(sum, byte)
        == layout.count_set(tile, row, byte * 8 + bit)
          - layout.count_set(tile, start, byte * 8 + bit)
    }

    sum = with_row(sum, tile.load_le64(row * 8), bit)
  }

  sum
}

inline fn with_row(sum: u64, word: u64, bit: Size) -> u64 {
  require bit < 8
  proved require every byte in 0..8 { byte_of(sum, byte) < 255 }
  claim every byte in 0..8 {
    byte_of(result, byte) == byte_of(sum, byte) + Int(has_bit(word, byte * 8 + bit))
  }

  // This never wraps, as the claim shows, but the guard on a `+` would keep it out of vectors.
  sum +% ((word >> bit) & 0x0101_0101_0101_0101)
}
