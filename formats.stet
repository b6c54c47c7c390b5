// The formats that an index is saved in. The bytes are a SavedIndex, and then its CRC-32. Without
// that, one flipped bit could hide a record from every later search.

import bytes { Bytes }
import crc
import ./layout
import ./marking { Histories, end_by }
import ./settings { Settings }

// The bytes were cut short or changed, or were never an index.
pub data Damaged {}

Damaged is Shown {
  fn text(self) -> Text { "these bytes aren't a whole, undamaged index" }
}

// The newest format, which reads the earlier ones too.
pub data SavedIndex {
  settings: Settings,
  first: Size = 0,                    // The first kept record.
  is_partly_forgotten: Bool = false,  // Whether that record's batch is.
  ends: List<Size>,                   // The end of each batch's span.
  marked: Histories = Map(),
  tiles: [u8],  // The signatures (layout.stet).
}

// The bytes order fields by a hash of their saved names, and these names leave `tiles` last.
SavedIndex is Bytes { is_partly_forgotten as "is_cut" }

// An index is written in the earliest format that can hold it. The first is from before there were
// marks.
data SavedIndexV1 is Bytes { settings: Settings, ends: List<Size>, tiles: [u8] }

// The second is from before there was forgetting.
data SavedIndexV2 is Bytes { settings: Settings, ends: List<Size>, marked: Histories, tiles: [u8] }

// The third is from before an index kept whether its oldest batch is partly forgotten.
data SavedIndexV3 is Bytes {
  settings: Settings,
  first: Size,
  ends: List<Size>,
  marked: Histories,
  tiles: [u8],
}

// All of a SavedIndex but its tiles. It only borrows the marks, which can be most of an index.
pub data Header {
  settings: Settings,
  first: Size,
  is_partly_forgotten: Bool,
  ends: List<Size>,
  marked: read Histories,
}

// A format has to own its marks, but an optimized build leaves out a copy that's only read. So pass
// this straight to `bytes.encode`, and don't keep it.
inline fn Header.with_tiles(self, tiles: [u8]) -> SavedIndex {
  Header { settings, first, is_partly_forgotten, ends, marked } = self
  SavedIndex { settings, first, is_partly_forgotten, ends, marked: copy marked, tiles }
}

// Returns the bytes of an index up to those of its tiles.
pub fn before_tiles(header: Header, tiles_size: Size) -> List<u8> {
  var out = encode_earliest(header)

  // A run of bytes starts with its size, which is written as a number is, but for its kind.
  kind = out.remove(out.size - 1)
  at = out.size
  bytes.encode_to(tiles_size, edit out)
  out[at] |= kind
  out
}

fn encode_earliest(header: Header) -> List<u8> {
  Header { settings, first, is_partly_forgotten, ends, marked } = header
  tiles: [u8] = []
  if is_partly_forgotten {
    bytes.encode(header.with_tiles(tiles))
  } else if first > 0 {
    bytes.encode(SavedIndexV3 { settings, first, ends, marked: copy marked, tiles })
  } else if not marked.is_empty() {
    bytes.encode(SavedIndexV2 { settings, ends, marked: copy marked, tiles })
  } else {
    bytes.encode(SavedIndexV1 { settings, ends, tiles })
  }
}

// Fills in the checksum, for which `out` has room after the tiles.
pub fn finish(take out: List<u8>, header: Header, tiles_start: Size) -> List<u8> {
  require tiles_start + 4 <= out.size
  claim unwrap(result) == header.with_tiles(out[tiles_start..out.size - 4])

  // `before_tiles` relies on a detail of the format that can't be proved, so its work is read back.
  // That's quick, since the tiles are only borrowed. If it's wrong, they're copied the plain way.
  var saved = take out
  tiles = saved[tiles_start..saved.size - 4]
  if not reads_as(saved[..saved.size - 4], header, tiles) {
    saved = concat([bytes.encode(header.with_tiles(tiles)), [0, 0, 0, 0]])
  }

  end = saved.size - 4
  saved.store_le32(end, crc.crc32(0, saved[..end]))
  saved
}

// This goes field by field, so that it needn't copy the marks into a SavedIndex to compare with.
inline fn reads_as(body: [u8], header: Header, tiles: [u8]) -> Bool {
  bytes.try_decode<SavedIndex>(body) is some(index)
    and index.settings == header.settings
    and index.first == header.first
    and index.is_partly_forgotten == header.is_partly_forgotten
    and index.ends == header.ends
    and index.marked == header.marked
    and index.tiles == tiles
}

// Reads bytes of any format, if their checksum is good.
pub fn unwrap(saved: [u8]) -> SavedIndex? {
  body = try saved.slice(0, saved.size - 4)
  if saved.le32(body.size) != crc.crc32(0, body) { return none }
  bytes.try_decode<SavedIndex>(body)
}

// Whether reading the bytes returns, and doesn't run out of memory.
pub spec fn is_readable(saved: [u8]) -> Bool { unwrap(saved) returns _ }

// Whether its fields fit together, as those of any index that was saved do.
pub spec fn SavedIndex.is_sound(self) -> Bool {
  (height, last) = (@settings.signature_bits, @ends.size - 1)
  last >= 0
    and @tiles.size == (last / 64 + 1) * height * 8
    and (every column in 0..last { @start(column) < @ends[column] })
    and end_by(@marked, @ends[last])
    and match @ends[last] - @start(last) {
      0 => @count_set(last) == 0
      1 => true
      else => @ends[last] > @start(last)
        and @count_set(last) <= @settings.bit_limit(@settings.max_fill_percent)
    }
}

pub spec fn SavedIndex.start(self, column: Int) -> Int { @ends.get(column - 1) else @first }

pub spec fn SavedIndex.count_set(self, column: Int) -> Int {
  height = @settings.signature_bits
  range_list(0, height).count(row => layout.has(@tiles, height, row, column))
}
