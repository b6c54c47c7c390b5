// Turns an index's parts into bytes and back, so that a restart needn't read the stream again.

part proofs/saving

import parallel
import ./batch { Batch, Span, cover_stream }
import ./combining { has_true_counts }
import ./formats { Damaged, SavedIndex }
import ./grid { Grid }
import ./layout
import ./marking { Histories, end_by }
import ./saved_tiles
import ./signature { Bit, Signature, count_set }

// Whether these can be the parts of an index.
pub spec fn fit_together(batches: [Batch], grid: Grid, open: Signature, marked: Histories) -> Bool {
  settings = open.settings
  cover_stream(batches)
    and grid.height() == settings.signature_bits
    and grid.width == batches.size - 1
    and has_true_counts(batches, grid)
    and batches[grid.width].set_bits == count_set(open.bits)
    and batches[grid.width].keeps_to(settings.bit_limit(settings.max_fill_percent))
    and end_by(marked, batches[grid.width].records.end)
}

// Whether these are the undamaged bytes of an index with these parts. It leaves out a reader that
// runs out of memory.
pub spec fn holds(
  saved: [u8],
  batches: [Batch],
  grid: Grid,
  open: Signature,
  marked: Histories,
) -> Bool {
  opaque
  if formats.unwrap(saved) returns body {
    body is some(index) and has_parts(index, batches, grid, open, marked)
  }
}

// Whether they say this about the oldest batch being partly forgotten.
pub spec fn holds_cut(saved: [u8], is_partly_forgotten: Bool) -> Bool {
  if formats.unwrap(saved) returns body {
    body is some(index) and index.is_partly_forgotten == is_partly_forgotten
  }
}

spec fn has_parts(
  index: SavedIndex,
  batches: [Batch],
  grid: Grid,
  open: Signature,
  marked: Histories,
) -> Bool {
  index.settings == open.settings
    and index.ends.size == batches.size
    and (every at, batch in batches { index.ends[at] == batch.records.end })
    and batches.first()?.records.start == index.first
    and index.marked == marked
    and saved_tiles.has_bits(index.tiles, grid, open.bits)
}

// The tiles are nearly all of the bytes, so they're written straight to their place.
pub fn encode(
  batches: [Batch],
  grid: Grid,
  open: Signature,
  marked: Histories,
  is_partly_forgotten: Bool,
) -> List<u8> {
  require open.bits.size == grid.height(), batches.size > 0
  claim holds(result, batches, grid, open, marked) and holds_cut(result, is_partly_forgotten)

  tile_size = grid.height() * 8
  tiles_size = Size.of(i128(grid.mask_size()) * tile_size) else panic("the grid is in memory")
  header = SavedIndex {
    settings: open.settings,
    first: batches[0].records.start,
    is_partly_forgotten,
    ends: batches.map(batch => batch.records.end),
    marked: copy marked,
    tiles: [],
  }

  start = formats.before_tiles(header, tiles_size)
  end = start.size + tiles_size

  var out = List.filled(end + 4, u8(0))
  out[..start.size].copy_from(start)
  saved_tiles.write(grid, open.bits, edit out[start.size..end])
  formats.finish(out, header, start.size)
}

pub fn decode(saved: [u8]) -> (List<Batch>, Grid, Signature, Histories, Bool) fails Damaged {
  claim if succeeds {
    fit_together(result.0, result.1, result.2, result.3)
      and holds(saved, result.0, result.1, result.2, result.3)
      and holds_cut(saved, result.4)
  }

  claim formats.is_readable(saved)

  // Whatever was saved is accepted.
  claim every batches: List<Batch> {
    every grid: Grid {
      every open: Signature {
        every marked: Histories {
          if fit_together(batches, grid, open, marked)
              and holds(saved, batches, grid, open, marked) {
            succeeds
          }
        }
      }
    }
  } by {
    saves_soundly(saved, batches, grid, open, marked)
  }

  load(formats.unwrap(saved) else fail Damaged {})
}

fn load(index: SavedIndex) -> (List<Batch>, Grid, Signature, Histories, Bool) fails Damaged {
  claim if index.is_sound() { succeeds }
  claim if succeeds {
    fit_together(result.0, result.1, result.2, result.3)
      and has_parts(index, result.0, result.1, result.2, result.3)
      and result.4 == index.is_partly_forgotten
  }

  if index.ends.is_empty() { fail Damaged {} }

  // The height comes from the input and decides what's allocated, so it's checked first.
  (height, last) = (index.settings.signature_bits, index.ends.size - 1)
  tile_size = height * 8
  if (last / 64 + 1).checked_mul(tile_size) != index.tiles.size { fail Damaged {} }

  set_bits = parallel.filled_by(
    last / 64 + 1,
    at => saved_tiles.count_columns(index.tiles.chunk(at, tile_size)),
  )
  prove every column in 0..last + 1 {
    set_bits[column / 64][column % 64] == index.count_set(column)
  } by {
    tile = index.tiles.chunk(column / 64, tile_size)
    count_same(
      range_list(0, height),
      row => has_bit(layout.word_at(tile, row), column % 64),
      row => layout.has(index.tiles, height, row, column),
    )
  }

  var batches = List<Batch>(), start = index.first
  for column, end in index.ends {
    invariant if column == 0 {
      start == index.first
    } else {
      cover_stream(batches)
        and batches[0].records.start == index.first
        and start == batches[column - 1].records.end
    }

    invariant if 0 < column < index.ends.size { batches[column - 1].records.start < start }
    invariant every done, batch in batches {
      batch.records.end == index.ends[done] and batch.set_bits == set_bits[done / 64][done % 64]
    }

    if end < start or (end == start and column != last) { fail Damaged {} }
    batches.push(Batch {
      records: Span { start, end },
      set_bits: set_bits[column / 64][column % 64],
    })

    start = end
  }

  // No index is saved in such a state, and later records would inherit it.
  limit = index.settings.bit_limit(index.settings.max_fill_percent)
  if not batches[last].keeps_to(limit) { fail Damaged {} }
  if not end_by(index.marked, index.ends[last]) { fail Damaged {} }

  bits = index.tiles.last_items(tile_size).load_le64s(word => Bit((word >> (last % 64)) & 1))
  prove every row in 0..height {
    (bits[row] == 1) == layout.has(index.tiles, height, row, last)
  }

  grid = Grid.read(index.tiles, height, last)
  prove every column in 0..last { batches[column].set_bits == grid.count_set(column) } by {
    // The grid has the saved bits, so it has their counts.
    count_same(
      range_list(0, height),
      row => grid.has(row, column),
      row => layout.has(index.tiles, height, row, column),
    )
  }

  (batches, grid, Signature.of(index.settings, bits), index.marked, index.is_partly_forgotten)
}
