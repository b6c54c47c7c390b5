// Turns an index into bytes and back, so that a restart needn't read the stream again.

part of batchsig

// The tiles are nearly all of the bytes, so they're written straight to their place.
fn encode(index: Index) -> List<u8> {
  claim holds(result, index)

  tile_size = index.grid.height() * 8
  tiles_size = Size.of(i128(index.grid.mask_size()) * tile_size) else panic("the grid is in memory")
  header = header_of(index)
  start = formats.before_tiles(header, tiles_size)
  end = start.size + tiles_size

  var out = List.filled(end + 4, u8(0))
  out[..start.size].copy_from(start)
  saved_tiles.write(index.grid, index.open.bits, edit out[start.size..end])
  formats.finish(out, header, start.size)
}

fn header_of(index: Index) -> Header {
  Header {
    settings: index.settings,
    first: index.first_kept(),
    is_partly_forgotten: index.is_partly_forgotten,
    ends: index.batches.map(batch => batch.records.end),
    marked: index.marking.histories,
  }
}

fn decode(saved: [u8]) -> Index fails Damaged {
  claim if succeeds { holds(saved, result) }
  claim formats.is_readable(saved)

  // Whatever was saved is accepted.
  claim every index: Index {
    if holds(saved, index) { succeeds }
  } by {
    saves_soundly(saved, index)
  }

  load(formats.unwrap(saved) else fail Damaged {})
}

fn load(take saved: SavedIndex) -> Index fails Damaged {
  claim if saved.is_sound() { succeeds }
  claim if succeeds { stands_for(saved, result) }

  if saved.ends.is_empty() { fail Damaged {} }

  // The height comes from the input and decides what's allocated, so it's checked first.
  (height, last) = (saved.settings.signature_bits, saved.ends.size - 1)
  tile_size = height * 8
  if (last / 64 + 1).checked_mul(tile_size) != saved.tiles.size { fail Damaged {} }

  set_bits = parallel.filled_by(
    last / 64 + 1,
    at => saved_tiles.count_columns(saved.tiles.chunk(at, tile_size)),
  )
  prove every column in 0..last + 1 {
    set_bits[column / 64][column % 64] == saved.count_set(column)
  } by {
    tile = saved.tiles.chunk(column / 64, tile_size)
    count_same(
      range_list(0, height),
      row => has_bit(layout.word_at(tile, row), column % 64),
      row => layout.has(saved.tiles, height, row, column),
    )
  }

  var batches = List<Batch>(), start = saved.first
  for column, end in saved.ends {
    invariant if column == 0 {
      start == saved.first
    } else {
      batching.cover_stream(batches)
        and batches[0].records.start == saved.first
        and start == batches[column - 1].records.end
    }

    invariant if 0 < column < saved.ends.size { batches[column - 1].records.start < start }
    invariant every done, batch in batches {
      batch.records.end == saved.ends[done] and batch.set_bits == set_bits[done / 64][done % 64]
    }

    if end < start or (end == start and column != last) { fail Damaged {} }
    batches.push(Batch {
      records: Span { start, end },
      set_bits: set_bits[column / 64][column % 64],
    })

    start = end
  }

  // No index is saved in such a state, and later records would inherit it.
  limit = saved.settings.bit_limit(saved.settings.max_fill_percent)
  if not batches[last].keeps_to(limit) { fail Damaged {} }
  if not marking.end_by(saved.marked, saved.ends[last]) { fail Damaged {} }

  bits = saved.tiles.last_items(tile_size).load_le64s(word => Bit((word >> (last % 64)) & 1))
  prove every row in 0..height {
    (bits[row] == 1) == layout.has(saved.tiles, height, row, last)
  }

  grid = Grid.read(saved.tiles, height, last)
  prove every column in 0..last { batches[column].set_bits == grid.count_set(column) } by {
    // The grid has the saved bits, so it has their counts.
    count_same(
      range_list(0, height),
      row => grid.has(row, column),
      row => layout.has(saved.tiles, height, row, column),
    )
  }

  bands = Bands.of(saved.settings, batches)
  Index {
    settings: saved.settings,
    batches,
    is_partly_forgotten: saved.is_partly_forgotten,
    grid,
    open: Signature.of(saved.settings, bits),
    marking: Marking.of(saved.marked),
    bands,
    bit_limit: limit,
  }
}

// Whether these are the undamaged bytes of an index. It leaves out a reader that runs out of
// memory.
spec fn holds(saved: [u8], index: Index) -> Bool {
  opaque
  if formats.unwrap(saved) returns body { body is some(fields) and stands_for(fields, index) }
}

spec fn stands_for(saved: SavedIndex, index: Index) -> Bool {
  saved.settings == index.settings
    and saved.first == index.first_kept()
    and saved.is_partly_forgotten == index.is_partly_forgotten
    and saved.ends.size == index.batches.size
    and (every at, batch in index.batches { saved.ends[at] == batch.records.end })
    and saved.marked == index.marking.histories
    and saved_tiles.has_bits(saved.tiles, index.grid, index.open.bits)
}
