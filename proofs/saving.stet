part of batchsig

proof fn saves_counts(saved: SavedIndex, index: Index) {
  require stands_for(saved, index)
  claim every column, batch in index.batches {
    batch.set_bits == saved.count_set(column) and batch.records.start == saved.start(column)
  }

  prove every column in 0..index.grid.width {
    index.grid.count_set(column) == saved.count_set(column)
  }
}

proof fn saves_soundly(saved: [u8], index: Index) {
  require formats.is_readable(saved), holds(saved, index)
  claim formats.unwrap(saved) is some(fields) and fields.is_sound()

  if formats.unwrap(saved) is some(fields) { saves_counts(fields, index) }
}

// The same bytes can't hold two different indexes.
proof fn holds_one(saved: [u8], index: Index, other: Index) {
  require formats.is_readable(saved), holds(saved, index), holds(saved, other)
  claim index.batches == other.batches and index.settings == other.settings
  claim index.open.bits == other.open.bits and index.marking.histories == other.marking.histories
  claim index.is_partly_forgotten == other.is_partly_forgotten
  claim every row: Int {
    every column: Int { index.grid.has(row, column) == other.grid.has(row, column) }
  }

  if formats.unwrap(saved) is some(fields) {
    saves_counts(fields, index)
    saves_counts(fields, other)
  }
}
