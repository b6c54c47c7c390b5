part of saving

proof fn saves_counts(index: SavedIndex, batches: [Batch], grid: Grid, open: Signature) {
  require fit_together(batches, grid, open), index.has_parts(batches, grid, open)
  claim every column, batch in batches {
    batch.set_bits == index.count_set(column) and batch.records.start == index.start(column)
  }

  prove every column in 0..grid.width { grid.count_set(column) == index.count_set(column) }
}

proof fn saves_soundly(saved: [u8], batches: [Batch], grid: Grid, open: Signature) {
  require fit_together(batches, grid, open), holds(saved, batches, grid, open)
  claim unwrap(saved) is some(index) and index.is_sound()

  if unwrap(saved) is some(index) { saves_counts(index, batches, grid, open) }
}

// The same bytes can't hold two different indexes.
pub proof fn holds_one(
  saved: [u8],
  batches: [Batch],
  grid: Grid,
  open: Signature,
  other_batches: [Batch],
  other_grid: Grid,
  other_open: Signature,
) {
  require fit_together(batches, grid, open), holds(saved, batches, grid, open)
  require fit_together(other_batches, other_grid, other_open)
  require holds(saved, other_batches, other_grid, other_open)
  claim batches == other_batches and open.settings == other_open.settings
  claim open.marks == other_open.marks
  claim every row: Int {
    every column: Int { grid.has(row, column) == other_grid.has(row, column) }
  }

  if unwrap(saved) is some(index) {
    saves_counts(index, batches, grid, open)
    saves_counts(index, other_batches, other_grid, other_open)
  }
}
