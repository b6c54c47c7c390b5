part of saving

import ../formats

proof fn saves_counts(
  index: SavedIndex,
  batches: [Batch],
  grid: Grid,
  open: Signature,
  marked: Histories,
) {
  require fit_together(batches, grid, open, marked), has_parts(index, batches, grid, open, marked)
  claim every column, batch in batches {
    batch.set_bits == index.count_set(column) and batch.records.start == index.start(column)
  }

  prove every column in 0..grid.width { grid.count_set(column) == index.count_set(column) }
}

proof fn saves_soundly(
  saved: [u8],
  batches: [Batch],
  grid: Grid,
  open: Signature,
  marked: Histories,
) {
  require formats.is_readable(saved)
  require fit_together(batches, grid, open, marked), holds(saved, batches, grid, open, marked)
  claim formats.unwrap(saved) is some(index) and index.is_sound()

  if formats.unwrap(saved) is some(index) { saves_counts(index, batches, grid, open, marked) }
}

// The same bytes can't hold two different indexes.
pub proof fn holds_one(
  saved: [u8],
  batches: [Batch],
  grid: Grid,
  open: Signature,
  marked: Histories,
  other_batches: [Batch],
  other_grid: Grid,
  other_open: Signature,
  other_marked: Histories,
) {
  require formats.is_readable(saved)
  require fit_together(batches, grid, open, marked), holds(saved, batches, grid, open, marked)
  require fit_together(other_batches, other_grid, other_open, other_marked)
  require holds(saved, other_batches, other_grid, other_open, other_marked)
  claim batches == other_batches and open.settings == other_open.settings
  claim open.bits == other_open.bits and marked == other_marked
  claim every row: Int {
    every column: Int { grid.has(row, column) == other_grid.has(row, column) }
  }

  if formats.unwrap(saved) is some(index) {
    saves_counts(index, batches, grid, open, marked)
    saves_counts(index, other_batches, other_grid, other_open, other_marked)
  }
}
