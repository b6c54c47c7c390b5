// Combines sparse neighbors, by taking columns out of the grid and laying them down again.

import ./batch { Batch }
import ./grid { Grid }

// Joins each of `batches[first + 1..end]` to the batch before it, if their signatures together
// have at most `limit` bits set. The grid has a column for each batch.
pub fn combine(edit batches: List<Batch>, edit grid: Grid, first: Size, end: Size, limit: Size) {
  require first < end < batches.size, batches.size == grid.last + 1

  source = grid.columns_from(first)
  later = batches.split_off(first + 1)
  grid.rewind(first)
  grid.merge(source, first)

  for offset, batch in later {
    column = first + 1 + offset
    together = if column < end { some(grid.count_merged(source, column)) } else { none }
    if together is some(set_bits) and set_bits <= limit {
      edit previous = batches[batches.size - 1]
      previous.records.end = batch.records.end
      previous.set_bits = set_bits
    } else {
      batches.push(batch)
      grid.add_column()
    }

    grid.merge(source, column)
  }
}
