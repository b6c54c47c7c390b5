// Combines sparse neighbors, by taking columns out of the grid and laying them down again.

import ./batch { Batch }
import ./grid { Grid }
import ./sheet { Sheet }

// Joins each of `batches[first + 1..end]` to the batch before it, if their signatures together
// have at most `limit` bits set. The grid has a column for each batch but the last.
pub fn combine(edit batches: List<Batch>, edit grid: Grid, first: Size, end: Size, limit: Size) {
  require first < end < batches.size, batches.size == grid.width + 1

  (start, sealed) = (first / 64 * 64, grid.width)
  var tiles = grid.split_off(first / 64)
  var source = Sheet.blank(0), target = Sheet.blank(grid.height())
  var kept = start  // How many batches have been laid down.

  for column in start..sealed {
    if column % 64 == 0 { source = Sheet.of(tiles.next()) }

    batch = batches[column]
    if first < column < end {
      set_bits = target.count_merged((kept - 1) % 64, source, column % 64)
      if set_bits <= limit {
        edit previous = batches[kept - 1]
        previous.records.end = batch.records.end
        previous.set_bits = set_bits
        target.merge((kept - 1) % 64, source, column % 64)
        continue
      }
    }

    if kept == grid.width + 64 {
      grid.push_tile(replace(edit target, Sheet.blank(grid.height())).into_tile(), 64)
    }

    batches[kept] = batch
    target.merge(kept % 64, source, column % 64)
    kept += 1
  }

  grid.push_tile(target.into_tile(), kept - grid.width)
  batches.remove_range(kept, sealed)
}
