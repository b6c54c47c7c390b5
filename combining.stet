// Combines sparse neighbors, by taking columns out of the grid and laying them down again.

import ./batch { Batch, cover_stream }
import ./grid { Grid }

// Whether a bit is set in the signature of whichever batch holds the record.
pub spec fn is_set_for(batches: [Batch], grid: Grid, record: Int, row: Int) -> Bool {
  every column, batch in batches {
    if batch.records.has(record) { grid.has(row, column) }
  }
}

// Joins each of `batches[first + 1..end]` to the batch before it, if their signatures together
// have at most `limit` bits set. The grid has a column for each batch.
pub fn combine(edit batches: List<Batch>, edit grid: Grid, first: Size, end: Size, limit: Size) {
  require first < end < batches.size, batches.size == grid.last + 1
  proved require cover_stream(batches)
  claim cover_stream(batches) and batches.size == grid.last + 1 and batches.size <= old batches.size
  claim grid.height() == old grid.height()
  claim batches[batches.size - 1] == (old batches)[old batches.size - 1]
  claim every record: Int {
    every row: Int {
      if is_set_for(old batches, old grid, record, row) { is_set_for(batches, grid, record, row) }
    }
  }

  source = grid.columns_from(first)
  later = batches.split_off(first + 1)
  grid.rewind(first)
  grid.merge(source, first)

  for offset, batch in later {
    invariant cover_stream(batches)
      and batches.size == grid.last + 1
      and batches.size <= first + 1 + offset
    invariant batches[batches.size - 1].records.end == (old batches)[first + offset].records.end
    invariant batches[batches.size - 1].records.start <= (old batches)[first + offset].records.start
    invariant if first + offset >= end {
      batches[batches.size - 1] == (old batches)[first + offset]
    }

    // Each record that's been laid down again has kept its bits.
    invariant every record: Int {
      every row: Int {
        if is_set_for(old batches, old grid, record, row) { is_set_for(batches, grid, record, row) }
      }
    }

    column = first + 1 + offset
    together = if column < end { some(grid.count_merged(source, column)) } else { none }
    if together is some(set_bits) and set_bits <= limit {
      edit previous = batches[batches.size - 1]
      previous.records.end = batch.records.end
      previous.set_bits = set_bits
    } else {
      batches.push(batch)
      grid.add_column()
    }

    grid.merge(source, column)
  }
}
