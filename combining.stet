// Combines sparse neighbors, by taking columns out of the grid and laying them down again.

import masks { Lane64 }
import ./batch { Batch, cover_stream }
import ./grid { Grid }
import ./sheet { Sheet }

// Whether a bit is set in the signature of whichever batch holds the record.
pub spec fn is_set_for(batches: [Batch], grid: Grid, record: Int, row: Int) -> Bool {
  every column, batch in batches {
    if batch.records.has(record) { grid.has(row, column) }
  }
}

// Joins each of `batches[first + 1..end]` to the batch before it, if their signatures together
// have at most `limit` bits set. The grid has a column for each batch but the last.
pub fn combine(edit batches: List<Batch>, edit grid: Grid, first: Size, end: Size, limit: Size) {
  require first < end < batches.size, batches.size == grid.width + 1
  proved require cover_stream(batches)
  claim cover_stream(batches) and batches.size == grid.width + 1
  claim first < batches.size <= old batches.size and grid.height() == old grid.height()
  claim batches[batches.size - 1] == (old batches)[old batches.size - 1]
  claim every record: Int {
    every row: Int {
      if is_set_for(old batches, old grid, record, row) { is_set_for(batches, grid, record, row) }
    }
  }

  // The columns are read and laid down a tile at a time, from the start of the one that has
  // `first`.
  start = first / 64 * 64
  var tiles = grid.split_off(first / 64)
  var source = Sheet.of(tiles.next())
  var output = Output.new(replace(edit grid, Grid.new(0)), source, 0)
  later = batches.split_off(start + 1)

  for offset, batch in later[..later.size - 1] {
    invariant cover_stream(batches) and batches.size == output.width()
    invariant min(first, start + offset) < batches.size <= start + 1 + offset
    invariant batches[batches.size - 1].records.end == (old batches)[start + offset].records.end
    invariant batches[batches.size - 1].records.start <= (old batches)[start + offset].records.start
    invariant output.height() == old grid.height()
      and source.height == old grid.height()
      and tiles.height == old grid.height()

    // `source` has the latest column that was read, and `tiles` those after it.
    invariant tiles.size() == old grid.width / 64 - (start + offset) / 64
    invariant every row in 0..old grid.height() {
      every c in start + offset..old grid.width {
        at = c / 64 - (start + offset) / 64
        (old grid).has(row, c)
          == if at == 0 {
            source.has(row, c % 64)
          } else {
            has_bit(tiles.word(row, at - 1), c % 64)
          }
      }
    }

    // Each record that's been laid down again has kept its bits.
    invariant every record: Int {
      every row: Int {
        if is_set_for(old batches, old grid, record, row) {
          every c, laid in batches {
            if laid.records.has(record) { output.has(row, c) }
          }
        }
      }
    }

    column = start + 1 + offset
    if column % 64 == 0 { source = Sheet.of(tiles.next()) }

    together = if first < column < end {
      some(output.count_merged(source, column % 64))
    } else {
      none
    }

    if together is some(set_bits) and set_bits <= limit {
      edit previous = batches[batches.size - 1]
      previous.records.end = batch.records.end
      previous.set_bits = set_bits
    } else {
      batches.push(batch)
      output.add_column()
    }

    output.merge(source, column % 64)
  }

  batches.push(later[later.size - 1])
  grid = output.finish()
}

// A grid that's being laid down. Its last tile is kept upright, and has `count` columns so far.
type Output { grid: Grid, sheet: Sheet, count: Int where 1 <= it <= 64 }
  claim @grid.width % 64 == 0 and @sheet.height == @grid.height()

spec fn Output.width(self) -> Int { @grid.width + @count }

spec fn Output.height(self) -> Int { @grid.height() }

spec fn Output.has(self, row: Int, column: Int) -> Bool {
  if column < @grid.width {
    @grid.has(row, column)
  } else {
    column < @width() and @sheet.has(row, column % 64)
  }
}

// Starts with one of the source's columns after the grid's.
fn Output.new(take grid: Grid, source: Sheet, from: Lane64) -> Output {
  require grid.width % 64 == 0, source.height == grid.height()
  claim result.width() == grid.width + 1 and result.height() == grid.height()
  claim every r in 0..grid.height() {
    every c in 0..=grid.width {
      if grid.has(r, c) or (c == grid.width and source.has(r, from)) { result.has(r, c) }
    }
  }

  var sheet = Sheet.blank(source.height)
  sheet.merge(0, source, from)
  Output { grid, sheet, count: 1 }
}

fn Output.add_column(edit self) {
  claim @width() == old @width() + 1 and @height() == old @height()
  claim every r in 0..@height() {
    every c in 0..old @width() { @has(r, c) == (old self).has(r, c) }
  }

  if @count < 64 {
    @count += 1
  } else {
    full = replace(edit @sheet, Sheet.blank(@grid.height()))
    @grid.push_tile(full.into_tile(), 64)
    @count = 1
  }
}

// Sets in the last column every bit that's set in one of the source's.
fn Output.merge(edit self, source: Sheet, from: Lane64) {
  proved require source.height == @height()
  claim @width() == old @width() and @height() == old @height()
  claim every r in 0..@height() {
    every c in 0..@width() {
      @has(r, c) == ((old self).has(r, c) or (c == @width() - 1 and source.has(r, from)))
    }
  }

  @sheet.merge(@count - 1, source, from)
}

// Counts the bits that the last column would have after that merge.
fn Output.count_merged(self, source: Sheet, from: Lane64) -> Size {
  proved require source.height == @height()

  @sheet.count_merged(@count - 1, source, from)
}

fn Output.finish(take self) -> Grid {
  claim result.width == @width() and result.height() == @height()
  claim every r in 0..@height() {
    every c in 0..@width() { result.has(r, c) == @has(r, c) }
  }

  Output { grid, sheet, count } = take self
  var finished = take grid
  finished.push_tile(sheet.into_tile(), count)
  finished
}
