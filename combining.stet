// Combines sparse neighbors, by taking columns out of the grid and laying them down again.

import masks { Lane64 }
import ./batch { Batch, Span, cover_stream }
import ./grid { Grid }
import ./sheet { Sheet }

// Whether a bit is set in the signature of whichever batch holds the record.
pub spec fn is_set_for(batches: [Batch], grid: Grid, record: Int, row: Int) -> Bool {
  every column, batch in batches {
    if batch.records.has(record) { grid.has(row, column) }
  }
}

// Whether each sealed batch's `set_bits` is the number that its column has.
pub spec fn has_true_counts(batches: [Batch], grid: Grid) -> Bool {
  grid.width <= batches.size
    and every column in 0..grid.width { batches[column].set_bits == grid.count_set(column) }
}

// Whether a bit is set in the signature of some batch that lies within the span.
pub spec fn is_set_within(batches: [Batch], grid: Grid, span: Span, row: Int) -> Bool {
  any column, batch in batches {
    span.start <= batch.records.start and batch.records.end <= span.end and grid.has(row, column)
  }
}

// Whether a span's edges cut none of the batches in two.
pub spec fn splits_none(span: Span, batches: [Batch]) -> Bool {
  every batch in batches {
    not (batch.records.start < span.start < batch.records.end)
      and not (batch.records.start < span.end < batch.records.end)
  }
}

// Whether a batch is one of these, or is made from `batches[first..end]` and within the limit.
pub spec fn is_allowed(batch: Batch, batches: [Batch], first: Int, end: Int, limit: Int) -> Bool {
  require 0 <= first < end <= batches.size

  batches.has(batch)
    or (batch.set_bits <= limit
      and batches[first].records.start <= batch.records.start
      and batch.records.end <= batches[end - 1].records.end)
}

// Joins each of `batches[first + 1..end]` to the batch before it, if their signatures together
// have at most `limit` bits set. The grid has a column for each batch but the last.
pub fn combine(edit batches: List<Batch>, edit grid: Grid, first: Size, end: Size, limit: Size) {
  require first < end < batches.size, batches.size == grid.width + 1
  proved require cover_stream(batches), has_true_counts(batches, grid)
  claim cover_stream(batches) and batches.size == grid.width + 1
  claim first < batches.size <= old batches.size and grid.height() == old grid.height()
  claim batches[0].records.start == (old batches)[0].records.start
  claim batches[batches.size - 1] == (old batches)[old batches.size - 1]
  claim every record: Int {
    every row: Int {
      if is_set_for(old batches, old grid, record, row) { is_set_for(batches, grid, record, row) }
    }
  }

  claim every column, batch in batches {
    every row: Int {
      if grid.has(row, column) { is_set_within(old batches, old grid, batch.records, row) }
    }
  }

  claim has_true_counts(batches, grid)
  claim every at in 0..first { batches[at] == (old batches)[at] }
  claim every batch in batches { is_allowed(batch, old batches, first, end, limit) }
  claim every batch in batches { splits_none(batch.records, old batches) }
  claim every column in first + 1..grid.width {
    if batches[column].records.end <= (old batches)[end - 1].records.end {
      grid.count_joined(column) > limit
    }
  }

  // The columns are read and laid down a tile at a time, from the start of the one that has
  // `first`.
  start = first / 64 * 64
  var tiles = grid.split_off(first / 64)
  var source = Sheet.of(tiles.next())
  var output = Output.new(replace(edit grid, Grid.new(0)), source, 0)
  later = batches.split_off(start + 1)
  prove every c in 0..=start { output.count_set(c) == (old grid).count_set(c) } by {
    counts_alike(output, c, old grid, c)
  }

  for offset, batch in later[..later.size - 1] {
    invariant cover_stream(batches) and batches.size == output.width()
    invariant batches[0].records.start == (old batches)[0].records.start
    invariant min(first, start + offset) < batches.size <= start + 1 + offset
    invariant batches[batches.size - 1].records.end == (old batches)[start + offset].records.end
    invariant batches[batches.size - 1].records.start <= (old batches)[start + offset].records.start
    invariant output.height() == old grid.height()
      and source.height == old grid.height()
      and tiles.height == old grid.height()

    // `source` has the latest column that was read, and `tiles` those after it.
    invariant tiles.size() == old grid.width / 64 - (start + offset) / 64
    invariant every row in 0..old grid.height() {
      every c in start + offset..old grid.width {
        at = c / 64 - (start + offset) / 64
        (old grid).has(row, c)
          == if at == 0 {
            source.has(row, c % 64)
          } else {
            has_bit(tiles.word(row, at - 1), c % 64)
          }
      }
    }

    // Each record that's been laid down again has kept its bits.
    invariant every record: Int {
      every row: Int {
        if is_set_for(old batches, old grid, record, row) {
          every c, laid in batches {
            if laid.records.has(record) { output.has(row, c) }
          }
        }
      }
    }

    // No batch has gained any other bits, or is miscounted or overcrowded.
    invariant every c, laid in batches {
      every row in 0..output.height() {
        if output.has(row, c) { is_set_within(old batches, old grid, laid.records, row) }
      }
    }

    invariant every c, laid in batches { laid.set_bits == output.count_set(c) }
    invariant every at in 0..min(first, batches.size) { batches[at] == (old batches)[at] }
    invariant every laid in batches { is_allowed(laid, old batches, first, end, limit) }
    invariant every laid in batches { splits_none(laid.records, old batches) }
    invariant if start + offset >= first {
      (old batches)[first].records.start <= batches[batches.size - 1].records.start
    }

    // Neighbors that didn't fit together still don't, since a column only gains bits.
    invariant every c in first + 1..batches.size {
      if batches[c].records.end <= (old batches)[end - 1].records.end {
        output.count_joined(c) > limit
      }
    }

    column = start + 1 + offset
    if column % 64 == 0 { source = Sheet.of(tiles.next()) }

    spec earlier = output
    together = if first < column < end {
      some(output.count_merged(source, column % 64))
    } else {
      none
    }

    if together is some(set_bits) and set_bits <= limit {
      edit previous = batches[batches.size - 1]
      previous.records.end = batch.records.end
      previous.set_bits = set_bits
    } else {
      batches.push(batch)
      output.add_column()
    }

    output.merge(source, column % 64)
    prove every row in 0..output.height() {
      source.has(row, column % 64) == (old grid).has(row, column)
    }

    proof if output.width() > earlier.width() {
      counts_alike(output, output.width() - 1, old grid, column)
      pair_was_counted(output, earlier, source, column % 64)
    }
  }

  batches.push(later[later.size - 1])
  grid = output.finish()
}

// A grid that's being laid down. Its last tile is kept upright, and has `count` columns so far.
type Output { grid: Grid, sheet: Sheet, count: Int where 1 <= it <= 64 }
  claim @grid.width % 64 == 0 and @sheet.height == @grid.height()
  // The rest are blank.
  claim every r in 0..@sheet.height {
    every c in @count..64 { not @sheet.has(r, c) }
  }

spec fn Output.width(self) -> Int { @grid.width + @count }

spec fn Output.height(self) -> Int { @grid.height() }

spec fn Output.has(self, row: Int, column: Int) -> Bool {
  if column < @grid.width {
    @grid.has(row, column)
  } else {
    column < @width() and @sheet.has(row, column % 64)
  }
}

spec fn Output.count_set(self, column: Int) -> Int {
  opaque
  range_list(0, @height()).count(row => @has(row, column))
}

spec fn Output.count_joined(self, column: Int) -> Int {
  opaque
  range_list(0, @height()).count(row => @has(row, column - 1) or @has(row, column))
}

proof fn counts_alike(output: Output, column: Int, grid: Grid, from: Int) {
  require output.height() == grid.height()
  require every row in 0..grid.height() { output.has(row, column) == grid.has(row, from) }
  claim output.count_set(column) == grid.count_set(from)
}

// A new column and the one before it have the bits that merging them would have left.
proof fn pair_was_counted(output: Output, earlier: Output, source: Sheet, from: Int) {
  require output.height() == earlier.height()
  require every row in 0..output.height() {
    output.has(row, earlier.width() - 1) == earlier.has(row, earlier.width() - 1)
      and output.has(row, earlier.width()) == source.has(row, from)
  }

  claim output.count_joined(earlier.width()) == earlier.count_with(source, from)
}

// Starts with one of the source's columns after the grid's.
fn Output.new(take grid: Grid, source: Sheet, from: Lane64) -> Output {
  require grid.width % 64 == 0, source.height == grid.height()
  claim result.width() == grid.width + 1 and result.height() == grid.height()
  claim every r in 0..grid.height() {
    every c in 0..=grid.width {
      result.has(r, c) == (grid.has(r, c) or (c == grid.width and source.has(r, from)))
    }
  }

  var sheet = Sheet.blank(source.height)
  sheet.merge(0, source, from)
  Output { grid, sheet, count: 1 }
}

fn Output.add_column(edit self) {
  proved require @width() <= Size.largest()
  claim @width() == old @width() + 1 and @height() == old @height()
  claim every r in 0..@height() {
    every c in 0..@width() { @has(r, c) == (c < old @width() and (old self).has(r, c)) }
  }

  claim every c in 0..old @width() { @count_set(c) == (old self).count_set(c) }
  claim every c in 1..old @width() { @count_joined(c) == (old self).count_joined(c) }

  if @count < 64 {
    @count += 1
  } else {
    full = replace(edit @sheet, Sheet.blank(@grid.height()))
    @grid.push_tile(full.into_tile(), 64)
    @count = 1
  }
}

// Sets in the last column every bit that's set in one of the source's.
fn Output.merge(edit self, source: Sheet, from: Lane64) {
  proved require source.height == @height()
  claim @width() == old @width() and @height() == old @height()
  claim every r in 0..@height() {
    every c in 0..@width() {
      @has(r, c) == ((old self).has(r, c) or (c == @width() - 1 and source.has(r, from)))
    }
  }

  claim every c in 0..@width() - 1 { @count_set(c) == (old self).count_set(c) }
  claim @count_set(@width() - 1) == (old self).count_with(source, from)
  claim every c in 1..@width() { @count_joined(c) >= (old self).count_joined(c) }

  @sheet.merge(@count - 1, source, from)
}

// Counts the bits that the last column would have after that merge.
fn Output.count_merged(self, source: Sheet, from: Lane64) -> Size {
  proved require source.height == @height()
  claim result == @count_with(source, from)

  @sheet.count_merged(@count - 1, source, from)
}

spec fn Output.count_with(self, source: Sheet, from: Int) -> Int {
  range_list(0, @height()).count(row => @has(row, @width() - 1) or source.has(row, from))
}

fn Output.finish(take self) -> Grid {
  proved require @width() <= Size.largest()
  claim result.width == @width() and result.height() == @height()
  claim every r in 0..@height() {
    every c in 0..@width() { result.has(r, c) == @has(r, c) }
  }

  claim every c in 0..@width() { result.count_set(c) == @count_set(c) }
  claim every c in 1..@width() { result.count_joined(c) == @count_joined(c) }

  Output { grid, sheet, count } = take self
  var finished = take grid
  finished.push_tile(sheet.into_tile(), count)
  finished
}
