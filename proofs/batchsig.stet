part of batchsig

proof fn one_more_record(settings: Settings, stream: [List<u64>], span: Span, longer: Span) {
  require longer.start == span.start, longer.end == span.end + 1, span.end < stream.size
  claim every row in 0..settings.signature_bits {
    is_set_by(settings, stream, longer, row)
      == (is_set_by(settings, stream, span, row) or settings.sets(stream[span.end], row))
  }
}

// If combining loses no bit and makes none up, each signature is still that of its records.
proof fn combined_follows(before: Index, after: Index, stream: [List<u64>]) {
  require before.follows(stream), after.settings == before.settings
  require after.open_batch() == before.open_batch(), after.open.marks == before.open.marks
  require every record: Int {
    every row: Int {
      if combining.is_set_for(before.batches, before.grid, record, row) {
        combining.is_set_for(after.batches, after.grid, record, row)
      }
    }
  }

  require every column, batch in after.batches {
    every row: Int {
      if after.grid.has(row, column) {
        combining.is_set_within(before.batches, before.grid, batch.records, row)
      }
    }
  }

  claim after.follows(stream)

  prove every column in 0..after.grid.width {
    every row in 0..after.settings.signature_bits {
      if after.grid.has(row, column) {
        is_set_by(after.settings, stream, after.batches[column].records, row)
      }
    }
  }

  prove every record in 0..before.open_batch().records.start {
    every row in 0..after.settings.signature_bits {
      if after.settings.sets(stream[record], row) {
        combining.is_set_for(after.batches, after.grid, record, row)
      }
    }
  } by {
    prove combining.is_set_for(before.batches, before.grid, record, row)
  }
}

internal proof fn count_follows(index: Index, stream: [List<u64>], column: Int) {
  require index.follows(stream), 0 <= column < index.batches.size

  spec rows = range_list(0, index.settings.signature_bits)
  spec batch = index.batches[column]
  claim batch.set_bits == rows.count(row => is_set_by(index.settings, stream, batch.records, row))

  prove batch.set_bits == rows.count(row => index.has_bit(row, column))
  count_same(
    rows,
    row => index.has_bit(row, column),
    row => is_set_by(index.settings, stream, batch.records, row),
  )
}
