// The part of a search that goes by terms alone. pairing.stet has the rest.

part of batchsig

// Returns a mask of the batches to search. An empty open one has nothing to read, even for the
// empty query.
inline fn Index.columns_with_records(self) -> List<u64> {
  claim result.size == @grid.mask_size()
  claim every column: Int {
    mask.has(result, column)
      == (0 <= column < @batches.size and @batches[column].records.size() > 0)
  }

  mask.first_columns(@batches.size - Int(@open_batch().records.size() == 0), @grid.mask_size())
}

// Takes out of `found` the batches that seem to lack all the terms of some clause, and returns what
// it learned about each clause.
inline fn Index.narrow_by_terms(self, asked: [List<u64>], edit found: [u64]) -> List<Clause<u64>> {
  proved require found.size == @grid.mask_size()
  claim every clause in result { clause.passed.size == found.size }
  claim every column: Int {
    mask.has(found, column) == (mask.has(old found, column) and @seems_to_meet(column, asked))
  }

  var clauses = List<Clause<u64>>()
  for at, terms in asked {
    invariant every column: Int {
      mask.has(found, column)
        == (mask.has(old found, column) and @seems_to_meet(column, asked[..at]))
    }

    passed = @columns_with_any(terms)
    mask.intersect(edit found, passed)
    clauses.push(Clause { members: terms, passed })
  }

  clauses
}

// Returns a mask of the batches that seem to have at least one of the terms.
fn Index.columns_with_any(self, terms: [u64]) -> List<u64> {
  claim result.size == @grid.mask_size()
  claim every column: Int {
    mask.has(result, column)
      == (0 <= column < @batches.size and any term in terms { @seems_to_have(column, term) })
  }

  var found = List.filled(@grid.mask_size(), u64(0))
  for at, term in terms {
    invariant every column: Int {
      mask.has(found, column)
        == (0 <= column < @grid.width and any done in terms[..at] { @seems_to_have(column, done) })
    }

    @grid.find(@settings.rows(term), edit found)
  }

  if terms.any(term => @open.has_term(term)) {
    found[@grid.width / 64] |= u64(1) << (@grid.width % 64)
  }

  found
}
