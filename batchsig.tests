// A batch holds ten different terms, as long as no two share a bit, and 10 to 20 don't.
const ten_terms = Settings { signature_bits: 1000, bits_per_term: 1, max_fill_percent: 1 }

fn terms(from: Int, to: Int) -> List<u64> { List.filled_by(to - from, n => u64(from + n)) }

expect Set.of(terms(10, 21).map(term => ten_terms.row(term, 0))).size == 11

fn bounds(spans: [Span]) -> List<(Int, Int)> { spans.map(span => (Int(span.start), Int(span.end))) }

fn Index.bounds(self) -> List<(Int, Int)> { bounds(@batches.map(batch => batch.records)) }

test "records are numbered in order, even those with no terms" {
  var index = Index.new()
  expect index.record_count() == 0
  expect index.add([7]) == 0 and index.add([]) == 1 and index.add([7, 7]) == 2
  expect index.batches == [Batch { records: Span { start: 0, end: 3 }, set_bits: 8 }]
}

test "a batch may fill to its limit, and the record that would pass it starts the next" {
  var index = Index.new(ten_terms)
  index.add(terms(10, 16))
  index.add(terms(16, 20))
  expect index.bounds() == [(0, 2)] and index.batches[0].set_bits == 10
  index.add(terms(19, 21))
  expect index.bounds() == [(0, 2), (2, 3)] and index.batches[1].set_bits == 2
}

test "repeated terms take no more room" {
  var index = Index.new(ten_terms)
  index.add(terms(10, 19))
  index.add(List.filled(50, u64(19)))
  for _ in 0..100 { index.add(terms(10, 20)) }
  expect index.bounds() == [(0, 102)]
}

test "a record that's too large for any batch gets one to itself" {
  var index = Index.new(ten_terms)
  index.add([1])
  index.add(terms(0, 50))
  index.add([1])
  expect index.bounds() == [(0, 1), (1, 2), (2, 3)]
}

test "sealing never leaves an empty batch behind" {
  var index = Index.new()
  index.seal()
  index.add([])
  index.seal()
  index.seal()
  expect index.bounds() == [(0, 1), (1, 1)]
}
