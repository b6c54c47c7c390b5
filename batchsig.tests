import ./helpers { bounds, found, terms }

// A batch holds ten different terms, as long as no two share a bit, and 10 to 20 don't.
const ten_terms = Settings { signature_bits: 1000, bits_per_term: 1, max_fill_percent: 1 }

expect Set.of(terms(10, 21).map(term => ten_terms.row(term, 0))).size == 11

test "records are numbered in order, even those with no terms" {
  var index = Index.new()
  expect index.record_count() == 0
  expect index.add([7]) == 0 and index.add([]) == 1 and index.add([7, 7]) == 2
  expect index.batches == [Batch { records: Span { start: 0, end: 3 }, set_bits: 8 }]
}

test "a batch may fill to its limit, and the record that would pass it starts the next" {
  var index = Index.new(ten_terms)
  index.add(terms(10, 16))
  index.add(terms(16, 20))
  expect bounds(index) == [(0, 2)] and index.batches[0].set_bits == 10
  index.add(terms(19, 21))
  expect bounds(index) == [(0, 2), (2, 3)] and index.batches[1].set_bits == 2
}

test "repeated terms take no more room" {
  var index = Index.new(ten_terms)
  index.add(terms(10, 19))
  index.add(List.filled(50, u64(19)))
  for _ in 0..100 { index.add(terms(10, 20)) }
  expect bounds(index) == [(0, 102)]
}

test "a record that's too large for any batch gets one to itself" {
  var index = Index.new(ten_terms)
  index.add([1])
  index.add(terms(0, 50))
  index.add([1])
  expect bounds(index) == [(0, 1), (1, 2), (2, 3)]
}

test "sealing never leaves an empty batch behind" {
  var index = Index.new()
  index.seal()
  index.add([])
  index.seal()
  index.seal()
  expect bounds(index) == [(0, 1), (1, 1)]
}

// Makes an index with one sealed batch for each record.
fn one_batch_each(records: [List<u64>], settings: Settings = Settings {}) -> Index {
  var index = Index.new(settings)
  for record in records {
    index.add(record)
    index.seal()
  }

  index
}

test "a search needs all of the required terms, and one of each group of alternatives" {
  index = one_batch_each([[1, 2], [1, 3], [2, 3], [1, 4]])
  expect found(index, [1]) == [(0, 1), (1, 2), (3, 4)]
  expect found(index, [1, 3]) == [(1, 2)]
  expect found(index, [], [[2, 4]]) == [(0, 1), (2, 3), (3, 4)]
  expect found(index, [1], [[2, 4]]) == [(0, 1), (3, 4)]
  expect found(index, [], [[1, 2], [3, 5]]) == [(1, 2), (2, 3)]
  expect found(index, [5]) == []
}

test "the open batch is searched with the sealed ones" {
  var index = one_batch_each([[1], [2]])
  index.add([1])
  expect found(index, [1]) == [(0, 1), (2, 3)]
}

test "the empty query finds every record, and an empty group finds none" {
  index = one_batch_each([[1], []])
  expect found(index, []) == [(0, 1), (1, 2)]
  expect found(index, [], [[]]) == []
  expect found(Index.new(), []) == []
}

test "one search covers thousands of batches" {
  records: List<List<u64>> = List.filled_by(3000, n => [u64(n % 1000)])
  index = one_batch_each(records, Settings { signature_bits: 512 })
  expect found(index, [63]) == [(63, 64), (1063, 1064), (2063, 2064)]
  expect found(index, [999]) == [(999, 1000), (1999, 2000), (2999, 3000)]
}

test "sparse neighbors are combined as far as they fit, and their records are still found" {
  var index = one_batch_each([terms(10, 15), terms(13, 20), [20], [10]], ten_terms)
  expect index.combine(before: 4) == 2
  expect bounds(index) == [(0, 2), (2, 4), (4, 4)]
  expect found(index, [19]) == [(0, 2)]
  expect found(index, [10]) == [(0, 2), (2, 4)]
  expect index.combine(before: 4) == 0
  expect index.combine(before: 4, max_fill_percent: 2) == 1
}

test "only batches that lie wholly in the range are combined" {
  var index = Index.new()
  for record in 0..10 {
    index.add([1])
    if record % 2 == 1 { index.seal() }
  }

  expect index.combine(before: 7, from: 1) == 1
  expect bounds(index) == [(0, 2), (2, 6), (6, 8), (8, 10), (10, 10)]
}

test "the open batch is never combined, and goes on filling afterward" {
  var index = one_batch_each(List.filled_by(200, n => [u64(n)]))
  index.add([500])
  expect index.combine(before: Int.max_value(), from: Int.min_value()) == 199
  expect index.add([501]) == 201
  expect found(index, [500, 501]) == [(200, 202)]
  expect found(index, [0, 199]) == [(0, 200)]
}

test "marked terms are listed once each, in ascending order" {
  var index = Index.new()
  for term in [9, u64.max_value(), 8, 9, 0, 5] { index.mark(term) }
  index.add([1])
  for term in [5, 5, 6] { index.unmark(u64(term)) }
  expect index.marked_terms() == [0, 8, 9, u64.max_value()]
}

test "marking and unmarking seal no batch, and change no signature" {
  var index = Index.new()
  index.add([1, 9])
  before = copy index.batches
  index.mark(9)
  expect index.batches == before
  index.unmark(9)
  expect index.batches == before
}

test "a pair sets as many bits as a term, and has no order" {
  var index = Index.new()
  index.mark(9)
  index.add([9, 9])
  expect index.batches[0].set_bits == 8
  index.add([9, 1])
  expect index.batches[0].set_bits == 24
  index.mark(1)
  index.add([1, 9])
  expect index.batches[0].set_bits == 24
}

test "pairs count toward crowding, so they can give a record a batch to itself" {
  is_marked = each(false, true)
  var index = Index.new()
  if is_marked { index.mark(9) }
  index.add([1])
  index.add([u64(9)] + terms(1000, 3000))
  index.add([2])
  expect bounds(index) == if is_marked { [(0, 1), (1, 2), (2, 3)] } else { [(0, 3)] }
}
