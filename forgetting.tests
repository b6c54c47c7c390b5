// Small cases of forgetting, at the default settings.

import ./batchsig { Index, Leads, Query, Settings }
import ./helpers { Step, bounds, found, index_of, marked_after_one, partly_forgotten_while_open }

fn three_batches() -> Index {
  index_of([:add([1]), :add([2]), :seal, :add([1]), :add([3]), :seal, :add([1]), :add([2])])
}

test "a batch whose records are all forgotten is gone, and the rest keep their numbers" {
  var index = three_batches()
  expect index.first_kept() == 0 and index.forget(before: 2) == 2
  expect index.first_kept() == 2 and index.record_count() == 6
  expect bounds(index) == [(2, 4), (4, 6)]
  expect found(index, [1]) == [(2, 4), (4, 6)] and found(index, [2]) == [(4, 6)]
}

test "a number at or below the first kept record does nothing" {
  var index = three_batches()
  index.forget(before: 2)
  saved = index.to_bytes()
  for before in [2, 1, 0, -5, Int.min_value()] {
    expect index.forget(before) == 0 and index.to_bytes() == saved
  }

  expect index.forget(before: 4) == 2
  expect index.add([3]) == 6 and found(index, [3]) == [(4, 7)]
}

test "a number past the end forgets just the records so far" {
  var index = index_of([:add([1]), :add([2])])
  if each(true, false) { index.seal() }
  expect index.forget(before: each(100, Int.max_value())) == 2 and index.first_kept() == 2
  expect index.search(Query {}) == Leads { spans: [], false_leads: 0.0 }
  if each(false, true) { index = Index.from_bytes(index.to_bytes()) }
  expect index.add([1]) == 2
  expect found(index, [1]) == [(2, 3)] and found(index, [2]) == []
}

test "a forgotten batch isn't combined" {
  var index = index_of([:add([1]), :seal, :add([2]), :seal, :add([3]), :seal, :add([4])])
  index.forget(before: 1)
  expect index.combine(before: 3, from: 0) == 1 and bounds(index) == [(1, 3), (3, 4)]
  expect found(index, [1]) == [] and found(index, [2]) == [(1, 3)]
}

test "a batch that's partly forgotten starts at the first kept record, and keeps its signature" {
  var index = three_batches()
  expect index.forget(before: 1) == 1 and bounds(index) == [(1, 2), (2, 4), (4, 6)]
  expect found(index, [2]) == [(1, 2), (4, 6)] and found(index, [1]) == bounds(index)
  expect index.combine(before: 4) == 0
  expect found(Index.from_bytes(index.to_bytes()), [2]) == [(1, 2), (4, 6)]
}

test "an open batch that's partly forgotten goes on filling" {
  var index = three_batches()
  expect index.forget(before: 5) == 5 and index.add([3]) == 6
  expect bounds(index) == [(5, 7)]
  expect found(index, [2]) == [(5, 7)] and found(index, [3]) == [(5, 7)]
}

test "combining leaves a partly forgotten batch alone, and combines the others" {
  var index = partly_forgotten_while_open()
  if each(true, false) { index = Index.from_bytes(index.to_bytes()) }
  expect index.combine(before: 5, from: 0) == 1
  expect bounds(index) == [(1, 3), (3, 5), (5, 6), (6, 6)] and found(index, [1]) == [(1, 3)]
  index.forget(before: 3)
  expect index.combine(before: 6, from: 0) == 1
  expect bounds(index) == [(3, 6), (6, 6)] and found(index, [1]) == []
}

test "a combined batch can be partly forgotten too" {
  var index = index_of([:add([1]), :seal, :add([2]), :seal, :add([3]), :seal, :add([4]), :seal])
  expect index.combine(before: 2, from: 0) == 1
  expect index.forget(before: 1) == 1 and index.forget(before: 1) == 0
  expect index.combine(before: 4, from: 0) == 1 and bounds(index) == [(1, 2), (2, 4), (4, 4)]
  expect found(index, [1]) == [(1, 2)]
  index.forget(before: 2)
  index.add([5])
  index.seal()
  expect index.combine(before: 5, from: 0) == 1 and bounds(index) == [(2, 5), (5, 5)]
  expect found(index, [1]) == []
}

test "a saved index remembers what was forgotten, and marked terms stay marked" {
  var index = marked_after_one()
  expect found(index, [1, 9]) == [(0, 1), (3, 4)]
  index.forget(before: 1)
  loaded = Index.from_bytes(index.to_bytes())
  expect loaded.first_kept() == 1 and loaded.marked_terms() == [9]
  expect found(loaded, [1, 9]) == [(3, 4)] and found(loaded, [9]) == [(1, 3), (3, 4)]
}

test "a batch is paired once the records from before its mark are forgotten" {
  late: List<Step> = [:add([1]), :mark(9), :add([1]), :add([2, 9])]
  after: List<Step> =
    each([], [:unmark(9)], [:unmark(9), :seal, :add([3])], [:unmark(9), :mark(9), :add([3])])

  var index = index_of(late + after)
  if each(false, true) { index = Index.from_bytes(index.to_bytes()) }
  expect found(index, [1, 9]).size == 1
  index.forget(before: 1)
  expect found(index, [1, 9]) == [] and found(index, [2, 9]).size == 1
}

test "a mark that covers neither end of a batch isn't saved" {
  index = index_of([:add([1]), :mark(9), :add([2]), :unmark(9), :add([3])])
  expect index.to_bytes() == index_of([:add([1]), :add([2]), :add([3])]).to_bytes()
}

// Numbers from 256 to 65,535 are all saved in as many bytes, so the sizes can be compared.
test "an index that keeps a fixed number of records stops growing, though marks come and go" {
  per_batch = each(1, 7, 1 << 40)
  var index = Index.new(Settings { signature_bits: 512, bits_per_term: 2 }), sizes = List<Size>()
  for record in 0..14_000 {
    if record % 20 == 0 {
      index.unmark(u64(record + 980))
      index.mark(u64(record + 1000))
    }

    if record % 10 < 5 { index.mark(9) } else { index.unmark(9) }
    index.add([u64(record % 3)])
    if (record + 1) % per_batch == 0 { index.seal() }
    index.forget(before: record - 100)
    if (record + 1) % 1400 == 0 { sizes.push(index.to_bytes().size) }
  }

  expect sizes == List.filled(10, sizes[0])
}
