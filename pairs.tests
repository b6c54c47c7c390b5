// Small searches with marks, at the default settings.

import ./batchsig { Index, Query }
import ./helpers { Step, apply, found, index_of }

test "a batch is passed over if a marked term never came with another that's required" {
  var index = index_of([:mark(9)]), unmarked = Index.new()
  steps: List<Step> = [
    :add([1, 9]),
    :add([2]),
    :seal,
    :add([1]),
    :add([2, 9]),
    :seal,
    :add([9, 1, 3, 9]),
  ]
  apply(edit index, steps)
  apply(edit unmarked, steps)
  expect found(index, [1, 9]) == [(0, 2), (4, 5)]
  expect found(unmarked, [1, 9]) == [(0, 2), (2, 4), (4, 5)]
  expect found(index, [1, 2]) == [(0, 2), (2, 4)]
  expect found(index, [9]) == [(0, 2), (2, 4), (4, 5)] and found(index, [9, 9]) == found(index, [9])
}

test "a group needs a term that goes together with one from each other group" {
  var index = index_of([:mark(9), :mark(8), :mark(9), :add([1, 8]), :add([2]), :seal])
  apply(edit index, [:add([1]), :add([3, 9]), :seal, :add([2, 9]), :add([8]), :seal])
  apply(edit index, [:add([1]), :add([7]), :add([3, 8]), :seal])
  expect index.marked_terms() == [8, 9]
  expect found(index, [1], [[8, 9]]) == [(0, 2)]
  expect found(index, [], [[1, 2], [8, 9]]) == [(0, 2), (4, 6)]
  expect found(index, [1], [[7, 9]]) == [(6, 9)]
  expect found(index, [9], [[9, 1]]) == [(2, 4), (4, 6)]
  expect found(index, [8, 9]) == []
}

test "one term of a group has to go with all the other groups" {
  index = index_of([:mark(8), :mark(9), :add([1, 2]), :add([1, 8]), :add([2, 9])])
  expect found(index, [1], [[8, 9]]) == [(0, 3)] and found(index, [2], [[8, 9]]) == [(0, 3)]
  expect found(index, [1, 2], [[8, 9]]) == []
}

// Of its five batches, 2..4, 4..6 and the open 8..10 are paired for 9.
fn marked_now_and_then() -> Index {
  var index =
    index_of([:add([1, 9]), :mark(9), :add([2, 9]), :seal, :add([1]), :add([2, 9]), :seal])
  apply(edit index, [:add([1]), :unmark(9), :mark(9), :add([2, 9]), :seal])
  apply(edit index, [:add([1]), :unmark(9), :add([2, 9]), :seal, :mark(9), :add([1]), :add([2, 9])])
  index
}

test "a batch is only paired for a term that was marked for each of its records" {
  expect found(marked_now_and_then(), [1, 9]) == [(0, 2), (6, 8)]
}

test "a combined batch is only paired if all of its parts were" {
  var index = marked_now_and_then()
  expect index.combine(before: 6, from: 2) == 1 and found(index, [1, 9]) == [(0, 2), (6, 8)]
  expect index.combine(before: 6) == 1 and found(index, [1, 9]) == [(0, 6), (6, 8)]
}

test "a saved index keeps its marks, and what each batch is paired for" {
  (index, query) = (marked_now_and_then(), Query { required: [1, 9] })
  var loaded = Index.from_bytes(index.to_bytes())
  expect loaded.marked_terms() == [9] and loaded.search(query) == index.search(query)
  loaded.add([9, 1])
  expect found(loaded, [1, 9]) == [(0, 2), (6, 8), (8, 11)]
}

test "a record that starts a batch pairs it, though its mark came too late for the one before" {
  var index = index_of([:add(List.filled_by(2500, n => u64(1000 + n))), :mark(9)])
  apply(edit index, [
    :add([u64(9)] + List.filled_by(500, n => u64(5000 + n))),
    :add([1]),
    :unmark(9),
  ])
  expect found(index, [9]) == [(1, 3)] and found(index, [1, 9]) == []
}
