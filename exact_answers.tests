// Fixes the exact answers of some searches on one crowded stream. Those that use pairs have no
// plain version to compare their estimates with.

import ./batchsig { Index, Query, Settings, Span }
import ./helpers { terms }

// Each batch has one more term than the one before, so they range from sparse to crowded.
fn stream(has_marks: Bool) -> Index {
  var index = Index.new(Settings { signature_bits: 1024, bits_per_term: 3, max_fill_percent: 100 })
  for n in 0..300 {
    if has_marks and n == 50 {
      for term in [0, 1, 10] { index.mark(u64(term)) }
    }

    if has_marks and n == 250 { index.unmark(1) }
    index.add([u64(n % 3), u64(10 + n % 5), u64(20 + n % 7)])
    index.add([u64(n / 3 % 3), u64(20 + n % 11)])
    index.add(List.filled_by(n, k => u64(1000 * (n + 1) + k)))
    index.seal()
  }

  index
}

// Returns the number of spans, the total of their starts, and the estimate.
fn answer(
  index: Index,
  required: List<u64>,
  alternatives: List<List<u64>> = [],
) -> (Int, Int, Text) {
  leads = index.search(Query { required, alternatives })
  (leads.spans.size, leads.spans.sum(span => Int(span.start)), leads.false_leads.to_fixed(4))
}

test "required terms, with pairs" {
  index = stream(has_marks: true)
  expect answer(index, [0, 20]) == (29, 13_242, "2.0278")
  expect answer(index, [0, 10, 20]) == (3, 945, "0.0302")
}

test "groups, with pairs" {
  index = stream(has_marks: true)
  expect answer(index, [20], [[0, 1]]) == (58, 28_392, "5.2409")
  expect answer(index, [], [[0, 2], [11, 21, 99]]) == (117, 58_368, "20.1661")
  expect answer(index, [], [[0, 20], [0, 21], [1, 11]]) == (45, 17_799, "10.4509")
}

test "long groups, with pairs" {
  index = stream(has_marks: true)
  expect answer(index, [0], [terms(20, 70)]) == (171, 77_244, "11.9581")
  expect answer(index, [], [[0, 1], terms(20, 70), terms(25, 75)]) == (188, 94_737, "48.0703")
}

test "pairs, after forgetting, combining and loading" {
  var index = stream(has_marks: true)
  index.forget(before: 151)
  index.combine(before: 600, from: 0, max_fill_percent: 60)
  index = Index.from_bytes(index.to_bytes())
  expect index.batches.size == 191
  expect index.batches[0].records == Span { start: 151, end: 153 }
  expect index.batches[1].records == Span { start: 153, end: 168 }
  expect answer(index, [0, 20]) == (24, 13_086, "4.2165")
  expect answer(index, [20], [[0, 1]]) == (52, 28_926, "6.3288")
  expect answer(index, [0], [[]]) == (0, 0, "0.0000")
}

test "without pairs, the order of groups may shift the estimate, and a group's first copy counts" {
  index = stream(has_marks: false)
  a: List<u64> = [10, 98, 99]
  b: List<u64> = [0, 98, 99]
  c: List<u64> = [11, 21, 99]
  expect answer(index, [], [a, b, c]) == (48, 29_667, "30.6865")
  expect answer(index, [], [a, b, c, a]) == (48, 29_667, "30.6865")
  expect answer(index, [], [c, a, b]) == (48, 29_667, "30.6375")
  expect answer(index, [], [c, a, b, c]) == (48, 29_667, "30.6375")
}
