// Adds 100 ids a day for a year. Each night, it combines everything to 100% and keeps 30 days.
import batchsig { Index, Query, Span }

const per_day = 100

fn count_found(index: Index, first: Int, end: Int) -> Int {
  terms = List.filled_by(end - first, n => u64(first + n))
  terms.count(term => not index.search(Query { required: [term] }).spans.is_empty())
}

fn main() {
  var index = Index.new()
  for day in 0..365 {
    for record in day * per_day..(day + 1) * per_day { index.add([u64(record)]) }
    index.seal()
    index.combine(before: index.record_count(), max_fill_percent: 100)
    index.forget(before: index.record_count() - 30 * per_day)
    if index.batches.any(batch => batch.set_bits > 17_500) { panic("day {day} is too crowded") }
  }

  sealed = index.batches[..index.batches.size - 1].map(batch => batch.records)
  if sealed != [Span { start: 33_500, end: 34_100 }, Span { start: 34_100, end: 36_500 }] {
    panic("the sealed batches are {sealed}")
  }

  (forgotten, absent) = (count_found(index, 0, 33_500), count_found(index, 1_000_000, 1_001_000))
  if (forgotten, absent) != (2727, 8) {
    panic("{forgotten} forgotten ids and {absent} absent ones return a span")
  }
}
