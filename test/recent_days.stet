// Keeps the last 10 of 100 days, and compares that with an index that only ever had those 10.
// FIGURES.md gives these figures, so change it along with them.
import batchsig { Index, Query, Span }

const per_day = 100_000
const days = 100
const kept_days = 10

fn add_day(edit index: Index, day: Int) {
  for record in day * per_day..(day + 1) * per_day { index.add([u64(record)]) }
  index.seal()
}

fn compare_searches(index: Index, fresh: Index) {
  first = index.first_kept()
  for term in 0..days * per_day by 50_000 {
    query = Query { required: [u64(term)] }
    (leads, expected) = (index.search(query), fresh.search(query))
    moved = expected.spans.map(span => Span { start: span.start + first, end: span.end + first })
    if leads.spans != moved { panic("the spans differ for {term}") }
    if (leads.false_leads - expected.false_leads).abs() > 1e-9 {
      panic("the estimates differ for {term}")
    }
  }
}

fn main() {
  var index = Index.new(), whole = Index.new(), fresh = Index.new()
  for day in 0..days {
    add_day(edit index, day)
    add_day(edit whole, day)
    if day >= days - kept_days { add_day(edit fresh, day) }

    forgotten = index.forget(before: (day + 1 - kept_days) * per_day)
    if forgotten != if day < kept_days { 0 } else { per_day } { panic("day {day} is miscounted") }
    if index.to_bytes().size >= 2_000_000 { panic("the index has grown on day {day}") }
  }

  (saved, whole_size) = (index.to_bytes(), whole.to_bytes().size)
  Console.print("{saved.size} bytes, or {whole_size} without forgetting")
  if (index.first_kept(), index.batches.size - 1) != (9_000_000, 360) {
    panic("it should have just the last days' batches")
  }

  if (whole.batches.size - 1, saved.size / 100_000, whole_size / 100_000) != (3600, 15, 149) {
    panic("FIGURES.md's figures are out of date")
  }

  compare_searches(index, fresh)
  compare_searches(Index.from_bytes(saved), fresh)
}
