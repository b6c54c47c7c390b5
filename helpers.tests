// What the small tests of an index share. model.tests has its own, to stay apart from the rest.

import ./batchsig { Index, Query, Span }

pub type Step = add(List<u64>) | seal | mark(u64) | unmark(u64)

pub fn apply(edit index: Index, steps: [Step]) {
  for step in steps {
    match step {
      :add(terms) => index.add(terms)
      :seal => index.seal()
      :mark(term) => index.mark(term)
      :unmark(term) => index.unmark(term)
    }
  }
}

// Makes an index with the default settings.
pub fn index_of(steps: [Step]) -> Index {
  var index = Index.new()
  apply(edit index, steps)
  index
}

// The terms from `from` up to, but not including, `to`.
pub fn terms(from: Int, to: Int) -> List<u64> { List.filled_by(to - from, n => u64(from + n)) }

// The start and end of each batch.
pub fn bounds(index: Index) -> List<(Int, Int)> {
  index.batches.map(batch => ends_of(batch.records))
}

// The start and end of each span that a search returns.
pub fn found(
  index: Index,
  required: List<u64>,
  alternatives: List<List<u64>> = [],
) -> List<(Int, Int)> {
  index.search(Query { required, alternatives }).spans.map(ends_of)
}

fn ends_of(span: Span) -> (Int, Int) { (span.start, span.end) }

// saving.tests has the bytes that earlier versions saved for this index and the next.
pub fn marked_after_one() -> Index {
  index_of([:add([1, 9]), :seal, :mark(9), :add([1]), :add([2, 9]), :seal, :add([1, 9])])
}

// Its oldest batch lost a record while it was still open.
pub fn partly_forgotten_while_open() -> Index {
  var index = index_of([:add([1]), :add([2])])
  index.forget(before: 1)
  for term in 3..=6 {
    index.add([u64(term)])
    index.seal()
  }

  index
}
