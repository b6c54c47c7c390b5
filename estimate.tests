import ./batchsig { Index, Query, Settings }

test "a near miss fails one clause and no other" {
  clauses = [
    Clause { term_count: 1, passed: [0b00011] },
    Clause { term_count: 1, passed: [0b01101] },
  ]

  expect near_misses(clauses, [0b11111]) == [2, 1]
}

// The rest compare the estimate with the truth, on 1,000 batches of one record each. Terms 0 to 9
// are in every record, and terms 1,000 + n and 2,000 + n are in those whose numbers end in the two
// digits n. Other terms make up the crowd.
fn record(number: Int, crowd: Int) -> List<u64> {
  List.filled_by(10, n => u64(n))
    + [u64(1000 + number % 100), u64(2000 + number % 100)]
    + List.filled_by(crowd, n => u64(1_000_000 + number * 1000 + n))
}

// Returns the estimated and the true number of false leads, each added up over the queries.
fn totals(crowd: fn(Int) -> Int, query: fn(u64) -> Query) -> (F64, F64) {
  records = List.filled_by(1000, number => record(number, crowd(number)))
  var index = Index.new(Settings { signature_bits: 1024, bits_per_term: 3 })
  for terms in records {
    index.add(terms)
    index.seal()
  }

  var estimated = 0.0, actual = 0
  for n in 0..100 {
    asked = query(u64(n))
    leads = index.search(asked)
    estimated += leads.false_leads
    actual += leads.spans.count(span => not asked.matches(records[span.start]))
  }

  (estimated, F64(actual))
}

type Kind = absent | rare | with_common | together | either | one_absent

fn Kind.query(self, n: u64) -> Query {
  match self {
    :absent => Query { required: [5000 + n] }
    :rare => Query { required: [1000 + n] }
    :with_common => Query { required: [0, 1, 1000 + n] }
    :together => Query { required: [1000 + n, 2000 + n] }
    :either => Query { alternatives: [[1000 + n, 5000 + n, 6000 + n]] }
    :one_absent => Query { required: [1000 + n], alternatives: [[5000 + n, 6000 + n]] }
  }
}

test "the estimates add up to about the truth" {
  kind = each(Kind.all)
  is_uneven = each(false, true)
  (estimated, actual) =
    totals(number => if is_uneven { number * 7 % 300 } else { 200 }, n => kind.query(n))

  // Clauses are judged one at a time, which is too wary of rare terms that always come together.
  most = if kind is :together { 1.6 } else { 1.2 }
  expect actual > 500.0 and 0.8 * actual < estimated < most * actual
}

test "terms that are in every batch give next to no false leads" {
  (estimated, actual) = totals(_ => 200, n => Query { required: [n % 10] })
  expect actual == 0.0 and estimated / 100.0 < 0.1
}

test "a search with no conditions, or no spans, has no false leads" {
  var index = Index.new()
  index.add([1])
  expect index.search(Query {}).false_leads == 0.0
  expect index.search(Query { required: [2] }).false_leads == 0.0
}

test "a full signature says nothing, so its pass is as likely false as real" {
  var index = Index.new(Settings { signature_bits: 1 })
  index.add([1])
  expect 0.49 < index.search(Query { required: [2] }).false_leads < 0.51
}
