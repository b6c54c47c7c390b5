// Compares the estimate of false leads with the truth, at the default settings. README.md gives
// these figures, so change it along with them.
import batchsig { Index, Query }

const searches = 2000

fn term(field: u64, value: Int) -> u64 { (field << 56) | u64(value) }

fn id(number: Int) -> u64 { term(5, number) }

// A service's log is that of bench/main.stet, where 254 terms are in every batch.
type Stream = service | ids_only

fn Stream.terms(self, record: Int) -> List<u64> {
  match self {
    :ids_only => [id(record)]
    :service => [
      term(1, record % 4),
      term(2, record % 50),
      term(3, record * 31 % 200),
      term(4, record / 10 % 100_000),
      id(record),
    ]
  }
}

table Ask    | real_spans: Int | terms: Int {
  absent_id  | 0               | 1
  present_id | 1               | 1
  ten_absent | 0               | 10
}

fn Ask.query(self, n: Int, records: Int) -> Query {
  match self {
    :absent_id => Query { required: [id(records + n)] }
    :present_id => Query { required: [id(n * records / searches)] }
    :ten_absent => Query { alternatives: [List.filled_by(10, k => id(records + n * 10 + k))] }
  }
}

// `percents` has, for each kind of search, the total of the estimates as a share of the truth.
fn check(stream: Stream, batches: Int, percents: [Int; 3]) -> Bool {
  var index = Index.new(), is_right = true
  while index.batches.size <= batches { index.add(stream.terms(index.record_count())) }

  for ask in Ask.all {
    var estimated = 0.0, actual = 0
    for n in 0..searches {
      leads = index.search(ask.query(n, index.record_count()))
      estimated += leads.false_leads
      actual += leads.spans.size - ask.real_spans
    }

    // A full batch seems to have a term that it lacks once in 256 times.
    rate = F64(actual) * 256.0 / F64(searches * batches * ask.terms)
    percent = 100.0 * estimated / F64(actual)
    (stated, mean) = (percents[Int(ask)], F64(actual) / F64(searches))
    Console.print(
      "{stream}, {batches} batches, {ask}: {mean.to_fixed(2)} false leads, estimated at {percent.to_fixed(0)}% (stated: {stated}%)"
    )
    is_right = is_right and 0.85 < rate < 1.15 and (percent - F64(stated)).abs() <= 1.0
  }

  is_right
}

fn main() -> u8 {
  results = [
    check(:service, 30, [10, 89, 53]),
    check(:service, 475, [56, 79, 83]),
    check(:service, 4000, [71, 76, 90]),
    check(:ids_only, 30, [10, 95, 55]),
    check(:ids_only, 475, [63, 86, 87]),
    check(:ids_only, 4000, [87, 89, 95]),
  ]

  if results.has(false) { 1 } else { 0 }
}
