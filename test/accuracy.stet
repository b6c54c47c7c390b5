// Compares the estimate of false leads with the truth, at the default settings. FIGURES.md gives
// these figures, so change it along with them.
import batchsig { Index, Percent, Query }
import ./request_log
import ./terms { id, term }

// A service's log is that of request_log.stet. In the last stream, half of a batch's terms are in
// every batch.
type Stream = service | ids_only | half_common

fn Stream.terms(self, record: Int) -> List<u64> {
  match self {
    :ids_only => [id(record)]
    :half_common => [term(1, record % 1400), id(record)]
    :service => request_log.terms_of(record).list()
  }
}

table Ask    | real_spans: Int | terms: Int {
  absent_id  | 0               | 1
  present_id | 1               | 1
  ten_absent | 0               | 10
}

fn Ask.query(self, n: Int, searches: Int, records: Int) -> Query {
  match self {
    :absent_id => Query { required: [id(records + n)] }
    :present_id => Query { required: [id(n * records / searches)] }
    :ten_absent => Query { alternatives: [List.filled_by(10, k => id(records + n * 10 + k))] }
  }
}

// `percents` has, for each kind of search, the total of the estimates as a share of the truth.
fn check(stream: Stream, batches: Int, percents: [Int; 3], searches: Int = 2000) -> Bool {
  var index = Index.new(), is_right = true
  while index.batches.size <= batches { index.add(stream.terms(index.record_count())) }

  for ask in Ask.all {
    var estimated = 0.0, actual = 0
    for n in 0..searches {
      leads = index.search(ask.query(n, searches, index.record_count()))
      estimated += leads.false_leads
      actual += leads.spans.size - ask.real_spans
    }

    // A full batch seems to have a term that it lacks once in 256 times.
    rate = F64(actual) * 256.0 / F64(searches * batches * ask.terms)
    mean = F64(actual) / F64(searches)
    name = "{stream}, {batches} batches, {ask}, {mean.to_fixed(2)} false leads"
    is_near = is_as_stated(name, 100.0 * estimated / F64(actual), percents[Int(ask)])
    is_right = is_right and is_near and 0.85 < rate < 1.15
  }

  is_right
}

// Some terms first appear halfway through the stream, and the half before is combined.
fn half_combined(half: Int, percent: Percent) -> Index {
  var index = Index.new()
  for record in 0..half { index.add([id(record)]) }
  index.seal()
  for record in half..2 * half { index.add([id(record), term(1, record % 100)]) }
  index.combine(before: half, max_fill_percent: percent)
  index
}

fn check_new_terms(percent: Percent, stated: Int) -> Bool {
  half = 2_000_000
  index = half_combined(half, percent)
  var estimated = 0.0, actual = 0
  for n in 0..100 {
    leads = index.search(Query { required: [term(1, n)] })
    estimated += leads.false_leads
    actual += leads.spans.count(span => span.end <= half)
  }

  is_as_stated("new terms, combined to {percent}%", 100.0 * estimated / F64(actual), stated)
}

fn check_absent_after_combining(half: Int, stated: Int) -> Bool {
  index = half_combined(half, 80)
  var estimated = 0.0, actual = 0
  for n in 0..2000 {
    leads = index.search(Query { required: [id(2 * half + n)] })
    estimated += leads.false_leads
    actual += leads.spans.size
  }

  name = "absent ids, {index.batches.size} batches after combining"
  is_as_stated(name, 100.0 * estimated / F64(actual), stated)
}

// Every lead is real, but the group is so large that any full batch would pass it. `stated` is the
// share of the spans that the estimate calls false.
fn check_large_group(terms: Int, stated: Int) -> Bool {
  var index = Index.new()
  while index.batches.size <= 100 { index.add([id(index.record_count()), term(1, 0)]) }
  for _ in 0..2800 { index.add([id(index.record_count()), term(1, 0)]) }
  leads = index.search(Query { alternatives: [List.filled_by(terms, n => term(1, n))] })
  is_as_stated("{terms} alternatives", 100.0 * leads.false_leads / F64(leads.spans.size), stated)
}

// The one lead is real. `stated` is the chance that the estimate gives it of being false.
fn check_long_query(terms: Int, stated: Int) -> Bool {
  var index = Index.new()
  for record in 0..1_000_000 { index.add([id(record)]) }
  leads = index.search(Query { required: List.filled_by(terms, n => id(n)) })
  leads.spans.size == 1 and is_as_stated("{terms} terms", 100.0 * leads.false_leads, stated)
}

fn is_as_stated(name: Str, percent: F64, stated: Int) -> Bool {
  Console.print("{name}: estimated at {percent.to_fixed(0)}% (stated: {stated}%)")
  (percent - F64(stated)).abs() <= 1.0
}

fn main() -> u8 {
  results = [
    check(:service, 30, [10, 95, 61]),
    check(:service, 475, [63, 88, 86]),
    check(:service, 4000, [73, 78, 90]),
    check(:ids_only, 30, [11, 102, 64]),
    check(:ids_only, 475, [71, 95, 91]),
    check(:ids_only, 4000, [90, 93, 97]),
    // A few ids cause most of this stream's false leads, so its figures take longer to settle.
    check(:half_common, 4000, [39, 43, 67], searches: 20_000),
    check_new_terms(80, 99),
    check_new_terms(100, 0),
    check_absent_after_combining(2_000_000, 93),
    check_absent_after_combining(100_000, 69),
    check_large_group(5000, 50),
    check_long_query(1000, 0),
  ]

  if results.has(false) { 1 } else { 0 }
}
