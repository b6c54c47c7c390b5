// Compares the estimate of false leads with the truth for terms that belong to one period, before
// and after the older half of a stream is combined to 80% full.
import batchsig { Index, Query, Span }

const half = 1_000_000

// Besides its id, a record has one of 100 tags of its own half, and one of 100 lasting ones.
const old_tags: u64 = 10_000_000
const new_tags: u64 = 20_000_000
const lasting_tags: u64 = 30_000_000
const absent_tags: u64 = 40_000_000

fn terms_of(record: Size) -> [u64; 3] {
  k = u64(record % 100)
  [u64(record), lasting_tags + k, (if record < half { old_tags } else { new_tags }) + k]
}

// Each kind of search, with its totals over 100 searches of the combined index.
table Ask         | spans: Int | false_leads: Int {
  new_tag         | 39_549     | 1649
  old_tag         | 19_167     | 167
  new_and_lasting | 39_549     | 1649
  old_or_absent   | 19_309     | 309
  lasting_tag     | 56_900     | 0
  absent_tag      | 1872       | 1872
  one_id          | 1892       | 1792
}

fn Ask.query(self, k: u64) -> Query {
  match self {
    :new_tag => Query { required: [new_tags + k] }
    :old_tag => Query { required: [old_tags + k] }
    :new_and_lasting => Query { required: [new_tags + k, lasting_tags + k] }
    :old_or_absent => Query { alternatives: [[old_tags + k, absent_tags + k]] }
    :lasting_tag => Query { required: [lasting_tags + k] }
    :absent_tag => Query { required: [absent_tags + k] }
    :one_id => Query { required: [20_000 * k] }
  }
}

// In this stream, a span that has a query's terms has them in one record.
fn is_false_lead(span: Span, query: Query) -> Bool {
  for record in span.start..span.end {
    if query.matches(terms_of(record)) { return false }
  }

  true
}

fn check(index: Index, stage: Str, ask: Ask, spans: Int, false_leads: Int) -> Bool {
  var found = 0, actual = 0, estimated = 0.0
  for k in 0..100 {
    query = ask.query(u64(k))
    leads = index.search(query)
    found += leads.spans.size
    actual += leads.spans.count(span => is_false_lead(span, query))
    estimated += leads.false_leads
  }

  is_near = (estimated - F64(actual)).abs() < if actual == 0 { 10.0 } else { 0.3 * F64(actual) }
  is_right = is_near and found == spans and actual == false_leads
  figures = "{found} spans, {actual} false, estimated at {estimated.to_fixed(1)}"
  Console.print("{if is_right { "ok" } else { "WRONG" }}: {stage}, {ask}: {figures}")
  is_right
}

fn main() -> u8 {
  var index = Index.new(), results = List<Bool>()
  for record in 0..2 * half {
    if record == half { index.seal() }
    index.add(terms_of(record))
  }

  if index.batches.size != 758 { panic("the stream should make 758 batches") }
  results.push(check(index, "as added", :new_tag, 38_066, 166))
  results.push(check(index, "as added", :old_tag, 38_067, 167))

  index.combine(before: half, max_fill_percent: 80)
  if index.batches.size != 569 { panic("combining should leave 569 batches") }
  loaded = Index.from_bytes(index.to_bytes())
  for ask in Ask.all {
    results.push(check(index, "combined", ask, ask.spans, ask.false_leads))
    for k in 0..100 {
      query = ask.query(u64(k))
      if loaded.search(query) != index.search(query) { panic("loading changed {ask} {k}") }
    }
  }

  if results.has(false) { 1 } else { 0 }
}
