// Searches a log for each host's errors, with and without a mark on the error status. FIGURES.md
// gives these figures, so change it along with them.
import batchsig { Index, Query, Span }

const records = 2_000_000
const host_count = 200
const error: u64 = 20_000_500
const ok: u64 = 20_000_200

fn host(number: Int) -> u64 { 10_000_000 + u64(number % host_count) }

fn terms_of(record: Size) -> [u64; 3] {
  [u64(record), host(record), if record % 499 == 0 { error } else { ok }]
}

fn has_match(span: Span, query: Query) -> Bool {
  for record in span.start.round_up(499)..span.end by 499 {
    if query.matches(terms_of(record)) { return true }
  }

  false
}

// `matched` counts the spans that have a match.
data Totals { batches: Int, spans: Int = 0, matched: Int = 0, estimated: F64 = 0.0 }

fn filled(marked: [u64]) -> Index {
  var index = Index.new()
  for term in marked { index.mark(term) }
  for record in 0..records { index.add(terms_of(record)) }
  index
}

fn totals_of(name: Str, index: Index) -> Totals {
  loaded = Index.from_bytes(index.to_bytes())
  var totals = Totals { batches: index.batches.size }
  for number in 0..host_count {
    query = Query { required: [host(number), error] }
    leads = index.search(query)
    if loaded.search(query) != leads { panic("loading changed the search for host {number}") }
    totals.spans += leads.spans.size
    totals.matched += leads.spans.count(span => has_match(span, query))
    totals.estimated += leads.false_leads
  }

  Console.print("{name}: {totals}")
  totals
}

// Every batch is paired, and has every host and an error, so a span with no match is a false lead.
fn check_estimate(totals: Totals) {
  false_leads = F64(totals.spans - totals.matched)
  if (totals.estimated - false_leads).abs() > 0.3 * false_leads { panic("the estimate is far off") }
}

fn main() {
  plain = totals_of("no marks", filled([]))
  if (plain.batches, plain.spans, plain.matched) != (759, 151_800, 4009) {
    panic("an index with no marks has changed")
  }

  var index = filled([error])
  marked = totals_of("errors marked", index)
  if marked.batches > 770 or marked.spans > 5000 or marked.matched != 4009 {
    panic("marking should leave few spans, and every match")
  }

  check_estimate(marked)
  index.combine(before: records / 2, max_fill_percent: 80)
  check_estimate(totals_of("errors marked, and the older half combined", index))

  common = totals_of("the other status marked", filled([ok]))
  if (marked.batches, marked.spans, common.batches) != (762, 4634, 1639) {
    panic("FIGURES.md's figures are out of date")
  }
}
