// Runs a stream of thousands of batches, with the default settings, through every call.
import batchsig { Index, Query }

const records = 2_000_000
const per_day = 500

fn terms_of(record: Int) -> [u64; 3] { [u64(record % 7), u64(10 + record % 90), u64(100 + record)] }

fn check_searches(index: Index, stage: Str) {
  var false_leads = 0, estimated = 0.0
  for record in 0..records by 997 {
    leads = index.search(Query { required: terms_of(record).list() })
    if not leads.spans.any(span => span.has(record)) { panic("{stage}: missed record {record}") }
    false_leads += leads.spans.size - 1
    estimated += leads.false_leads
  }

  Console.print("{stage}: {false_leads} false leads, estimated at {estimated.to_fixed(0)}")
  if (estimated - F64(false_leads)).abs() > 5.0 + 0.25 * F64(false_leads) {
    panic("{stage}: the estimate is far off")
  }
}

fn main() {
  var index = Index.new()
  for record in 0..records {
    index.add(terms_of(record))
    if (record + 1) % per_day == 0 { index.seal() }
  }

  check_searches(index, "as added")

  // Five days have about 2,600 different terms, which fit in a batch, and six days don't.
  if index.combine(before: records) != 3200 { panic("4,000 days should make 800 batches") }
  check_searches(index, "combined")

  loaded = Index.from_bytes(index.to_bytes())
  if loaded.batches != index.batches { panic("loading changed the batches") }
  check_searches(loaded, "loaded")
}
