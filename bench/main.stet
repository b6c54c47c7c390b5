// Times an index with the default settings on a made-up log. The argument is the number of records,
// which defaults to ten million.
import batchsig { Index, Query }
import ../test/request_log { level, terms_of }
import ../test/terms { id }

const queries = 1000

fn time_searches(index: Index, name: Str, query: fn(Int) -> Query) {
  var spans = 0, false_leads = 0.0
  start = Clock.monotonic()
  for n in 0..queries {
    leads = index.search(query(n))
    spans += leads.spans.size
    false_leads += leads.false_leads
  }

  each_took = (Clock.monotonic() - start) / queries
  mean_spans = (F64(spans) / F64(queries)).to_fixed(1)
  mean_false = (false_leads / F64(queries)).to_fixed(1)
  Console.print("{name}: {each_took} a search, {mean_spans} spans, about {mean_false} false")
}

fn main() -> u8 {
  count = match Env.args() {
    [] => some(10_000_000)
    [argument] => argument.to_int()
    else => none
  }

  if count is not some(records) or records < queries {
    Log.line("give the number of records, which has to be at least {queries}")
    return 2
  }

  var index = Index.new()
  start = Clock.monotonic()
  for record in 0..records { index.add(terms_of(record)) }
  Console.print("{records} records in {index.batches.size} batches: {Clock.monotonic() - start}")

  step = records / queries
  time_searches(index, "an absent id", n => Query { required: [id(records + n)] })
  time_searches(index, "one id", n => Query { required: [id(n * step)] })
  time_searches(index, "a whole record", n => Query { required: terms_of(n * step).list() })
  time_searches(index, "any of ten ids", n => {
    Query { alternatives: [List.filled_by(10, k => id((n * step + k * 7919) % records))] }
  })

  time_searches(index, "a level, in every batch", n => Query { required: [level(n)] })

  combine_start = Clock.monotonic()
  removed = index.combine(before: records, max_fill_percent: 80)
  Console.print("{removed} batches combined away: {Clock.monotonic() - combine_start}")
  0
}
