// Times what marks cost, in adding and in searching.
import batchsig { Index, Query }
import ../test/marked_log { error, host, ok, terms_of }
import ../test/terms { id, user }

const records = 10_000_000

// Each record has the first `width` of its terms.
fn filled(name: Str, marked: [u64], width: Size = 5) -> Index {
  var index = Index.new()
  for each_term in marked { index.mark(each_term) }
  start = Clock.monotonic()
  for record in 0..records { index.add(terms_of(record)[..width]) }
  took = (Clock.monotonic() - start).ms()
  Console.print("{took} ms: adding with {name}, in {index.batches.size} batches")
  index
}

fn time_searches(index: Index, name: Str, query: fn(Int) -> Query) {
  var spans = 0
  start = Clock.monotonic()
  for n in 0..200 { spans += index.search(query(n)).spans.size }
  Console.print("  {(Clock.monotonic() - start).micros() / 200} µs: {name}, {spans / 200} spans")
}

fn search(index: Index) {
  time_searches(index, "a host's errors", n => Query { required: [host(n), error] })
  time_searches(index, "the errors of any of 20 hosts", n => {
    Query { required: [error], alternatives: [List.filled_by(20, k => host(n + k))] }
  })
}

fn main() {
  search(filled("no marks", []))
  search(filled("a mark on the error status", [error]))
  _ = filled("a mark on the other status", [ok])
  _ = filled("marks on 1,000 users", List.filled_by(1000, n => user(n * 100)))
  _ = filled("marks on 1,000 ids", List.filled_by(1000, n => id(n * 9973)))
  _ = filled("no marks, and only ids", [], width: 1)
  _ = filled("marks on 1,000 ids, and only ids", List.filled_by(1000, n => id(n * 9973)), width: 1)
}
