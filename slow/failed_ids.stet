// Asks which of 100,000 ids had an error, in a log of 100 million records. It takes over a minute
// as a script, so build it and run it by hand. test/failed_ids.stet is a smaller one.
import batchsig { Query }
import ../test/marked_log { check_spans, error, filled }
import ../test/terms { id }
import ../test/usage { Usage }

fn main() {
  index = filled(100_000_000, marked: [error])
  query = Query { required: [error], alternatives: [List.filled_by(100_000, k => id(997 * k))] }
  usage.limit("the search", Usage { time: 30s, peak_mib: 400 }, () => {
    check_spans(index.search(query), 33_050, 1_647_099_276_225)
  })
}
