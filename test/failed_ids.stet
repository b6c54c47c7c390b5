// Asks which of 100,000 ids had an error, as slow/failed_ids.stet does in ten times the records.
// Keeping just one bit for each id in each batch would take 51 MiB, besides the index's 17.
import batchsig { Query }
import ./marked_log { check_spans, error, filled }
import ./terms { id }
import ./usage { Usage }

fn main() {
  index = filled(10_000_000, marked: [error])
  query = Query { required: [error], alternatives: [List.filled_by(100_000, k => id(97 * k))] }
  usage.limit("the search", Usage { time: 30s, peak_mib: 60 }, () => {
    check_spans(index.search(query), 3437, 17_177_754_243)
  })
}
