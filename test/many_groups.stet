// Times queries that repeat a few terms in many groups, when some of those terms are marked.
import batchsig { Index, Query }
import ./marked_log { check_spans, filled, host, user }
import ./usage { Usage }

const records = 10_000_000
const most = Usage { time: 2s, peak_mib: 200 }

fn users(count: Int) -> List<u64> { List.filled_by(count, k => user(100 * k)) }

// There's a group for each way to pick either the user or the host of each combination.
fn any_combination(count: Int) -> Query {
  alternatives = List.filled_by(1 << count, picks => {
    List.filled_by(count, k => if (picks >> k) & 1 == 1 { user(100 * k) } else { host(k) })
  })

  Query { alternatives }
}

fn any_two(terms: [u64]) -> Query {
  Query { alternatives: terms.map(left_out => terms.filter(term => term != left_out)) }
}

fn main() {
  var index = filled(records, marked: users(10))
  usage.limit("any of ten combinations of a user and a host", most, () => {
    check_spans(index.search(any_combination(10)), 49, 225_157_202)
  })

  index = filled(records, marked: users(100))
  usage.limit("any two of 100 users", most, () => {
    check_spans(index.search(any_two(users(100))), 11, 36_301_456)
  })
}
