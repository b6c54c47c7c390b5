// Times queries that repeat a few terms in many groups, when some of those terms are marked.
import batchsig { Index, Query }
import random
import ./marked_log { check_spans, filled, host }
import ./terms { id, user }
import ./usage { Usage }

const records = 10_000_000
const most = Usage { time: 2s, peak_mib: 200 }

fn users(count: Int) -> List<u64> { List.filled_by(count, k => user(100 * k)) }

// There's a group for each way to pick either the user or the host of each combination.
fn any_combination(count: Int) -> Query {
  alternatives = List.filled_by(1 << count, picks => {
    List.filled_by(count, k => if (picks >> k) & 1 == 1 { user(100 * k) } else { host(k) })
  })

  Query { alternatives }
}

fn any_two(terms: [u64]) -> Query {
  Query { alternatives: terms.map(left_out => terms.filter(term => term != left_out)) }
}

// However up to 40 terms are spread over hundreds of groups, a search is quick. The groups are all
// of one size, so that none can be left out for holding another, unless it's the same.
fn check_drawn(index: Index, edit rng: random.Rng) {
  var terms = users(1 + rng.below(20))
  terms.extend(List.filled_by(4 + rng.below(10), k => host(k)))
  terms.extend(List.filled_by(rng.below(8), k => id(1000 * k)))
  size = 2 + rng.below(terms.size - 2)
  alternatives = List.filled_by(200 + rng.below(800), _ => {
    rng.shuffle(edit terms)
    copy terms[..size]
  })

  usage.limit("{terms.size} terms in {alternatives.size} groups of {size}", most, () => {
    _ = index.search(Query { alternatives })
  })
}

fn main() {
  var index = filled(records, marked: users(10)), rng = random.new(1)
  for _ in 0..20 { check_drawn(index, edit rng) }
  usage.limit("any of ten combinations of a user and a host", most, () => {
    check_spans(index.search(any_combination(10)), 49, 225_157_202)
  })

  index = filled(records, marked: users(100))
  usage.limit("any two of 100 users", most, () => {
    check_spans(index.search(any_two(users(100))), 11, 36_301_456)
  })
}
