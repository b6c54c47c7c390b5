// A made-up log with no marks, for bench/main.stet and test/accuracy.stet.
import ./terms { id, term, user }

pub fn level(number: Int) -> u64 { term(1, number % 4) }

// Each record has a level, a host, a path, a user and a request id. The 254 levels, hosts and paths
// are in every batch.
pub fn terms_of(record: Int) -> [u64; 5] {
  [
    level(record),
    term(2, record % 50),
    term(3, record * 31 % 200),
    user(record / 10 % 100_000),
    id(record),
  ]
}
