// A made-up log to mark terms in, for bench/marks.stet and the scripts that limit what marks cost.
import batchsig { Index, Leads }
import ./terms { id, term, user }

pub const ok = term(1, 0)
pub const error = term(1, 1)

pub fn host(number: Int) -> u64 { term(2, number % 200) }

// One record in 499 is an error. Each id is in one record, and each user in ten of every million.
pub fn terms_of(record: Int) -> [u64; 5] {
  status = if record % 499 == 0 { error } else { ok }
  [id(record), status, host(record), term(3, record % 7), user(record / 10 % 100_000)]
}

pub fn filled(records: Int, marked: [u64]) -> Index {
  var index = Index.new()
  for each_term in marked { index.mark(each_term) }
  for record in 0..records { index.add(terms_of(record)) }
  index
}

// Panics unless there are this many spans, and their starts add up to this.
pub fn check_spans(leads: Leads, count: Int, starts: Int) {
  found = (leads.spans.size, leads.spans.sum(span => Int(span.start)))
  if found != (count, starts) { panic("the spans' count and total are {found}") }
}
