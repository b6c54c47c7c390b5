// The log on which README.md times marks, which is that of bench/marks.stet.
import batchsig { Index, Leads }

fn term(field: u64, value: Int) -> u64 { (field << 56) | u64(value) }

pub const error = term(1, 1)

pub fn host(number: Int) -> u64 { term(2, number) }

pub fn user(number: Int) -> u64 { term(4, number) }

pub fn id(number: Int) -> u64 { term(5, number) }

pub fn filled(records: Int, marked: [u64]) -> Index {
  var index = Index.new()
  for each_term in marked { index.mark(each_term) }
  for n in 0..records {
    status = if n % 499 == 0 { error } else { term(1, 0) }
    index.add([id(n), status, host(n % 200), term(3, n % 7), user(n / 10 % 100_000)])
  }

  index
}

// Panics unless there are this many spans, and their starts add up to this.
pub fn check_spans(leads: Leads, count: Int, starts: Int) {
  found = (leads.spans.size, leads.spans.sum(span => Int(span.start)))
  if found != (count, starts) { panic("the spans' count and total are {found}") }
}
