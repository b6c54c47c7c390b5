// Keeps which terms are marked, and when each was. It goes by records and not by batches, so
// sealing and combining have nothing to keep up to date.

import splitmix
import ./batch { Batch, Span }
import ./hints { Hints }
import ./mask
import ./query { without_repeats }

// The first digits of pi. Any number would do that callers don't hash their own terms with.
const pair_seed: u64 = 0x243f_6a88_85a3_08d3

// The term that stands for two terms in one record. Saved indexes depend on it.
pub fn pair(term: u64, other: u64) -> u64 {
  splitmix.mix(splitmix.mix(min(term, other) +% pair_seed) +% max(term, other))
}

// The records that were added while a term wasn't marked: those in the gaps, which are oldest
// first, and all from `unmarked_from` on. That's none while the term is marked.
pub data History { gaps: List<Span> = [], unmarked_from: Size? = 0 }

// A term that has no history counts as never marked.
pub type Histories = Map<u64, History>

// Whether the histories speak only of a stream's first `count` records.
pub fn end_by(histories: Histories, count: Size) -> Bool {
  every _, history in histories {
    (history.unmarked_from else 0) <= count and history.gaps.all(gap => gap.end <= count)
  }
}

pub type Marking { pub readonly histories: Histories, hints: Hints }

pub fn Marking.of(take histories: Histories) -> Marking {
  hints = hints_for(histories)
  Marking { histories, hints }
}

// Leaves room for as many terms again, so that making new hints takes little time for each mark.
fn hints_for(histories: Histories) -> Hints {
  var hints = Hints.new(2 * histories.size + 64)
  for term, history in histories {
    if history.unmarked_from is none { hints.add(term) }
  }

  hints
}

pub fn Marking.new() -> Marking { Marking.of(Map()) }

pub inline fn Marking.has(self, term: u64) -> Bool {
  @hints.might_have(term)
    and @histories.get(term) is some(history)
    and history.unmarked_from is none
}

// The terms that are marked, in ascending order.
pub fn Marking.terms(self) -> List<u64> { @histories.keys().filter(term => @has(term)).sorted() }

// Whether a record with these terms adds any pairs.
pub inline fn Marking.has_any(self, terms: [u64]) -> Bool {
  not @histories.is_empty() and terms.any(term => @has(term))
}

// Returns a record's terms, and then the pairs that it adds.
pub fn Marking.with_pairs(self, terms: [u64]) -> List<u64> {
  var all = copy terms
  for marked in without_repeats(terms.filter(term => @has(term))) {
    for other in terms {
      if other != marked { all.push(pair(marked, other)) }
    }
  }

  all
}

// `next` is the number of the next record.
pub fn Marking.mark(edit self, term: u64, next: Size) {
  edit history = @histories.get_or_insert(term, History {})
  start = history.unmarked_from else return
  if start < next { history.gaps.push(Span { start, end: next }) }
  history.unmarked_from = none
  if @hints.room > 0 { @hints.add(term) } else { @hints = hints_for(@histories) }
}

// `open` has the records of the open batch.
pub fn Marking.unmark(edit self, term: u64, open: Span) {
  if not @has(term) { return }
  edit history = @histories[term]
  history.unmarked_from = open.end

  // A mark that came too late for the open batch, or that met no record, can never pair a batch.
  // Forgetting it leaves a term at most one gap for each batch, however often it's marked.
  if history.gaps.last() is some(gap) and (gap.end > open.start or gap.end == open.end) {
    history.unmarked_from = gap.start
    _ = history.gaps.pop()
  }

  if history == History {} { @histories.swap_remove(term) }
}

// Whether any of the clauses' terms has a history. If not, no batch is paired for them.
pub inline fn Marking.knows_any(self, clauses: [List<u64>]) -> Bool {
  not @histories.is_empty() and clauses.any(terms => terms.any(term => @histories.has(term)))
}

// Returns a mask of the batches that are paired for a term. An empty open batch isn't in it.
pub fn Marking.paired_columns(self, term: u64, batches: [Batch]) -> List<u64> {
  size = (batches.size + 63) / 64
  history = @histories.get(term) else return List.filled(size, u64(0))
  end = history.unmarked_from else Size.largest()
  count = batches.partition_point(batch => batch.records.size() > 0 and batch.records.end <= end)
  var columns = mask.first_columns(count, size)
  for gap in history.gaps {
    first = batches.partition_point(batch => batch.records.end <= gap.start)
    after = batches.partition_point(batch => batch.records.start < gap.end)
    mask.remove_range(edit columns, first, after)
  }

  columns
}
