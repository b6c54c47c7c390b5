// Keeps which terms are marked, and when each was. It goes by records and not by batches, so
// sealing and combining have nothing to keep up to date.

import splitmix
import ./batch { Batch, Span, cover_stream }
import ./hints { Hints }
import ./mask
import ./query { without_repeats }

// The first digits of pi. Any number would do that callers don't hash their own terms with.
const pair_seed: u64 = 0x243f_6a88_85a3_08d3

// The term that stands for two terms in one record. Saved indexes depend on it.
pub fn pair(term: u64, other: u64) -> u64 {
  splitmix.mix(splitmix.mix(min(term, other) +% pair_seed) +% max(term, other))
}

// The records that were added while a term wasn't marked: those in the gaps, which are oldest
// first, and all from `unmarked_from` on. That's none while the term is marked.
pub data History { gaps: List<Span> = [], unmarked_from: Size? = 0 }

// A term that has no history counts as never marked.
pub type Histories = Map<u64, History>

// Whether the histories speak only of a stream's first `count` records, and have no empty gap.
pub fn end_by(histories: Histories, count: Size) -> Bool {
  every _, history in histories {
    (history.unmarked_from else 0) <= count
      and history.gaps.all(gap => gap.start < gap.end <= count)
  }
}

pub spec fn ends_no_later(histories: Histories, earlier: Histories) -> Bool {
  every count: Size {
    if end_by(earlier, count) { end_by(histories, count) }
  }
}

// `ended` has the terms that may have been unmarked since the last record.
pub type Marking { pub readonly histories: Histories, hints: Hints, ended: Set<u64> }
  claim every term: u64 {
    if is_marked(@histories, term) { @hints.might_have(term) }
  }

pub spec fn is_marked(histories: Histories, term: u64) -> Bool {
  histories.get(term) is some(history) and history.unmarked_from is none
}

// Whether a term is known to have been marked when a record was added. See `settle` for what
// isn't kept.
pub spec fn was_marked(histories: Histories, term: u64, record: Int) -> Bool {
  histories.get(term) is some(history)
    and 0 <= record < (history.unmarked_from else record + 1)
    and every gap in history.gaps { not gap.has(record) }
}

pub spec fn is_paired(histories: Histories, term: u64, records: Span) -> Bool {
  records.start < records.end
    and every record in records.start..records.end { was_marked(histories, term, record) }
}

pub fn Marking.of(take histories: Histories) -> Marking {
  claim identical(result.histories, histories)

  hints = hints_for(histories)
  ended = Set.of(histories.keys())
  Marking { histories, hints, ended }
}

// Leaves room for as many terms again, so that making new hints takes little time for each mark.
fn hints_for(histories: Histories) -> Hints {
  claim every term: u64 {
    if is_marked(histories, term) { result.might_have(term) }
  }

  terms = histories.keys()
  var hints = Hints.new(2 * histories.size + 64)
  for at, term in terms {
    invariant every done in terms[..at] {
      if is_marked(histories, done) { hints.might_have(done) }
    }

    if histories[term].unmarked_from is none { hints.add(term) }
  }

  hints
}

pub fn Marking.new() -> Marking { Marking.of(Map()) }

pub inline fn Marking.has(self, term: u64) -> Bool {
  claim result == is_marked(@histories, term)

  @hints.might_have(term)
    and @histories.get(term) is some(history)
    and history.unmarked_from is none
}

// The terms that are marked, in ascending order.
pub fn Marking.terms(self) -> List<u64> {
  claim every term: u64 { result.has(term) == is_marked(@histories, term) }
  claim every at in 1..result.size { result[at - 1] < result[at] }

  @histories.keys().filter(term => @has(term)).sorted()
}

// Whether a record with these terms adds any pairs.
pub inline fn Marking.has_any(self, terms: [u64]) -> Bool {
  claim result == any term in terms { is_marked(@histories, term) }

  not @histories.is_empty() and terms.any(term => @has(term))
}

// Returns a record's terms, and then the pairs that it adds.
pub fn Marking.with_pairs(self, terms: [u64]) -> List<u64> {
  claim lists_with_pairs(result, @histories, terms)
  claim if not @has_any(terms) { result == terms }

  var all = List<u64>()
  all.reserve(2 * terms.size)
  all.extend(terms)
  var marked = terms.filter(term => @has(term))
  if marked.size > 1 { marked = without_repeats(marked) }

  // A repeat would be paired again with each marked term. With only a few of those, that costs less
  // than looking for repeats would.
  others = if marked.size > 3 { without_repeats(terms)[..] } else { terms }
  for done, term in marked {
    invariant terms.is_prefix_of(all) and (done > 0 or all == terms)
    invariant every item in all { terms.has(item) or is_pair_among(@histories, terms, item) }
    invariant every earlier in marked[..done] {
      every other in terms { other == earlier or all.has(pair(earlier, other)) }
    }

    spec before = all
    for at, other in others {
      invariant before.is_prefix_of(all)
      invariant every item in all { terms.has(item) or is_pair_among(@histories, terms, item) }
      invariant every earlier in others[..at] { earlier == term or all.has(pair(term, earlier)) }

      if other != term { all.push(pair(term, other)) }
    }
  }

  all
}

// Whether a list has a record's terms and pairs, and nothing else.
pub spec fn lists_with_pairs(all: [u64], histories: Histories, terms: [u64]) -> Bool {
  (every term in terms { all.has(term) })
    and (every term in terms {
      every other in terms {
        if is_marked(histories, term) and other != term { all.has(pair(term, other)) }
      }
    })
    and every item in all { terms.has(item) or is_pair_among(histories, terms, item) }
}

pub spec fn is_pair_among(histories: Histories, terms: [u64], item: u64) -> Bool {
  any term in terms {
    any other in terms {
      is_marked(histories, term) and other != term and item == pair(term, other)
    }
  }
}

// `next` is the number of the next record.
pub fn Marking.mark(edit self, term: u64, next: Size) {
  proved require end_by(@histories, next)
  claim end_by(@histories, next)
  claim every other: u64 {
    is_marked(@histories, other) == (other == term or is_marked(old @histories, other))
  }

  claim every other: u64 {
    every record in 0..next {
      was_marked(@histories, other, record) == was_marked(old @histories, other, record)
    }
  }

  edit history = @histories.get_or_insert(term, History {})
  start = history.unmarked_from else return
  if start < next { history.gaps.push(Span { start, end: next }) }
  history.unmarked_from = none
  if @hints.room > 0 { @hints.add(term) } else { @hints = hints_for(@histories) }
}

pub fn Marking.unmark(edit self, term: u64, next: Size) {
  proved require end_by(@histories, next)
  claim end_by(@histories, next)
  claim every other: u64 {
    is_marked(@histories, other) == (other != term and is_marked(old @histories, other))
  }

  claim every other: u64 {
    every record in 0..next {
      was_marked(@histories, other, record) == was_marked(old @histories, other, record)
    }
  }

  if not @has(term) { return }
  @histories[term].unmarked_from = next
  @drop_ended_mark(term, from: next)  // It may have met no record.
  if @histories.has(term) { @ended.add(term) }
}

// Catches up with a new record, given the open batch's first.
//
// A mark that covers only the last records of a batch pairs it once the others are forgotten. But
// one that covers neither end of it can never pair it. Dropping those leaves a term about one gap
// for each batch, however often it's marked.
pub inline fn Marking.settle(edit self, open_start: Size) {
  claim has_dropped_at_most(@histories, old @histories, open_start + 1)

  if @ended.is_empty() { return }
  for term in replace(edit @ended, Set()) { @drop_ended_mark(term, from: open_start + 1) }
}

// Drops a term's last mark, if that has ended, and began no earlier than record `from`.
fn Marking.drop_ended_mark(edit self, term: u64, from: Int) {
  claim has_dropped_at_most(@histories, old @histories, from)

  edit history = @histories.get(term) else return
  end = history.unmarked_from else return
  if history.gaps.last() is some(gap) and from <= gap.end <= end {
    history.unmarked_from = gap.start
    _ = history.gaps.pop()
  }

  if history == History {} { @histories.swap_remove(term) }
}

// Whether all that's been lost is when terms that aren't marked now were, from record `from` on.
pub spec fn has_dropped_at_most(histories: Histories, earlier: Histories, from: Int) -> Bool {
  ends_no_later(histories, earlier)
    and (every term: u64 { is_marked(histories, term) == is_marked(earlier, term) })
    and every term: u64 {
      every record: Int {
        if record < from or is_marked(earlier, term) {
          was_marked(histories, term, record) == was_marked(earlier, term, record)
        } else {
          was_marked(earlier, term, record) or not was_marked(histories, term, record)
        }
      }
    }
}

// Drops what the histories say of the records before a number, and any that say nothing more.
pub fn Marking.forget(edit self, before: Size) {
  claim ends_no_later(@histories, old @histories)
  claim reach_past(@histories, before)
  claim every term: u64 {
    is_marked(@histories, term) == is_marked(old @histories, term)
  }

  claim every term: u64 {
    every record: Size {
      record < before
        or was_marked(@histories, term, record) == was_marked(old @histories, term, record)
    }
  }

  @histories.retain((_, history) => history.unmarked_from is not some(end) or end > before)

  // A gap that ends just there stays, so that `unmark` can still tell if the mark met no record.
  for _, edit history in @histories { history.gaps.retain(gap => gap.end >= before) }
}

// Whether each term that has a history is marked, or was unmarked after this record came, and has
// no gap that ends before it.
pub spec fn reach_past(histories: Histories, record: Int) -> Bool {
  every _, history in histories {
    (history.unmarked_from else record + 1) > record
      and every gap in history.gaps { gap.end >= record }
  }
}

// Whether any of the clauses' terms has a history. If not, no batch is paired for them.
pub inline fn Marking.knows_any(self, clauses: [List<u64>]) -> Bool {
  claim result or every terms in clauses {
    every term in terms { not @histories.has(term) }
  }

  not @histories.is_empty() and clauses.any(terms => terms.any(term => @histories.has(term)))
}

// Returns a mask of the batches that are paired for a term. An empty open batch isn't in it.
pub fn Marking.paired_columns(self, term: u64, batches: [Batch]) -> List<u64> {
  proved require cover_stream(batches), end_by(@histories, batches[batches.size - 1].records.end)
  claim result.size == (batches.size + 63) / 64
  claim every column: Int {
    mask.has(result, column)
      == (0 <= column < batches.size and is_paired(@histories, term, batches[column].records))
  }

  size = (batches.size + 63) / 64
  history = @histories.get(term) else return List.filled(size, u64(0))
  end = history.unmarked_from else Size.largest()
  count = batches.partition_point(batch => batch.records.size() > 0 and batch.records.end <= end)
  var columns = mask.first_columns(count, size)
  for at, gap in history.gaps {
    invariant every column: Int {
      mask.has(columns, column)
        == (0 <= column < count and every done in history.gaps[..at] {
          batches[column].records.end <= done.start or done.end <= batches[column].records.start
        })
    }

    first = batches.partition_point(batch => batch.records.end <= gap.start)
    after = batches.partition_point(batch => batch.records.start < gap.end)
    mask.remove_range(edit columns, first, after)
  }

  prove every column, batch in batches {
    if is_paired(@histories, term, batch.records) { mask.has(columns, column) }
  } by {
    prove was_marked(@histories, term, batch.records.end - 1)
    prove every gap in history.gaps {
      batch.records.end <= gap.start or gap.end <= batch.records.start
    } by {
      prove not batch.records.has(max(gap.start, batch.records.start))
        or was_marked(@histories, term, max(gap.start, batch.records.start))
    }
  }

  columns
}
