// The package's promises, from its user's side. This file is only here for its proofs.
import ./batch { has_enough_records }
import ./batchsig { Entry, Index, Leads, Percent, Query, Settings, Span, is_marked_for, is_set_by }
import ./marking { pair }

pub type Change =
  | add(List<u64>)
  | seal
  | mark(u64)
  | unmark(u64)
  | combine(Int, Int, Percent?)
  | forget(Int)
  | reload

// Once a record has been added, any query that it matches leads to it: at once, and after any
// number of later records, seals, marks, unmarks, combinings and reloads, and any forgetting of the
// records before it.
pub fn add_then_search(
  edit index: Index,
  terms: List<u64>,
  changes: [Change],
  query: Query,
) -> Leads {
  spec number = old index.record_count()
  spec has_required = every term in query.required { terms.has(term) }
  spec has_alternatives = every group in query.alternatives {
    any term in group { terms.has(term) }
  }

  spec is_kept = every change in changes {
    if change is :forget(before) { before <= number }
  }

  claim succeeds
    and if is_kept and has_required and has_alternatives {
      any span in result.spans { span.start <= number < span.end }
    }

  record = index.add(terms)
  for change in changes {
    invariant if is_kept { index.summarizes_all(record, terms) }

    apply(edit index, change)
  }

  index.search(query)
}

// Once a record has been forgotten, no search leads to it, whatever changes come after.
pub fn forget_then_search(
  edit index: Index,
  before: Int,
  changes: [Change],
  query: Query,
) -> Leads {
  spec count = old index.record_count()
  claim succeeds and every span in result.spans {
    every record in span.start..span.end { record >= before or record >= count }
  }

  index.forget(before)
  for change in changes {
    invariant index.first_kept() >= min(before, count)

    apply(edit index, change)
  }

  index.search(query)
}

// Once a batch has lost some of its records, even while it was open, combining never adds to it,
// whatever changes came between. This returns the index as it was just before that combining.
pub fn forget_then_combine(
  edit index: Index,
  first: Int,
  changes: [Change],
  before: Int,
  from: Int,
  percent: Percent?,
) -> Index {
  spec batches = old index.batches
  claim succeeds and every batch in batches {
    if batch.records.start < first <= result.first_kept() < batch.records.end {
      index.batches[0] == result.batches[0]
    }
  }

  index.forget(before: first)
  for change in changes {
    invariant every batch in batches {
      if batch.records.start < first < batch.records.end {
        index.first_kept() >= batch.records.end
          or (index.is_partly_forgotten() and index.batches[0].records.end >= batch.records.end)
      }
    }

    apply(edit index, change)
  }

  earlier = copy index
  index.combine(before, from, percent)
  earlier
}

// However long its stream has been, an index that keeps only its last `count` records has no more
// sealed batches than that.
pub fn keep_last(edit index: Index, count: Size) {
  claim index.batches.size - 1 <= count

  index.forget(before: index.record_count() - count)
  proof has_enough_records(index.batches)
}

// No batch is fuller than the settings or a call of `combine` allowed, unless it has one record.
pub fn fill_within(settings: Settings, changes: [Change], most: Percent) -> Index {
  proved require settings.max_fill_percent <= most
  proved require every change in changes {
    if change is :combine(_, _, some(percent)) { percent <= most }
  }

  claim succeeds and every batch in result.batches {
    batch.set_bits * 100 <= settings.signature_bits * most or batch.records.size() == 1
  }

  var index = Index.new(settings)
  for change in changes {
    invariant index.settings == settings
    invariant every batch in index.batches {
      index.is_within(batch.set_bits, most) or batch.records.size() == 1
    }

    apply(edit index, change)
  }

  index
}

// Each batch's `set_bits` counts just the bits that its own records set, and a search returns just
// the batches whose own records set the bits that the query needs. The oldest batch's own records
// may include forgotten ones, from `since` on.
pub fn fill_then_search(settings: Settings, changes: [Change], query: Query) -> (Index, Leads) {
  spec stream = added(changes)
  claim succeeds and result.0.record_count() == stream.size
  claim succeeds and every term: u64 { result.0.is_marked(term) == marked(changes).has(term) }
  claim succeeds and result.0.first_kept() == forgotten(changes)
  claim succeeds and any since: Size {
    since <= forgotten(changes)
      and has_counts(result.0, settings, stream, since)
      and has_spans(result.0, settings, stream, since, query, result.1)
  }

  var index = Index.new(settings)
  spec var since: Size = 0
  for at, change in changes {
    invariant index.settings == settings
      and index.follows(stream, since)
      and index.follows_marks(stream)
    invariant index.first_kept() == forgotten(changes[..at])
    invariant index.record_count() == added(changes[..at]).size
    invariant every term: u64 { index.is_marked(term) == marked(changes[..at]).has(term) }

    proof starts_alike(changes, at + 1)
    spec earlier = index
    apply(edit index, change)
    spec since = index.since_after(earlier, since)
  }

  prove every column, batch in index.batches {
    batch.set_bits == range_list(0, settings.signature_bits)
      .count(row => is_set_by(settings, stream, index.sources(batch.records, since), row))
  } by {
    batchsig.count_follows(index, stream, since, column)
  }

  prove every column, batch in index.batches {
    if batch.records.size() > 0 {
      index.passes(column, query)
        == fits(settings, stream, batch.records, index.sources(batch.records, since), query)
    }
  } by {
    passes_if_fits(index, stream, since, column, query)
  }

  leads = index.search(query)
  prove has_counts(index, settings, stream, since)
  prove has_spans(index, settings, stream, since, query, leads)
  (index, leads)
}

spec fn has_counts(index: Index, settings: Settings, stream: [Entry], since: Size) -> Bool {
  every batch in index.batches {
    batch.set_bits == range_list(0, settings.signature_bits)
      .count(row => is_set_by(settings, stream, index.sources(batch.records, since), row))
  }
}

spec fn has_spans(
  index: Index,
  settings: Settings,
  stream: [Entry],
  since: Size,
  query: Query,
  leads: Leads,
) -> Bool {
  every span: Span {
    leads.spans.has(span)
      == (span.size() > 0
        and (any batch in index.batches { batch.records == span })
        and fits(settings, stream, span, index.sources(span, since), query))
  }
}

// Two required terms never lead to a batch that had one of them marked for each of its kept
// records, and whose records don't set the bits of their pair. For the oldest batch, forgotten ones
// may.
pub fn fill_then_require(settings: Settings, changes: [Change], query: Query) -> Leads {
  spec stream = added(changes)
  claim succeeds and every span in result.spans {
    sources = Span {
      start: if span.start == forgotten(changes) { 0 } else { span.start },
      end: span.end,
    }

    every term in query.required {
      every other in query.required {
        if other != term and is_marked_for(stream, span, term) {
          sets_all_of(settings, stream, sources, pair(term, other))
        }
      }
    }
  }

  fill_then_search(settings, changes, query).1
}

// The stream of records that the changes add.
spec fn added(changes: [Change]) -> [Entry] {
  require changes.size <= Size.max_items()
  claim result.size <= changes.size

  last = changes.last() else return []
  earlier = added(changes[..changes.size - 1])
  if last is :add(terms) {
    earlier + [Entry { terms, marked: marked(changes[..changes.size - 1]) }]
  } else {
    earlier
  }
}

// How many records the changes forget.
spec fn forgotten(changes: [Change]) -> Int {
  require changes.size <= Size.max_items()

  last = changes.last() else return 0
  earlier = forgotten(changes[..changes.size - 1])
  if last is :forget(before) { max(earlier, min(before, added(changes).size)) } else { earlier }
}

// The terms that are marked after the changes.
spec fn marked(changes: [Change]) -> [u64] {
  claim result.size <= changes.size

  last = changes.last() else return []
  earlier = marked(changes[..changes.size - 1])
  match last {
    :mark(term) => earlier + [term]
    :unmark(term) => earlier.filter(other => other != term)
    else => earlier
  }
}

proof fn starts_alike(changes: [Change], count: Int) {
  require 0 <= count <= changes.size <= Size.max_items()
  claim added(changes[..count]).is_prefix_of(added(changes))

  if count < changes.size { starts_alike(changes[..changes.size - 1], count) }
}

// Whether a batch's sources, between them, set the bits of the terms and pairs that a query needs.
// Its span, which has just the kept ones, decides which pairs those are.
spec fn fits(settings: Settings, stream: [Entry], span: Span, sources: Span, query: Query) -> Bool {
  (every term in query.required { fits_with(settings, stream, span, sources, query, term) })
    and every group in query.alternatives {
      any term in group { fits_with(settings, stream, span, sources, query, term) }
    }
}

spec fn fits_with(
  settings: Settings,
  stream: [Entry],
  span: Span,
  sources: Span,
  query: Query,
  term: u64,
) -> Bool {
  sets_all_of(settings, stream, sources, term)
    and (every other in query.required { comes_with(settings, stream, span, sources, term, other) })
    and every group in query.alternatives {
      any other in group { comes_with(settings, stream, span, sources, term, other) }
    }
}

// Whether the other term seems to be in the span, and goes together with the first.
spec fn comes_with(
  settings: Settings,
  stream: [Entry],
  span: Span,
  sources: Span,
  term: u64,
  other: u64,
) -> Bool {
  needs_pair =
    term != other and (is_marked_for(stream, span, term) or is_marked_for(stream, span, other))
  sets_all_of(settings, stream, sources, other)
    and (not needs_pair or sets_all_of(settings, stream, sources, pair(term, other)))
}

proof fn passes_if_fits(index: Index, stream: [Entry], since: Size, column: Int, query: Query) {
  require index.follows(stream, since), index.follows_marks(stream)
  require 0 <= column < index.batches.size, index.batches[column].records.size() > 0

  spec span = index.batches[column].records
  spec sources = index.sources(span, since)
  claim index.passes(column, query) == fits(index.settings, stream, span, sources, query)

  prove every term: u64 {
    index.seems_to_have(column, term) == sets_all_of(index.settings, stream, sources, term)
  }

  prove every term: u64 {
    index.is_paired(column, term) == is_marked_for(stream, span, term)
  }

  prove every term: u64 {
    index.backs(column, term, query)
      == fits_with(index.settings, stream, span, sources, query, term)
  }
}

spec fn sets_all_of(settings: Settings, stream: [Entry], span: Span, term: u64) -> Bool {
  every n in 0..settings.bits_per_term { is_set_by(settings, stream, span, settings.row(term, n)) }
}

// What was saved always loads, as the same index.
pub fn reloaded(index: Index) -> Index {
  claim succeeds and result.is_copy_of(index)
  claim succeeds
    and result.keeps_all_of(index)
    and result.follows_like(index)
    and result.follows_marks_like(index)

  Index.from_bytes(index.to_bytes())
}

fn apply(edit index: Index, change: Change) {
  match change {
    :add(terms) => index.add(terms)
    :seal => index.seal()
    :mark(term) => index.mark(term)
    :unmark(term) => index.unmark(term)
    :combine(before, from, percent) => index.combine(before, from, percent)
    :forget(before) => index.forget(before)
    :reload => index = reloaded(index)
  }
}
