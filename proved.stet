// The package's promises, from its user's side. This file is only here for its proofs.
import ./batchsig { Index, Leads, Percent, Query, Settings, Span, is_set_by }

pub type Change = add(List<u64>) | seal | combine(Int, Int, Percent?) | reload

// Once a record has been added, any query that it matches leads to it: at once, and after any
// number of later records, seals, combinings and reloads.
pub fn add_then_search(
  edit index: Index,
  terms: List<u64>,
  changes: [Change],
  query: Query,
) -> Leads {
  spec number = old index.record_count()
  spec has_required = every term in query.required { terms.has(term) }
  spec has_alternatives = every group in query.alternatives {
    any term in group { terms.has(term) }
  }

  claim succeeds
    and if has_required and has_alternatives {
      any span in result.spans { span.start <= number < span.end }
    }

  record = index.add(terms)
  for change in changes {
    invariant index.summarizes_all(record, terms)

    apply(edit index, change)
  }

  index.search(query)
}

// No batch is fuller than the settings or a call of `combine` allowed, unless it has one record.
pub fn fill_within(settings: Settings, changes: [Change], most: Percent) -> Index {
  proved require settings.max_fill_percent <= most
  proved require every change in changes {
    if change is :combine(_, _, some(percent)) { percent <= most }
  }

  claim succeeds and every batch in result.batches {
    batch.set_bits * 100 <= settings.signature_bits * most or batch.records.size() == 1
  }

  var index = Index.new(settings)
  for change in changes {
    invariant index.settings == settings
    invariant every batch in index.batches {
      index.is_within(batch.set_bits, most) or batch.records.size() == 1
    }

    apply(edit index, change)
  }

  index
}

// Each batch's `set_bits` counts just the bits that its own records set, and a search returns just
// the batches whose own records set the bits that the query needs.
pub fn fill_then_search(settings: Settings, changes: [Change], query: Query) -> (Index, Leads) {
  spec stream = added(changes)
  claim succeeds and result.0.record_count() == stream.size
  claim succeeds and every batch in result.0.batches {
    batch.set_bits == range_list(0, settings.signature_bits)
      .count(row => is_set_by(settings, stream, batch.records, row))
  }

  claim succeeds and every span: Span {
    result.1.spans.has(span)
      == (span.size() > 0
        and (any batch in result.0.batches { batch.records == span })
        and fits(settings, stream, span, query))
  }

  var index = Index.new(settings)
  for at, change in changes {
    invariant index.settings == settings and index.follows(stream)
    invariant index.record_count() == added(changes[..at]).size

    proof starts_alike(changes, at + 1)
    apply(edit index, change)
  }

  prove every column, batch in index.batches {
    batch.set_bits == range_list(0, settings.signature_bits)
      .count(row => is_set_by(settings, stream, batch.records, row))
  } by {
    batchsig.count_follows(index, stream, column)
  }

  prove every column, batch in index.batches {
    index.passes(column, query) == fits(settings, stream, batch.records, query)
  }

  leads = index.search(query)
  (index, leads)
}

// The stream of records that the changes add.
spec fn added(changes: [Change]) -> [List<u64>] {
  claim result.size <= changes.size

  last = changes.last() else return []
  earlier = added(changes[..changes.size - 1])
  if last is :add(terms) { earlier + [terms] } else { earlier }
}

proof fn starts_alike(changes: [Change], count: Int) {
  require 0 <= count <= changes.size
  claim added(changes[..count]).is_prefix_of(added(changes))

  if count < changes.size { starts_alike(changes[..changes.size - 1], count) }
}

// Whether a span's records, between them, set the bits of the terms that a query needs.
spec fn fits(settings: Settings, stream: [List<u64>], span: Span, query: Query) -> Bool {
  (every term in query.required { sets_all_of(settings, stream, span, term) })
    and every group in query.alternatives {
      any term in group { sets_all_of(settings, stream, span, term) }
    }
}

spec fn sets_all_of(settings: Settings, stream: [List<u64>], span: Span, term: u64) -> Bool {
  every n in 0..settings.bits_per_term { is_set_by(settings, stream, span, settings.row(term, n)) }
}

// What was saved always loads, as the same index.
pub fn reloaded(index: Index) -> Index {
  claim succeeds and result.is_copy_of(index)
  claim succeeds and result.keeps_all_of(index) and result.follows_like(index)

  Index.from_bytes(index.to_bytes())
}

fn apply(edit index: Index, change: Change) {
  match change {
    :add(terms) => index.add(terms)
    :seal => index.seal()
    :combine(before, from, percent) => index.combine(before, from, percent)
    :reload => index = reloaded(index)
  }
}
