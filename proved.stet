// The package's promises, from its user's side. This file is only here for its proofs.
import ./batchsig { Index, Leads, Percent, Query, Settings }

pub type Change = add(List<u64>) | seal | combine(Int, Int, Percent?)

// Once a record has been added, any query that it matches leads to it: at once, and after any
// number of later records, seals and combinings.
pub fn add_then_search(
  edit index: Index,
  terms: List<u64>,
  changes: [Change],
  query: Query,
) -> Leads {
  spec number = old index.record_count()
  spec has_required = every term in query.required { terms.has(term) }
  spec has_alternatives = every group in query.alternatives {
    any term in group { terms.has(term) }
  }

  claim if has_required and has_alternatives {
    any span in result.spans { span.start <= number < span.end }
  }

  record = index.add(terms)
  for change in changes {
    invariant index.summarizes_all(record, terms)

    apply(edit index, change)
  }

  prove if has_required and has_alternatives { query.matches(terms) }
  index.search(query)
}

// No batch is fuller than the settings or a call of `combine` allowed, unless it has one record.
pub fn fill_within(settings: Settings, changes: [Change], most: Percent) -> Index {
  proved require settings.max_fill_percent <= most
  proved require every change in changes {
    if change is :combine(_, _, some(percent)) { percent <= most }
  }

  claim every batch in result.batches {
    batch.set_bits * 100 <= settings.signature_bits * most or batch.records.size() == 1
  }

  var index = Index.new(settings)
  for change in changes {
    invariant index.settings == settings
    invariant every batch in index.batches {
      index.is_within(batch.set_bits, most) or batch.records.size() == 1
    }

    apply(edit index, change)
  }

  index
}

fn apply(edit index: Index, change: Change) {
  match change {
    :add(terms) => index.add(terms)
    :seal => index.seal()
    :combine(before, from, percent) => index.combine(before, from, percent)
  }
}
