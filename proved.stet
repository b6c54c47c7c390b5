// The package's promise, from its user's side. This file is only here for its proof.
import ./batchsig { Index, Leads, Percent, Query }

pub type Change = add(List<u64>) | seal | combine(Int, Int, Percent?)

// Once a record has been added, any query that it matches leads to it: at once, and after any
// number of later records, seals and combinings.
pub fn add_then_search(
  edit index: Index,
  terms: List<u64>,
  changes: [Change],
  query: Query,
) -> Leads {
  spec number = old index.record_count()
  spec has_required = every term in query.required { terms.has(term) }
  spec has_alternatives = every group in query.alternatives {
    any term in group { terms.has(term) }
  }

  claim if has_required and has_alternatives {
    any span in result.spans { span.start <= number < span.end }
  }

  record = index.add(terms)
  for change in changes {
    invariant index.summarizes_all(record, terms)

    match change {
      :add(later) => index.add(later)
      :seal => index.seal()
      :combine(before, from, percent) => index.combine(before, from, percent)
    }
  }

  prove if has_required and has_alternatives { query.matches(terms) }
  index.search(query)
}
