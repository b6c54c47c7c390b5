// One way for a batch to pass a search that uses pairs (routes.stet).

import ./counts { Counts }
import ./estimate { Clause }
import ./mask

// Clauses whose terms may only count in some batches, as a pair does in those that are paired and
// seem to have both of its terms. A term that isn't in `counted` counts in all that were
// `searched`.
pub type Route {
  pub readonly searched: List<u64>,
  pub readonly clauses: List<Clause> = [],
  counted: Map<u64, List<u64>> = Map(),
}
  claim every clause in @clauses { clause.passed.size == @searched.size }
  claim every _, columns in @counted { columns.size == @searched.size }

pub fn Route.new(take searched: List<u64>) -> Route { Route { searched } }

pub fn Route.add(edit self, take terms: List<u64>, take passed: List<u64>) {
  require passed.size == @searched.size

  @clauses.push(Clause { terms, passed })
}

pub fn Route.count_only_in(edit self, term: u64, take columns: List<u64>) {
  require columns.size == @searched.size

  @counted[term] = columns
}

// Sorts the searched batches into masks, by how many of the terms count in each.
pub fn Route.by_term_count(self, terms: [u64]) -> List<(Size, List<u64>)> {
  claim every part in result { part.1.size == @searched.size }

  var counts = Counts.new(terms.size, @searched.size)
  for term in terms { counts.add(@counted.get(term) else @searched) }
  counts.split(@searched)
}

// Masks of the batches in which some clause has a certain size, and of those that failed one.
pub data Trials { tried: List<u64>, failed: List<u64> }

pub spec fn Trials.has_size(self, size: Int) -> Bool {
  @tried.size == size and @failed.size == size
}

pub fn Route.by_size(self) -> Map<Size, Trials> {
  claim every _, trials in result { trials.has_size(@searched.size) }

  var sizes = Map<Size, Trials>()
  blank = List.filled(@searched.size, u64(0))
  for clause in @clauses {
    invariant every _, trials in sizes { trials.has_size(@searched.size) }

    for (term_count, tried) in @by_term_count(clause.terms) {
      invariant every _, trials in sizes { trials.has_size(@searched.size) }

      edit trials = sizes.get_or_insert(term_count, Trials { tried: blank, failed: blank })
      mask.unite(edit trials.tried, tried)
      mask.unite(edit trials.failed, mask.in_both(tried, mask.complement(clause.passed)))
    }
  }

  sizes
}
