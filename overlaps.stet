// Clauses that share a term don't pass independently, since one fluke of that term passes them all.
// So a batch that failed several clauses still came close, if one term is in each of those.

import ./counts { Counts }
import ./estimate { Clause, Condition }
import ./mask

// Visits a condition for each set of terms that are in the same two or more clauses. Its misses are
// the batches that failed at least two of those clauses, and no other. They come one at a time,
// since there may be as many as there are terms.
pub fn each_condition(clauses: [Clause], searched: [u64], visit: fn(Condition)) {
  proved require every clause in clauses { clause.passed.size == searched.size }

  overlaps = shared_terms(clauses)
  if overlaps.is_empty() { return }

  var all = Counts.new(searched.size)
  for clause in clauses { all.add(mask.complement(clause.passed)) }
  several = all.more_than_one(searched)

  for numbers, terms in overlaps {
    var own = Counts.new(searched.size)
    for number in numbers { own.add(mask.complement(clauses[number].passed)) }
    var misses = copy several
    mask.subtract(edit misses, own.differences(all))
    if not mask.is_empty(misses) { visit(Condition { terms, misses }) }
  }
}

// Returns the terms that are in several clauses, grouped by the numbers of those clauses.
fn shared_terms(clauses: [Clause]) -> Map<List<Size>, List<u64>> {
  claim every numbers, _ in result { are_below(numbers, clauses.size) }

  var places = Map<u64, List<Size>>(), sets = Map<List<Size>, List<u64>>()
  if clauses.size < 2 { return sets }
  for number, clause in clauses {
    invariant every _, numbers in places { are_below(numbers, clauses.size) }

    for term in clause.terms {
      invariant every _, numbers in places { are_below(numbers, clauses.size) }

      places.get_or_insert(term, []).push(number)
    }
  }

  for term, numbers in places {
    invariant every key, _ in sets { are_below(key, clauses.size) }

    if numbers.size > 1 { sets.get_or_insert(numbers, []).push(term) }
  }

  sets
}

spec fn are_below(numbers: [Size], limit: Int) -> Bool {
  every number in numbers { number < limit }
}
