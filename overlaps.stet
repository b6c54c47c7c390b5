// Clauses that share a term don't pass independently, since one fluke of that term passes them all.
// So a batch that failed several clauses still came close, if one term is in each of those.

import ./counts { Counts }
import ./estimate { Clause }
import ./mask

// The sets of terms that are in the same two or more clauses, by the numbers of those, and how many
// clauses each batch failed. There may be as many sets as terms, so no mask is kept for each.
pub data Overlaps { sets: Map<List<Size>, List<u64>>, failures: Counts }

pub fn Overlaps.of(clauses: [Clause], mask_size: Size) -> Overlaps {
  proved require every clause in clauses { clause.passed.size == mask_size }
  claim result.failures.mask_size == mask_size and are_from(result.sets, clauses)

  var overlaps = Overlaps { sets: shared_terms(clauses), failures: Counts.new(mask_size) }
  if overlaps.sets.is_empty() { return overlaps }
  for clause in clauses { overlaps.failures.add(mask.complement(clause.passed)) }
  overlaps
}

// Returns a mask of the batches that failed at least two of the clauses with these numbers, and no
// other. Any one of their shared terms would have let those pass.
pub fn Overlaps.misses(self, numbers: [Size], clauses: [Clause], searched: [u64]) -> List<u64> {
  proved require every clause in clauses { clause.passed.size == searched.size }
  proved require @failures.mask_size == searched.size, are_below(numbers, clauses.size)
  claim result.size == searched.size

  var own = Counts.new(searched.size)
  for number in numbers { own.add(mask.complement(clauses[number].passed)) }
  var misses = own.more_than_one(searched)
  mask.subtract(edit misses, own.differences(@failures))
  misses
}

// Returns the terms that are in several clauses, grouped by the numbers of those clauses.
fn shared_terms(clauses: [Clause]) -> Map<List<Size>, List<u64>> {
  claim are_from(result, clauses)

  var places = Map<u64, List<Size>>(), sets = Map<List<Size>, List<u64>>()
  if clauses.size < 2 { return sets }
  for number, clause in clauses {
    invariant every key, numbers in places {
      are_below(numbers, clauses.size) and is_in_any(key, clauses)
    }

    for term in clause.terms {
      invariant every key, numbers in places {
        are_below(numbers, clauses.size) and is_in_any(key, clauses)
      }

      places.get_or_insert(term, []).push(number)
    }
  }

  for term, numbers in places {
    invariant are_from(sets, clauses)

    if numbers.size > 1 { sets.get_or_insert(numbers, []).push(term) }
  }

  sets
}

pub spec fn are_from(sets: Map<List<Size>, List<u64>>, clauses: [Clause]) -> Bool {
  every numbers, terms in sets {
    are_below(numbers, clauses.size) and every term in terms { is_in_any(term, clauses) }
  }
}

pub spec fn are_below(numbers: [Size], limit: Int) -> Bool {
  every number in numbers { number < limit }
}

spec fn is_in_any(term: u64, clauses: [Clause]) -> Bool {
  any clause in clauses { clause.terms.has(term) }
}
