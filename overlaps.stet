// Clauses that share a term don't pass independently, since one fluke of that term passes them all.
// So a batch that failed several clauses still came close, if one term is in each of those.

import ./estimate { Clause, Condition }
import ./mask

// Returns a condition for each set of terms that are in the same two or more clauses. Its misses
// are the batches that failed at least two of those clauses, and no other.
pub fn conditions(clauses: [Clause], searched: [u64]) -> List<Condition> {
  proved require every clause in clauses { clause.passed.size == searched.size }
  claim every condition in result { condition.misses.size == searched.size }

  var found = List<Condition>()
  overlaps = shared_terms(clauses)
  if overlaps.is_empty() { return found }

  var all = Failures.new(clauses.size, searched.size)
  for clause in clauses { all.add(clause.passed) }
  several = all.more_than_one(searched)

  for numbers, terms in overlaps {
    var own = Failures.new(clauses.size, searched.size)
    for number in numbers { own.add(clauses[number].passed) }
    var misses = copy several
    mask.subtract(edit misses, own.differences(all))
    if not mask.is_empty(misses) { found.push(Condition { term_count: terms.size, misses }) }
  }

  found
}

// Returns the terms that are in several clauses, grouped by the numbers of those clauses.
fn shared_terms(clauses: [Clause]) -> Map<List<Size>, List<u64>> {
  claim every numbers, _ in result { are_below(numbers, clauses.size) }

  var places = Map<u64, List<Size>>(), sets = Map<List<Size>, List<u64>>()
  if clauses.size < 2 { return sets }
  for number, clause in clauses {
    invariant every _, numbers in places { are_below(numbers, clauses.size) }

    for term in clause.terms {
      invariant every _, numbers in places { are_below(numbers, clauses.size) }

      places.get_or_insert(term, []).push(number)
    }
  }

  for term, numbers in places {
    invariant every key, _ in sets { are_below(key, clauses.size) }

    if numbers.size > 1 { sets.get_or_insert(numbers, []).push(term) }
  }

  sets
}

spec fn are_below(numbers: [Size], limit: Int) -> Bool {
  every number in numbers { number < limit }
}

// How many clauses each batch failed, as a mask for each binary digit, with the lowest first.
type Failures { mask_size: Size, digits: List<List<u64>> }
  claim every digit in @digits { digit.size == @mask_size }

// There are enough digits for a count of `most`.
fn Failures.new(most: Size, mask_size: Size) -> Failures {
  Failures { mask_size, digits: List.filled(u64(most).bit_width(), List.filled(mask_size, u64(0))) }
}

simd fn Failures.add(edit self, passed: [u64]) {
  require passed.size == @mask_size

  var carry = passed.map(word => ~word)
  for edit digit in @digits {
    for at in 0..carry.size {
      (digit[at], carry[at]) = (digit[at] ^ carry[at], digit[at] & carry[at])
    }
  }
}

fn Failures.more_than_one(self, searched: [u64]) -> List<u64> {
  require searched.size == @mask_size

  var found = List.filled(@mask_size, u64(0))
  for place in 1..@digits.size { mask.unite(edit found, @digits[place]) }
  mask.intersect(edit found, searched)
  found
}

// Returns a mask of the batches whose two counts differ.
simd fn Failures.differences(self, other: Failures) -> List<u64> {
  require other.mask_size == @mask_size, other.digits.size == @digits.size

  var found = List.filled(@mask_size, u64(0))
  for place, digit in @digits {
    for at, word in other.digits[place] { found[at] |= word ^ digit[at] }
  }

  found
}
