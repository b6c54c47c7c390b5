// Clauses that share a term don't pass independently, since one fluke of that term passes them all.
// So a batch that failed several clauses still came close, if one term is in each of those.

import ./counts { Counts }
import ./estimate { Clause }
import ./mask
import ./memberships { are_below }

// The sets of members that are in the same two or more clauses, by the numbers of those.
pub type Sets<Member: Key + Plain> = Map<List<Size>, List<Member>>

// Those sets, and how many clauses each batch failed. There may be as many sets as terms, so no
// mask is kept for each.
pub data Overlaps<Member: Key + Plain> { sets: Sets<Member>, failures: Counts }

pub fn of<Member: Key + Plain>(clauses: [Clause<Member>], mask_size: Size) -> Overlaps<Member> {
  proved require every clause in clauses { clause.passed.size == mask_size }
  claim result.failures.mask_size == mask_size and are_from(result.sets, clauses)

  var overlaps = Overlaps { sets: shared_members(clauses), failures: Counts.new(mask_size) }
  if overlaps.sets.is_empty() { return overlaps }
  for clause in clauses { overlaps.failures.add(mask.complement(clause.passed)) }
  overlaps
}

// Returns a mask of the batches that failed at least two of the clauses with these numbers, and no
// other. Any one of their shared terms would have let those pass.
pub fn Overlaps.misses(
  self,
  numbers: [Size],
  clauses: [Clause<Member>],
  searched: [u64],
) -> List<u64> {
  proved require every clause in clauses { clause.passed.size == searched.size }
  proved require @failures.mask_size == searched.size, are_below(numbers, clauses.size)
  claim result.size == searched.size

  var own = Counts.new(searched.size)
  for number in numbers { own.add(mask.complement(clauses[number].passed)) }
  var misses = own.more_than_one(searched)
  mask.subtract(edit misses, own.differences(@failures))
  misses
}

fn shared_members<Member: Key + Plain>(clauses: [Clause<Member>]) -> Sets<Member> {
  claim are_from(result, clauses)

  var sets = Sets<Member>()
  if clauses.size < 2 { return sets }
  for member, numbers in memberships.of(clauses.map(clause => clause.members[..])) {
    invariant are_from(sets, clauses)

    if numbers.size > 1 { sets.get_or_insert(numbers, []).push(member) }
  }

  sets
}

pub spec fn are_from<Member: Key + Plain>(sets: Sets<Member>, clauses: [Clause<Member>]) -> Bool {
  every numbers, members in sets {
    are_below(numbers, clauses.size) and every member in members { is_in_any(member, clauses) }
  }
}

spec fn is_in_any<Member: Key + Plain>(member: Member, clauses: [Clause<Member>]) -> Bool {
  any clause in clauses { clause.members.has(member) }
}
