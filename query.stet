import ./wider_groups

// A record matches if it has every required term, and at least one term from each group of
// alternatives. So the empty query matches every record, and an empty group matches none.
pub data Query { required: List<u64> = [], alternatives: List<List<u64>> = [] }

// Tests one record exactly. Use it on the records that you read from a search's spans.
pub fn Query.matches(self, terms: [u64]) -> Bool {
  @required.all(term => terms.has(term))
    and @alternatives.all(group => group.any(term => terms.has(term)))
}

// The query as a list of clauses, each of which a record meets by having any one of its terms.
// Repeats are dropped, as are groups that have a required term or all of another group's, so that
// they cost no time and don't count as more evidence of a false lead. Clauses may still share
// terms.
internal fn Query.clauses(self) -> List<List<u64>> {
  claim every clause in result { @implies(clause) }
  claim every term in @required { result.has([term]) }
  claim every group in @alternatives { @is_covered(group, result) }

  required = Set.of(@required)
  groups = @alternatives.filter_map(group => {
    if group.any(term => required.has(term)) { none } else { without_repeats(group) }
  })

  prove every group in @alternatives { @is_covered(group, groups) }
  needed = wider_groups.leave_out(groups)
  prove every group in @alternatives { @is_covered(group, needed) }
  required.keys().map(term => [term].list()) + needed
}

// The same clauses in an order that doesn't depend on how the query was written.
internal fn in_order(clauses: [List<u64>]) -> List<List<u64>> {
  claim are_among(clauses, result) and are_among(result, clauses)

  clauses.map(terms => terms.sorted()).sorted()
}

internal fn without_repeats<T: Key + Copy>(items: [T]) -> List<T> {
  claim (every item in items { result.has(item) }) and every item in result { items.has(item) }

  Set.of(items).keys()
}

// Whatever meets the query meets this clause.
internal spec fn Query.implies(self, clause: [u64]) -> Bool {
  (any term in @required { clause.has(term) })
    or any group in @alternatives { is_subset(group, clause) }
}

// Whatever has the required terms and meets the clauses meets this group.
internal spec fn Query.is_covered(self, group: [u64], clauses: [List<u64>]) -> Bool {
  (any term in @required { group.has(term) }) or any clause in clauses { is_subset(clause, group) }
}

// Whether each clause has just the terms of one of the others.
internal spec fn are_among(clauses: [List<u64>], others: [List<u64>]) -> Bool {
  every clause in clauses {
    any other in others { is_subset(clause, other) and is_subset(other, clause) }
  }
}

internal spec fn is_subset(terms: [u64], others: [u64]) -> Bool {
  every term in terms { others.has(term) }
}
