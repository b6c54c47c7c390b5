// A record matches if it has every required term, and at least one term from each group of
// alternatives. So the empty query matches every record, and an empty group matches none.
pub data Query { required: List<u64> = [], alternatives: List<List<u64>> = [] }

// Tests one record exactly. Use it on the records that you read from a search's spans.
pub fn Query.matches(self, terms: [u64]) -> Bool {
  @required.all(term => terms.has(term))
    and @alternatives.all(group => group.any(term => terms.has(term)))
}

// The query as a list of clauses, each of which a record meets by having any one of its terms.
// Repeats are dropped, as are groups that a required term already meets, so that they cost no time
// and don't count as more evidence against a false lead.
internal fn Query.clauses(self) -> List<List<u64>> {
  var clauses = List<List<u64>>()
  for term in @required { clauses.push([term]) }

  required = Set.of(@required)
  for group in @alternatives {
    if not group.any(term => required.has(term)) { clauses.push(without_repeats(group)) }
  }

  without_repeats(clauses)
}

fn without_repeats<T: Key + Copy>(items: [T]) -> List<T> { Set.of(items).keys() }
