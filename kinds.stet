// Sorts a query's terms into kinds, each of which has the terms that are in just the same groups.
// Work that's done for a kind then serves all of those groups.

// `groups` has the numbers of the kind's groups.
pub data Kind { terms: List<u64>, groups: List<Size> }

pub fn of(groups: [List<u64>]) -> List<Kind> {
  claim every kind in result {
    every at in kind.groups {
      at < groups.size and every term in kind.terms { groups[at].has(term) }
    }
  }

  claim every at, group in groups {
    every term in group {
      any kind in result { kind.terms.has(term) and kind.groups.has(at) }
    }
  }

  var kinds = Map<List<Size>, List<u64>>()
  for term, numbers in places(groups) { kinds.get_or_insert(numbers, []).push(term) }
  kinds.map((numbers, terms) => Kind { terms, groups: numbers })
}

// Returns the numbers of the groups that each term is in.
fn places(groups: [List<u64>]) -> Map<u64, List<Size>> {
  var found = Map<u64, List<Size>>()
  for at, group in groups {
    for term in group { found.get_or_insert(term, []).push(at) }
  }

  found
}
