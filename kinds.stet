// Sorts a query's terms into kinds, each of which has the terms that are in just the same groups.
// Work that's done for a kind then serves all of those groups.

// `groups` has the numbers of the kind's groups.
pub data Kind { terms: List<u64>, groups: List<Size> }

// A search keeps a few masks for each kind, and long groups that overlap in many ways could make a
// kind of each term. So once there are this many more kinds than groups, a term that would start
// another joins a kind of each of its groups instead, if it may. The spans are the same, but the
// estimate doesn't see that the groups share it.
const spare_kinds = 1024

pub fn of(groups: [List<u64>], may_split: pure fn(u64) -> Bool) -> List<Kind> {
  claim every kind in result {
    every at in kind.groups {
      at < groups.size and every term in kind.terms { groups[at].has(term) }
    }
  }

  claim every at, group in groups {
    every term in group {
      any kind in result { kind.terms.has(term) and kind.groups.has(at) }
    }
  }

  var kinds = Map<List<Size>, List<u64>>()
  for term, numbers in places(groups) {
    if kinds.size - groups.size < spare_kinds or kinds.has(numbers) or not may_split(term) {
      kinds.get_or_insert(numbers, []).push(term)
    } else {
      for at in numbers { kinds.get_or_insert([at], []).push(term) }
    }
  }

  kinds.map((numbers, terms) => Kind { terms, groups: numbers })
}

// Returns the numbers of the groups that each term is in.
fn places(groups: [List<u64>]) -> Map<u64, List<Size>> {
  var found = Map<u64, List<Size>>()
  for at, group in groups {
    for term in group { found.get_or_insert(term, []).push(at) }
  }

  found
}
