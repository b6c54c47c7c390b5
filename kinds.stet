// Sorts a query's terms into kinds, each of which has the terms that are in just the same groups.
// Work that's done for a kind then serves all of those groups.

import ./memberships

// The terms of each kind, by the numbers of its groups.
pub type Kinds = Map<List<Size>, List<u64>>

// A search keeps a few masks for each kind, and long groups that overlap in many ways could make a
// kind of each term. So once there are this many more kinds than groups, a term that would start
// another joins a kind of each of its groups instead, if it may. The spans are the same, but the
// estimate doesn't see that the groups share it.
const spare_kinds = 1024

pub fn of(groups: [List<u64>], may_split: pure fn(u64) -> Bool) -> Kinds {
  claim are_in(result, groups)
  claim every at, group in groups {
    every term in group { is_listed(result, term, at) }
  }

  var kinds = Kinds()
  all = memberships.of(groups.map(group => group[..]))
  for term, numbers in all {
    invariant are_in(kinds, groups)
    invariant every done, done_numbers in all {
      _rest.has(done) or every at in done_numbers { is_listed(kinds, done, at) }
    }

    if kinds.size - groups.size < spare_kinds or kinds.has(numbers) or not may_split(term) {
      add(edit kinds, numbers, term)
    } else {
      spec before = kinds
      for next, at in numbers {
        invariant are_in(kinds, groups) and keeps(kinds, before)
        invariant every done in numbers[..next] { is_listed(kinds, term, done) }

        add(edit kinds, [at], term)
      }
    }
  }

  kinds
}

fn add(edit kinds: Kinds, numbers: List<Size>, term: u64) {
  claim keeps(kinds, old kinds) and every at in numbers { is_listed(kinds, term, at) }
  claim every key, terms in kinds {
    (key == numbers or (old kinds).has(key)) and every other in terms {
      (key == numbers and other == term) or ((old kinds).has(key) and (old kinds)[key].has(other))
    }
  }

  kinds.get_or_insert(numbers, []).push(term)
}

// Whether each kind's terms are in all of its groups.
pub spec fn are_in(kinds: Kinds, groups: [List<u64>]) -> Bool {
  every numbers, terms in kinds {
    every at in numbers {
      at < groups.size and every term in terms { groups[at].has(term) }
    }
  }
}

pub spec fn is_listed(kinds: Kinds, term: u64, at: Size) -> Bool {
  any numbers, terms in kinds { numbers.has(at) and terms.has(term) }
}

spec fn keeps(kinds: Kinds, earlier: Kinds) -> Bool {
  every numbers, terms in earlier {
    kinds.has(numbers) and every term in terms { kinds[numbers].has(term) }
  }
}
