// Works out which of some groups each of their members is in.

// The numbers of each member's groups, in ascending order.
pub type Memberships<Member: Key + Plain> = Map<Member, List<Size>>

pub fn of<Member: Key + Plain>(groups: [[Member]]) -> Memberships<Member> {
  claim are_true(result, groups) and every at, group in groups { lists(result, group, at) }

  var found = Memberships<Member>()
  for at, group in groups {
    for next, member in group {
      invariant are_true(found, groups) and lists(found, group[..next], at)
      invariant every done in 0..at { lists(found, groups[done], done) }

      found.get_or_insert(member, []).push(at)
    }
  }

  found
}

// Whether each member is in some group, and in all of those that are listed for it.
pub spec fn are_true<Member: Key + Plain>(found: Memberships<Member>, groups: [[Member]]) -> Bool {
  every member, numbers in found {
    numbers.size > 0 and every at in numbers { at < groups.size and groups[at].has(member) }
  }
}

// Whether this group is listed for each of the members.
pub spec fn lists<Member: Key + Plain>(
  found: Memberships<Member>,
  members: [Member],
  at: Int,
) -> Bool {
  every member in members {
    found.get(member) is some(numbers) and any number in numbers { number == at }
  }
}

pub spec fn are_below(numbers: [Size], limit: Int) -> Bool {
  every number in numbers { number < limit }
}
