// Lays a query out for a search with pairs: its terms by kind, and its groups as lists of kinds.

part of batchsig

// One of a query's terms, with masks of the batches that seem to have it, and that are paired for
// it. Most terms have none of the latter, and `is_paired` says so.
type Asked { term: u64, seen: List<u64>, paired_columns: List<u64>, is_paired: Bool }

// Terms that are in just the same groups (kinds.stet), and the numbers of those. A term is plain if
// no batch is paired for it, and `plain_seen` is a mask of the batches that seem to have any that
// is. So the work for a long query goes by its different pairs that have a marked term, and not by
// all of its pairs.
type Kind {
  terms: List<u64>,
  groups: List<Size>,
  paired_terms: List<Asked>,
  plain_terms: List<u64>,
  plain_seen: List<u64>,
}

// One of a query's clauses, with its terms in ascending order, and the numbers of their kinds.
// `paired_kinds` repeats those that have paired terms, and `plain_seen` is for all of them.
type Group { terms: List<u64>, kinds: List<Size>, paired_kinds: List<Size>, plain_seen: List<u64> }

// A query, as a search with pairs sees it. `all_groups` has the numbers of the groups, and
// `paired_groups` of those that have paired terms.
type Plan {
  kinds: List<Kind>,
  groups: List<Group>,
  all_groups: List<Size>,
  paired_groups: List<Size>,
  paired_term_count: i128,
}

// The numbers of the groups that may have a term which doesn't go together with this one.
fn Plan.may_part_from(self, asked: Asked) -> [Size] {
  if asked.is_paired { @all_groups } else { @paired_groups }
}

fn Group.has(self, term: u64) -> Bool {
  claim if result { @terms.has(term) }

  @terms.get(@terms.partition_point(other => other < term)) == term
}

fn Index.plan_for(self, clauses: [List<u64>]) -> Plan {
  claim @describes(result) and result.groups.size == clauses.size
  claim every at, terms in clauses { result.groups[at].terms == terms }

  sorted = kinds
    .of(clauses, may_split: term => @is_plain(term))
    .map((numbers, terms) => @kind_of(terms, numbers))
  var members = List.filled(clauses.size, List<Size>())
  for number, kind in sorted {
    invariant list_members(members, sorted[..number]) and members.size == clauses.size

    spec before = members
    for next, at in kind.groups {
      invariant every group, numbers in members {
        every member: Size {
          numbers.has(member)
            == (before[group].has(member) or (member == number and kind.groups[..next].has(group)))
        }
      }

      members[at].push(number)
    }
  }

  groups = List.filled_by(clauses.size, at => @group_of(clauses[at], members[at], sorted))
  all_groups = List.filled_by(groups.size, at => Size(at))
  paired_groups = all_groups.filter(at => not groups[at].paired_kinds.is_empty())
  Plan {
    kinds: sorted,
    groups,
    all_groups,
    paired_groups,
    paired_term_count: sorted.sum(kind => i128(kind.paired_terms.size)),
  }
}

fn Index.kind_of(self, terms: [u64], groups: [Size]) -> Kind {
  claim @describes_kind(result) and result.terms == terms and result.groups == groups

  var paired_terms = List<Asked>(), plain_terms = List<u64>()
  for term in terms {
    if @is_plain(term) { plain_terms.push(term) } else { paired_terms.push(@asked(term)) }
  }

  plain_seen = @columns_with_any(plain_terms)
  Kind { terms, groups, paired_terms, plain_terms, plain_seen }
}

fn Index.group_of(self, terms: [u64], numbers: [Size], all: [Kind]) -> Group {
  proved require make_up(terms, numbers, all), every kind in all { @describes_kind(kind) }
  claim @describes_group(result, all) and result.terms == terms

  var plain_seen = List.filled(@grid.mask_size(), u64(0))
  for number in numbers { mask.unite(edit plain_seen, all[number].plain_seen) }
  paired_kinds = numbers.filter(number => not all[number].paired_terms.is_empty())
  Group { terms, kinds: numbers, paired_kinds, plain_seen }
}

fn Index.is_plain(self, term: u64) -> Bool {
  claim if result { @is_never_paired(term) }

  not @marking.histories.has(term) or mask.is_empty(@marking.paired_columns(term, @batches))
}

fn Index.asked(self, term: u64) -> Asked {
  claim @knows(result) and result.term == term

  paired_columns = @marking.paired_columns(term, @batches)
  is_paired = not mask.is_empty(paired_columns)
  Asked { term, seen: @columns_with_any([term]), paired_columns, is_paired }
}

// Whether a term's masks are right.
spec fn Index.knows(self, asked: Asked) -> Bool {
  asked.has_size(@grid.mask_size())
    and (every column: Int {
      mask.has(asked.seen, column)
        == (0 <= column < @batches.size and @seems_to_have(column, asked.term))
    })
    and (every column: Int {
      mask.has(asked.paired_columns, column) == @is_paired(column, asked.term)
    })
    and (asked.is_paired or @is_never_paired(asked.term))
}

spec fn Index.is_never_paired(self, term: u64) -> Bool {
  every column: Int { not @is_paired(column, term) }
}

spec fn Asked.has_size(self, size: Int) -> Bool {
  @seen.size == size and @paired_columns.size == size
}

// Whether each of the terms is either paired or plain, and there are no others.
spec fn Index.sorts(self, terms: [u64], paired_terms: [Asked], plain_terms: [u64]) -> Bool {
  (every asked in paired_terms { @knows(asked) and terms.has(asked.term) })
    and (every term in plain_terms { @is_never_paired(term) and terms.has(term) })
    and every term in terms {
      plain_terms.has(term) or any asked in paired_terms { asked.term == term }
    }
}

spec fn Index.describes_kind(self, kind: Kind) -> Bool {
  @sorts(kind.terms, kind.paired_terms, kind.plain_terms)
    and kind.plain_seen.size == @grid.mask_size()
    and every column: Int {
      mask.has(kind.plain_seen, column)
        == (0 <= column < @batches.size
          and any term in kind.plain_terms { @seems_to_have(column, term) })
    }
}

// Whether the kinds with these numbers have just these terms between them.
spec fn make_up(terms: [u64], numbers: [Size], all: [Kind]) -> Bool {
  (every number in numbers {
    number < all.size and every term in all[number].terms { terms.has(term) }
  })
    and every term in terms {
      any number in numbers { all[number].terms.has(term) }
    }
}

// Whether each group's list has the numbers of just the kinds that are in it.
spec fn list_members(members: [List<Size>], all: [Kind]) -> Bool {
  every at, numbers in members {
    every number: Size {
      numbers.has(number) == (number < all.size and all[number].groups.has(at))
    }
  }
}

spec fn Index.describes_group(self, group: Group, all: [Kind]) -> Bool {
  make_up(group.terms, group.kinds, all)
    and (every number in group.paired_kinds { group.kinds.has(number) })
    and (every number in group.kinds {
      group.paired_kinds.has(number) or all[number].paired_terms.is_empty()
    })
    and group.plain_seen.size == @grid.mask_size()
    and every column: Int {
      mask.has(group.plain_seen, column)
        == any number in group.kinds { mask.has(all[number].plain_seen, column) }
    }
}

spec fn Index.describes(self, plan: Plan) -> Bool {
  (every kind in plan.kinds { @describes_kind(kind) and plan.has_groups(kind.groups) })
    and (every group in plan.groups { @describes_group(group, plan.kinds) })
    and plan.has_groups(plan.all_groups)
    and plan.has_groups(plan.paired_groups)
    and every at, group in plan.groups {
      plan.all_groups.has(at) and (plan.paired_groups.has(at) or group.paired_kinds.is_empty())
    }
}

spec fn Plan.has_groups(self, numbers: [Size]) -> Bool {
  every at in numbers { at < @groups.size }
}
