// Narrows a search to the batches where the query's terms go together.

part of batchsig

// One of a query's terms, with masks of the batches that seem to have it, and that are paired for
// it. Most terms have none of the latter, and `is_paired` says so.
type Asked { term: u64, seen: List<u64>, paired: List<u64>, is_paired: Bool }

// One of a query's clauses. `paired` repeats those of its terms that some batch is paired for, and
// `plain` is a mask of the batches that seem to have any of the others. So the work for a long
// query goes by its pairs that have a marked term, and not by all of its pairs.
type Group { terms: List<Asked>, paired: List<Asked>, plain: List<u64> }

// Whether a batch might have this term and one of the group's, and the two not go together.
fn Asked.may_part_from(self, group: Group) -> Bool { @is_paired or not group.paired.is_empty() }

// Takes out of `found`, which has the batches that seem to meet the clauses, those whose terms
// don't go together. It returns about how many false leads to expect, or none if pairs had no say.
fn Index.narrow_by_pairs(
  self,
  clauses: [List<u64>],
  searched: [u64],
  edit found: List<u64>,
) -> F64? {
  proved require searched.size == @grid.mask_size(), found.size == searched.size
  proved require every column: Int {
    if mask.has(found, column) {
      0 <= column < @batches.size and @seems_to_meet(column, clauses)
    }
  }

  claim found.size == searched.size
  claim every column: Int {
    mask.has(found, column) == (mask.has(old found, column) and @passes_all(column, clauses))
  }

  claim if result is some(expected) { not expected < 0.0 }

  if clauses.size < 2 or not @marking.knows_any(clauses) or mask.is_empty(found) { return none }

  // The estimate depends on the order, which a group that's given twice would otherwise change.
  ordered = queries.in_order(clauses)
  groups = ordered.map(terms => @group_of(terms))
  prove every at, terms in ordered { @describes(groups[at]) and groups[at].is_of(terms) }
  if groups.all(group => group.paired.is_empty()) {
    prove every terms in clauses {
      every term in terms {
        every column: Int { not @is_paired(column, term) }
      }
    }

    return none
  }

  prove every column: Int {
    @passes_all(column, clauses)
      == every group in groups { @backs_any(column, group.terms, groups) }
  } by {
    groups_pass_alike(self, column, ordered, groups)
  }

  candidates = replace(edit found, @columns_together(groups, found))
  @false_leads_with_pairs(groups, Outcome { searched, candidates, found })
}

fn Index.group_of(self, terms: [u64]) -> Group {
  claim @describes(result) and result.is_of(terms)

  var group = Group { terms: [], paired: [], plain: List.filled(@grid.mask_size(), u64(0)) }
  for at, term in terms {
    invariant @describes(group) and group.is_of(terms[..at])

    paired = @marking.paired_columns(term, @batches)
    asked = Asked {
      term,
      seen: @columns_with_any([term]),
      paired,
      is_paired: not mask.is_empty(paired),
    }

    if asked.is_paired {
      group.paired.push(asked)
    } else {
      mask.unite(edit group.plain, asked.seen)
    }

    group.terms.push(asked)
  }

  group
}

// Of a mask's batches, which seem to have a term of every group, returns those in which each group
// has a term that's backed by all the others.
fn Index.columns_together(self, groups: [Group], candidates: [u64]) -> List<u64> {
  proved require @are_candidates(candidates, groups)
  claim result.size == candidates.size
  claim every column: Int {
    mask.has(result, column)
      == (mask.has(candidates, column)
        and every group in groups { @backs_any(column, group.terms, groups) })
  }

  var found = copy candidates
  for at, group in groups {
    invariant every column: Int {
      mask.has(found, column)
        == (mask.has(candidates, column)
          and every done in groups[..at] { @backs_any(column, done.terms, groups) })
    }

    var met = List.filled(found.size, u64(0))
    for next, asked in group.terms {
      invariant every column: Int {
        mask.has(met, column)
          == (mask.has(found, column) and @backs_any(column, group.terms[..next], groups))
      }

      backed = @columns_backing(asked, groups, at, found)

      mask.unite(edit met, backed)
    }

    found = met
  }

  found
}

// Of a mask's batches, which seem to have a term of every group, returns those that seem to have
// this term, and a partner for it in each group but its own.
fn Index.columns_backing(
  self,
  asked: Asked,
  groups: [Group],
  own: Size,
  candidates: [u64],
) -> List<u64> {
  proved require @knows(asked), @are_candidates(candidates, groups)
  claim result.size == candidates.size
  claim every column: Int {
    mask.has(result, column)
      == (mask.has(candidates, column)
        and @seems_to_have(column, asked.term)
        and every at, group in groups {
          at == own or @has_partner(column, asked.term, group.terms)
        })
  }

  var found = mask.in_both(candidates, asked.seen)
  for at, group in groups {
    invariant found.size == candidates.size
    invariant every column: Int {
      mask.has(found, column)
        == (mask.has(candidates, column)
          and @seems_to_have(column, asked.term)
          and every done in 0..at {
            done == own or @has_partner(column, asked.term, groups[done].terms)
          })
    }

    if at != own and asked.may_part_from(group) {
      if mask.is_empty(found) { break }
      mask.intersect(edit found, @columns_with_partner(asked, group))
    }
  }

  found
}

// Returns a mask of the batches that seem to have a term of the group which goes together with this
// one.
fn Index.columns_with_partner(self, asked: Asked, group: Group) -> List<u64> {
  proved require @knows(asked), @describes(group)
  claim result.size == @grid.mask_size()
  claim every column: Int {
    mask.has(result, column)
      == (0 <= column < @batches.size and @has_partner(column, asked.term, group.terms))
  }

  var found = if asked.is_paired { List.filled(group.plain.size, u64(0)) } else { group.plain }
  others = if asked.is_paired { group.terms[..] } else { group.paired[..] }
  for at, other in others {
    invariant every column: Int {
      mask.has(found, column)
        == ((not asked.is_paired and mask.has(group.plain, column))
          or (0 <= column < @batches.size and @has_partner(column, asked.term, others[..at])))
    }

    var partners = copy other.seen
    mask.subtract(edit partners, @columns_apart(asked, other))
    mask.unite(edit found, partners)
  }

  found
}

// Returns a mask of the batches in which two terms don't go together.
fn Index.columns_apart(self, asked: Asked, other: Asked) -> List<u64> {
  proved require asked.paired.size == @grid.mask_size(), other.paired.size == @grid.mask_size()
  claim result.size == @grid.mask_size()
  claim if @knows(asked) and @knows(other) {
    every column: Int {
      mask.has(result, column) == not @go_together(column, asked.term, other.term)
    }
  }

  if asked.term == other.term { return List.filled(asked.paired.size, u64(0)) }
  var apart = copy asked.paired
  mask.unite(edit apart, other.paired)
  mask.subtract(edit apart, @columns_with_any([pair(asked.term, other.term)]))
  apart
}

// `passes` and `backs`, for a query's clauses.
spec fn Index.passes_all(self, column: Int, clauses: [List<u64>]) -> Bool {
  every clause in clauses {
    any term in clause { @backs_all(column, term, clauses) }
  }
}

spec fn Index.backs_all(self, column: Int, term: u64, clauses: [List<u64>]) -> Bool {
  @seems_to_have(column, term) and every clause in clauses {
    any other in clause { @is_partner(column, term, other) }
  }
}

// Whether a batch seems to have one of the terms, and a partner for it in each group.
spec fn Index.backs_any(self, column: Int, terms: [Asked], groups: [Group]) -> Bool {
  any asked in terms {
    @seems_to_have(column, asked.term)
      and every group in groups { @has_partner(column, asked.term, group.terms) }
  }
}

spec fn Index.has_partner(self, column: Int, term: u64, others: [Asked]) -> Bool {
  any other in others { @is_partner(column, term, other.term) }
}

// Whether a term's masks are right.
spec fn Index.knows(self, asked: Asked) -> Bool {
  asked.has_size(@grid.mask_size())
    and (every column: Int {
      mask.has(asked.seen, column)
        == (0 <= column < @batches.size and @seems_to_have(column, asked.term))
    })
    and (every column: Int {
      mask.has(asked.paired, column) == @is_paired(column, asked.term)
    })
    and (asked.is_paired or every column: Int { not @is_paired(column, asked.term) })
}

spec fn Asked.has_size(self, size: Int) -> Bool { @seen.size == size and @paired.size == size }

spec fn Index.describes(self, group: Group) -> Bool {
  group.plain.size == @grid.mask_size()
    and (every asked in group.terms {
      @knows(asked) and (group.paired.has(asked) or not asked.is_paired)
    })
    and (every asked in group.paired { @knows(asked) and group.terms.has(asked) })
    and every column: Int {
      mask.has(group.plain, column)
        == any asked in group.terms { not asked.is_paired and mask.has(asked.seen, column) }
    }
}

spec fn Index.describes_all(self, groups: [Group]) -> Bool {
  every group in groups { @describes(group) }
}

spec fn Group.is_of(self, terms: [u64]) -> Bool {
  @terms.size == terms.size and every at, term in terms { @terms[at].term == term }
}

// Whether each of a mask's batches seems to have a term of every group.
spec fn Index.are_candidates(self, columns: [u64], groups: [Group]) -> Bool {
  columns.size == @grid.mask_size() and @describes_all(groups) and every column: Int {
    if mask.has(columns, column) {
      0 <= column < @batches.size and every group in groups {
        any asked in group.terms { @seems_to_have(column, asked.term) }
      }
    }
  }
}
