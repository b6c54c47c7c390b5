// Narrows a search to the batches where the query's terms go together.

part of batchsig

// One term's partners, by the number of their kind, as far as they've been looked up.
type Partners = Map<Size, List<u64>>

// Takes out of `found`, which has the batches that seem to meet the clauses, those whose terms
// don't go together. It returns about how many false leads to expect, or none if pairs had no say.
fn Index.narrow_by_pairs(
  self,
  clauses: [List<u64>],
  searched: [u64],
  edit found: List<u64>,
) -> F64? {
  proved require searched.size == @grid.mask_size(), found.size == searched.size
  proved require every column: Int {
    if mask.has(found, column) {
      0 <= column < @batches.size and @seems_to_meet(column, clauses)
    }
  }

  claim found.size == searched.size
  claim every column: Int {
    mask.has(found, column) == (mask.has(old found, column) and @passes_all(column, clauses))
  }

  claim if result is some(expected) { not expected < 0.0 }

  if clauses.size < 2 or not @marking.knows_any(clauses) or mask.is_empty(found) { return none }

  // The estimate depends on the order, which a group that's given twice would otherwise change.
  ordered = queries.in_order(clauses)
  plan = @plan_for(ordered)
  prove every column: Int {
    @passes_all(column, clauses) == @passes_groups(column, plan.groups)
      and @seems_to_meet(column, clauses) == @meets_groups(column, plan.groups)
  } by {
    groups_pass_alike(self, column, clauses, ordered, plan.groups)
  }

  if plan.paired_groups.is_empty() {
    proof all_plain_pass(self, plan)
    return none
  }

  candidates = replace(edit found, @columns_together(plan, found))
  @false_leads_with_pairs(plan, Outcome { searched, candidates, found })
}

// Of a mask's batches, which seem to have a term of every group, returns those in which each group
// has a term that's backed by all the others.
fn Index.columns_together(self, plan: Plan, candidates: [u64]) -> List<u64> {
  proved require @describes(plan), @are_candidates(candidates, plan.groups)
  claim result.size == candidates.size
  claim every column: Int {
    mask.has(result, column)
      == (mask.has(candidates, column) and @passes_groups(column, plan.groups))
  }

  backed = plan.kinds.map(kind => @columns_backing_any(kind, plan, candidates))
  var found = copy candidates
  for at, group in plan.groups {
    invariant every column: Int {
      mask.has(found, column)
        == (mask.has(candidates, column)
          and every done in plan.groups[..at] { @backs_any(column, done.terms, plan.groups) })
    }

    var met = List.filled(found.size, u64(0))
    for next, number in group.kinds {
      invariant every column: Int {
        mask.has(met, column) == any done in group.kinds[..next] { mask.has(backed[done], column) }
      }

      mask.unite(edit met, backed[number])
    }

    prove every column: Int {
      @backs_any(column, group.terms, plan.groups)
        == any number in group.kinds { @backs_any(column, plan.kinds[number].terms, plan.groups) }
    } by {
      backed_by_kinds(self, column, group, plan)
    }

    mask.intersect(edit found, met)
  }

  found
}

// Of those batches, returns the ones in which some term of this kind is backed.
fn Index.columns_backing_any(self, kind: Kind, plan: Plan, candidates: [u64]) -> List<u64> {
  proved require @describes_kind(kind), @describes(plan), @are_candidates(candidates, plan.groups)
  claim result.size == candidates.size
  claim every column: Int {
    mask.has(result, column)
      == (mask.has(candidates, column) and @backs_any(column, kind.terms, plan.groups))
  }

  var found = List.filled(candidates.size, u64(0))
  for at, asked in kind.paired_terms {
    invariant every column: Int {
      mask.has(found, column)
        == (mask.has(candidates, column)
          and any done in kind.paired_terms[..at] { @is_backed(column, done.term, plan.groups) })
    }

    mask.unite(edit found, @columns_backing_fully(asked, plan, candidates))
  }

  spec by_paired = found
  for at, term in kind.plain_terms {
    invariant every column: Int {
      mask.has(found, column)
        == (mask.has(by_paired, column)
          or (mask.has(candidates, column)
            and @backs_any(column, kind.plain_terms[..at], plan.groups)))
    }

    mask.unite(edit found, @columns_backing_fully(@asked(term), plan, candidates))
  }

  found
}

// The same for one term.
fn Index.columns_backing_fully(self, asked: Asked, plan: Plan, candidates: [u64]) -> List<u64> {
  proved require @knows(asked), @describes(plan), @are_candidates(candidates, plan.groups)
  claim result.size == candidates.size
  claim every column: Int {
    mask.has(result, column)
      == (mask.has(candidates, column) and @is_backed(column, asked.term, plan.groups))
  }

  proof others_are_plain(self, plan)
  @columns_backing(asked, plan, plan.may_part_from(asked), candidates)
}

// Of a mask's batches, returns those that seem to have this term, and a partner for it in each of
// the groups with these numbers.
fn Index.columns_backing(
  self,
  asked: Asked,
  plan: Plan,
  numbers: [Size],
  candidates: [u64],
) -> List<u64> {
  proved require @knows(asked), @describes(plan), plan.has_groups(numbers)
  proved require candidates.size == @grid.mask_size()
  claim result.size == candidates.size
  claim every column: Int {
    mask.has(result, column)
      == (mask.has(candidates, column)
        and mask.has(asked.seen, column)
        and every at in numbers { @has_partner(column, asked.term, plan.groups[at].terms) })
  }

  var found = mask.in_both(candidates, asked.seen), known = Partners()
  for next, at in numbers {
    invariant every column: Int {
      mask.has(found, column)
        == (mask.has(candidates, column)
          and mask.has(asked.seen, column)
          and every done in numbers[..next] {
            @has_partner(column, asked.term, plan.groups[done].terms)
          })
    }

    if plan.groups[at].has(asked.term) { continue }  // There it's its own partner.
    if mask.is_empty(found) { break }
    mask.intersect(edit found, @columns_with_partner(asked, plan.groups[at], plan, edit known))
  }

  found
}

// Returns a mask of the batches that seem to have a term of the group which goes together with this
// one.
fn Index.columns_with_partner(
  self,
  asked: Asked,
  group: Group,
  plan: Plan,
  edit known: Partners,
) -> List<u64> {
  proved require @knows(asked), @describes(plan), @describes_group(group, plan.kinds)
  proved require @are_partners(known, asked.term, plan)
  claim @shows_partners(result, asked.term, group.terms) and @are_partners(known, asked.term, plan)

  var found = if asked.is_paired { List.filled(asked.seen.size, u64(0)) } else { group.plain_seen }
  numbers = if asked.is_paired { group.kinds[..] } else { group.paired_kinds[..] }
  for at, number in numbers {
    invariant found.size == @grid.mask_size() and @are_partners(known, asked.term, plan)
    invariant every column: Int {
      mask.has(found, column)
        == ((not asked.is_paired and mask.has(group.plain_seen, column))
          or (0 <= column < @batches.size and any done in numbers[..at] {
            @has_partner(column, asked.term, plan.kinds[done].terms)
          }))
    }

    partners = known.get_or_insert_by(number, () => @partners_of_kind(asked, plan.kinds[number]))
    mask.unite(edit found, partners)
  }

  prove every column in 0..@batches.size {
    mask.has(found, column) == @has_partner(column, asked.term, group.terms)
  } by {
    partners_by_kinds(self, column, asked.term, group, plan.kinds)
  }

  found
}

// The same for one kind.
fn Index.partners_of_kind(self, asked: Asked, kind: Kind) -> List<u64> {
  proved require @knows(asked), @describes_kind(kind)
  claim @shows_partners(result, asked.term, kind.terms)

  var found = if asked.is_paired { List.filled(asked.seen.size, u64(0)) } else { kind.plain_seen }
  for at, other in kind.paired_terms {
    invariant every column: Int {
      mask.has(found, column)
        == ((not asked.is_paired and mask.has(kind.plain_seen, column))
          or (0 <= column < @batches.size
            and any done in kind.paired_terms[..at] { @is_partner(column, asked.term, done.term) }))
    }

    mask.unite(edit found, @columns_where_partner(asked, other))
  }

  if not asked.is_paired { return found }
  spec by_paired = found
  for at, term in kind.plain_terms {
    invariant every column: Int {
      mask.has(found, column)
        == (mask.has(by_paired, column)
          or (0 <= column < @batches.size
            and @has_partner(column, asked.term, kind.plain_terms[..at])))
    }

    mask.unite(edit found, @columns_where_partner(asked, @asked(term)))
  }

  found
}

// Returns a mask of the batches in which the other term is a partner for this one.
fn Index.columns_where_partner(self, asked: Asked, other: Asked) -> List<u64> {
  proved require asked.has_size(@grid.mask_size()), other.has_size(@grid.mask_size())
  claim result.size == @grid.mask_size()
  claim if @knows(asked) and @knows(other) {
    every column: Int {
      mask.has(result, column)
        == (0 <= column < @batches.size and @is_partner(column, asked.term, other.term))
    }
  }

  var partners = copy other.seen
  mask.subtract(edit partners, @columns_apart(asked, other))
  partners
}

// Returns a mask of the batches in which two terms don't go together.
fn Index.columns_apart(self, asked: Asked, other: Asked) -> List<u64> {
  proved require asked.paired_columns.size == @grid.mask_size(),
    other.paired_columns.size == @grid.mask_size()
  claim result.size == @grid.mask_size()
  claim if @knows(asked) and @knows(other) {
    every column: Int {
      mask.has(result, column) == not @go_together(column, asked.term, other.term)
    }
  }

  if asked.term == other.term { return List.filled(asked.paired_columns.size, u64(0)) }
  var apart = copy asked.paired_columns
  mask.unite(edit apart, other.paired_columns)
  mask.subtract(edit apart, @columns_with_any([pair(asked.term, other.term)]))
  apart
}

// `passes` and `backs`, for a query's clauses.
spec fn Index.passes_all(self, column: Int, clauses: [List<u64>]) -> Bool {
  every clause in clauses {
    any term in clause { @backs_all(column, term, clauses) }
  }
}

spec fn Index.backs_all(self, column: Int, term: u64, clauses: [List<u64>]) -> Bool {
  @seems_to_have(column, term) and every clause in clauses {
    any other in clause { @is_partner(column, term, other) }
  }
}

// The same again, for a plan's groups.
spec fn Index.passes_groups(self, column: Int, groups: [Group]) -> Bool {
  every group in groups { @backs_any(column, group.terms, groups) }
}

spec fn Index.backs_any(self, column: Int, terms: [u64], groups: [Group]) -> Bool {
  any term in terms { @is_backed(column, term, groups) }
}

spec fn Index.is_backed(self, column: Int, term: u64, groups: [Group]) -> Bool {
  @seems_to_have(column, term) and every group in groups { @has_partner(column, term, group.terms) }
}

spec fn Index.has_partner(self, column: Int, term: u64, others: [u64]) -> Bool {
  any other in others { @is_partner(column, term, other) }
}

spec fn Index.meets_groups(self, column: Int, groups: [Group]) -> Bool {
  every group in groups {
    any term in group.terms { @seems_to_have(column, term) }
  }
}

// Whether each of a mask's batches seems to have a term of every group.
spec fn Index.are_candidates(self, columns: [u64], groups: [Group]) -> Bool {
  columns.size == @grid.mask_size() and every column: Int {
    if mask.has(columns, column) {
      0 <= column < @batches.size and @meets_groups(column, groups)
    }
  }
}

// Whether a mask has just the batches in which a term has a partner among some others.
spec fn Index.shows_partners(self, columns: [u64], term: u64, others: [u64]) -> Bool {
  columns.size == @grid.mask_size() and every column: Int {
    mask.has(columns, column)
      == (0 <= column < @batches.size and @has_partner(column, term, others))
  }
}

spec fn Index.are_partners(self, known: Partners, term: u64, plan: Plan) -> Bool {
  every number, columns in known {
    number < plan.kinds.size and @shows_partners(columns, term, plan.kinds[number].terms)
  }
}
