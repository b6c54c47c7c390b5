// Narrows a search to the batches where the query's terms go together.

part of batchsig

// One of a query's terms, with masks of the batches that seem to have it, and that are paired for
// it. Most terms have none of the latter, and `is_paired` says so.
type Asked { term: u64, seen: List<u64>, paired: List<u64>, is_paired: Bool }

// Terms that are in just the same groups (kinds.stet). Those that no batch is paired for are
// `plain`, and `plain_seen` is a mask of the batches that seem to have any of them. So the work for
// a long query goes by its different pairs that have a marked term, and not by all of its pairs.
type Kind { groups: List<Size>, paired: List<Asked>, plain: List<u64>, plain_seen: List<u64> }

// One of a query's clauses, with its terms in ascending order, and the numbers of their kinds.
// `paired` repeats those that have paired terms, and `plain_seen` is for all of them together.
type Group { terms: List<u64>, kinds: List<Size>, paired: List<Size>, plain_seen: List<u64> }

// `all` has the numbers of the groups, and `paired` of those that have paired terms. There
// are `paired_count` different ones.
type Plan {
  kinds: List<Kind>,
  groups: List<Group>,
  all: List<Size>,
  paired: List<Size>,
  paired_count: Size,
}

// The numbers of the groups that may have a term which doesn't go together with this one.
fn Plan.may_part_from(self, asked: Asked) -> [Size] {
  if asked.is_paired { @all } else { @paired }
}

fn Group.has(self, term: u64) -> Bool {
  claim if result { @terms.has(term) }

  @terms.get(@terms.partition_point(other => other < term)) == term
}

// One term's partners, by the number of their kind, as far as they've been looked up.
type Partners = Map<Size, List<u64>>

// Takes out of `found`, which has the batches that seem to meet the clauses, those whose terms
// don't go together. It returns about how many false leads to expect, or none if pairs had no say.
fn Index.narrow_by_pairs(
  self,
  clauses: [List<u64>],
  searched: [u64],
  edit found: List<u64>,
) -> F64? {
  proved require searched.size == @grid.mask_size(), found.size == searched.size
  proved require every column: Int {
    if mask.has(found, column) {
      0 <= column < @batches.size and @seems_to_meet(column, clauses)
    }
  }

  claim found.size == searched.size
  claim every column: Int {
    mask.has(found, column) == (mask.has(old found, column) and @passes_all(column, clauses))
  }

  claim if result is some(expected) { not expected < 0.0 }

  if clauses.size < 2 or not @marking.knows_any(clauses) or mask.is_empty(found) { return none }

  // The estimate depends on the order, which a group that's given twice would otherwise change.
  plan = @plan_for(queries.in_order(clauses))
  if plan.paired.is_empty() { return none }

  candidates = replace(edit found, @columns_together(plan, found))
  @false_leads_with_pairs(plan, Outcome { searched, candidates, found })
}

fn Index.plan_for(self, clauses: [List<u64>]) -> Plan {
  sorted = kinds
    .of(clauses, may_split: term => @is_plain(term))
    .map(kind => @kind_of(kind.terms, kind.groups))
  var members = List.filled(clauses.size, List<Size>())
  for number, kind in sorted {
    for at in kind.groups { members[at].push(number) }
  }

  groups = List.filled_by(clauses.size, at => @group_of(clauses[at], members[at], sorted))
  all = List.filled_by(groups.size, at => Size(at))
  paired = all.filter(at => not groups[at].paired.is_empty())
  Plan { kinds: sorted, groups, all, paired, paired_count: sorted.sum(kind => kind.paired.size) }
}

fn Index.kind_of(self, terms: [u64], groups: [Size]) -> Kind {
  var paired = List<Asked>(), plain = List<u64>()
  for term in terms {
    if @is_plain(term) { plain.push(term) } else { paired.push(@asked(term)) }
  }

  plain_seen = @columns_with_any(plain)
  Kind { groups, paired, plain, plain_seen }
}

fn Index.group_of(self, terms: [u64], numbers: [Size], all: [Kind]) -> Group {
  var plain_seen = List.filled(@grid.mask_size(), u64(0))
  for number in numbers { mask.unite(edit plain_seen, all[number].plain_seen) }
  paired = numbers.filter(number => not all[number].paired.is_empty())
  Group { terms, kinds: numbers, paired, plain_seen }
}

fn Index.is_plain(self, term: u64) -> Bool {
  claim if result { @is_never_paired(term) }

  not @marking.histories.has(term) or mask.is_empty(@marking.paired_columns(term, @batches))
}

fn Index.asked(self, term: u64) -> Asked {
  claim @knows(result) and result.term == term

  paired = @marking.paired_columns(term, @batches)
  is_paired = not mask.is_empty(paired)
  Asked { term, seen: @columns_with_any([term]), paired, is_paired }
}

// Of a mask's batches, which seem to have a term of every group, returns those in which each group
// has a term that's backed by all the others.
fn Index.columns_together(self, plan: Plan, candidates: [u64]) -> List<u64> {
  backed = plan.kinds.map(kind => @columns_backing_any(kind, plan, candidates))
  var found = copy candidates
  for group in plan.groups {
    var met = List.filled(found.size, u64(0))
    for number in group.kinds { mask.unite(edit met, backed[number]) }
    mask.intersect(edit found, met)
  }

  found
}

// Of those batches, returns the ones in which some term of this kind is backed.
fn Index.columns_backing_any(self, kind: Kind, plan: Plan, candidates: [u64]) -> List<u64> {
  var found = List.filled(candidates.size, u64(0))
  for asked in kind.paired {
    mask.unite(edit found, @columns_backing(asked, plan, plan.may_part_from(asked), candidates))
  }

  for term in kind.plain {
    asked = @asked(term)
    mask.unite(edit found, @columns_backing(asked, plan, plan.may_part_from(asked), candidates))
  }

  found
}

// Of a mask's batches, returns those that seem to have this term, and a partner for it in each of
// the groups with these numbers.
fn Index.columns_backing(
  self,
  asked: Asked,
  plan: Plan,
  numbers: [Size],
  candidates: [u64],
) -> List<u64> {
  var found = mask.in_both(candidates, asked.seen), known = Partners()
  for at in numbers {
    if plan.groups[at].has(asked.term) { continue }  // There it's its own partner.
    if mask.is_empty(found) { break }
    mask.intersect(edit found, @columns_with_partner(asked, plan.groups[at], plan, edit known))
  }

  found
}

// Returns a mask of the batches that seem to have a term of the group which goes together with this
// one.
fn Index.columns_with_partner(
  self,
  asked: Asked,
  group: Group,
  plan: Plan,
  edit known: Partners,
) -> List<u64> {
  var found = if asked.is_paired { List.filled(asked.seen.size, u64(0)) } else { group.plain_seen }
  for number in if asked.is_paired { group.kinds[..] } else { group.paired[..] } {
    partners = known.get_or_insert_by(number, () => @partners_of_kind(asked, plan.kinds[number]))
    mask.unite(edit found, partners)
  }

  found
}

// The same for one kind.
fn Index.partners_of_kind(self, asked: Asked, kind: Kind) -> List<u64> {
  var found = if asked.is_paired { List.filled(asked.seen.size, u64(0)) } else { kind.plain_seen }
  for other in kind.paired { mask.unite(edit found, @columns_where_partner(asked, other)) }
  if not asked.is_paired { return found }
  for term in kind.plain {
    mask.unite(edit found, @columns_where_partner(asked, @asked(term)))
  }

  found
}

// Returns a mask of the batches in which the other term is a partner for this one.
fn Index.columns_where_partner(self, asked: Asked, other: Asked) -> List<u64> {
  var partners = copy other.seen
  mask.subtract(edit partners, @columns_apart(asked, other))
  partners
}

// Returns a mask of the batches in which two terms don't go together.
fn Index.columns_apart(self, asked: Asked, other: Asked) -> List<u64> {
  proved require asked.paired.size == @grid.mask_size(), other.paired.size == @grid.mask_size()
  claim result.size == @grid.mask_size()
  claim if @knows(asked) and @knows(other) {
    every column: Int {
      mask.has(result, column) == not @go_together(column, asked.term, other.term)
    }
  }

  if asked.term == other.term { return List.filled(asked.paired.size, u64(0)) }
  var apart = copy asked.paired
  mask.unite(edit apart, other.paired)
  mask.subtract(edit apart, @columns_with_any([pair(asked.term, other.term)]))
  apart
}

// `passes` and `backs`, for a query's clauses.
spec fn Index.passes_all(self, column: Int, clauses: [List<u64>]) -> Bool {
  every clause in clauses {
    any term in clause { @backs_all(column, term, clauses) }
  }
}

spec fn Index.backs_all(self, column: Int, term: u64, clauses: [List<u64>]) -> Bool {
  @seems_to_have(column, term) and every clause in clauses {
    any other in clause { @is_partner(column, term, other) }
  }
}

// Whether a term's masks are right.
spec fn Index.knows(self, asked: Asked) -> Bool {
  asked.has_size(@grid.mask_size())
    and (every column: Int {
      mask.has(asked.seen, column)
        == (0 <= column < @batches.size and @seems_to_have(column, asked.term))
    })
    and (every column: Int {
      mask.has(asked.paired, column) == @is_paired(column, asked.term)
    })
    and (asked.is_paired or @is_never_paired(asked.term))
}

spec fn Index.is_never_paired(self, term: u64) -> Bool {
  every column: Int { not @is_paired(column, term) }
}

spec fn Asked.has_size(self, size: Int) -> Bool { @seen.size == size and @paired.size == size }
