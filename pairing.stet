// Narrows a search to the batches where the query's terms go together.

part of batchsig

// One of a query's terms, with masks of the batches that seem to have it, and that are paired for
// it. Most terms have none of the latter, and `is_paired` says so.
type Asked { term: u64, seen: List<u64>, paired: List<u64>, is_paired: Bool }

// One of a query's clauses. `paired` repeats those of its terms that some batch is paired for, and
// `plain` is a mask of the batches that seem to have any of the others. So the work for a long
// query goes by its pairs that have a marked term, and not by all of its pairs.
type Group { terms: List<Asked>, paired: List<Asked>, plain: List<u64> }

fn Index.group_of(self, terms: [u64]) -> Group {
  var group = Group { terms: [], paired: [], plain: List.filled(@grid.mask_size(), u64(0)) }
  for term in terms {
    paired = @marking.paired_columns(term, @batches)
    asked = Asked {
      term,
      seen: @columns_with_any([term]),
      paired,
      is_paired: not mask.is_empty(paired),
    }

    if asked.is_paired {
      group.paired.push(asked)
    } else {
      mask.unite(edit group.plain, asked.seen)
    }

    group.terms.push(asked)
  }

  group
}

// Of a mask's batches, which seem to have a term of every group, returns those in which each group
// has a term that's backed by all the others.
fn Index.columns_together(self, groups: [Group], candidates: [u64]) -> List<u64> {
  var found = copy candidates
  for at, group in groups {
    var met = List.filled(found.size, u64(0))
    for asked in group.terms {
      mask.unite(edit met, @columns_backing(asked, groups, [at], found))
    }

    found = met
  }

  found
}

// Of a mask's batches, which seem to have a term of every group, returns those that seem to have
// this term, and a partner for it in each group whose number isn't skipped.
fn Index.columns_backing(
  self,
  asked: Asked,
  groups: [Group],
  skipped: [Size],
  candidates: [u64],
) -> List<u64> {
  var found = mask.in_both(candidates, asked.seen)
  for at, group in groups {
    if (asked.is_paired or not group.paired.is_empty()) and not skipped.has(at) {
      if mask.is_empty(found) { break }
      mask.intersect(edit found, @columns_with_partner(asked, group))
    }
  }

  found
}

// Returns a mask of the batches that seem to have a term of the group which goes together with this
// one.
fn Index.columns_with_partner(self, asked: Asked, group: Group) -> List<u64> {
  var found = if asked.is_paired { List.filled(group.plain.size, u64(0)) } else { group.plain }
  others = if asked.is_paired { group.terms[..] } else { group.paired[..] }
  for other in others {
    var partners = copy other.seen
    mask.subtract(edit partners, @columns_apart(asked, other))
    mask.unite(edit found, partners)
  }

  found
}

// Returns a mask of the batches in which two terms don't go together.
fn Index.columns_apart(self, asked: Asked, other: Asked) -> List<u64> {
  if asked.term == other.term { return List.filled(asked.paired.size, u64(0)) }
  var apart = copy asked.paired
  mask.unite(edit apart, other.paired)
  mask.subtract(edit apart, @columns_with_any([marking.pair(asked.term, other.term)]))
  apart
}
