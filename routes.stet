// Estimates the false leads of a search in which some batches are paired for the query's terms.
//
// A batch that lacks a term lacks its pairs too. So where a pair is needed, a lead is false just
// when the pair is there by chance, however its terms came to be seen. That gives a false lead
// several routes, each of which is judged as a query of its own:
// - by the terms that its batch isn't paired for
// - by the pairs of the required terms
// - by the pairs of one term of a group of alternatives
//
// A route only counts the batches that passed all that it leaves out, and no pair is in two routes.

part of batchsig

// The masks have the batches that were tried, those that seem to have the query's terms, and the
// leads.
type Outcome { searched: List<u64>, candidates: List<u64>, found: List<u64> }

fn Index.false_leads_with_pairs(self, groups: [Group], outcome: Outcome) -> F64 {
  proved require @are_candidates(outcome.candidates, groups)
  proved require outcome.searched.size == @grid.mask_size(), outcome.found.size == @grid.mask_size()
  claim not result < 0.0

  missing = @missing_partners(groups)
  var total = @false_leads_by(route_by_terms(groups, outcome.searched), outcome)
  total += @false_leads_by(@route_by_required(groups, outcome.candidates, missing), outcome)

  var parted = copy outcome.candidates
  mask.subtract(edit parted, outcome.found)
  misses = @bands.recount(@bands.tally(@open_batch(), outcome.found), parted)

  var done = Set.of(required_terms(groups).map(asked => asked.term))
  for place, alternatives in paired_alternatives(groups, done) {
    invariant not total < 0.0

    partners = @partners_outside(place, groups, missing)
    var by_any = 0.0
    for asked in alternatives {
      invariant not by_any < 0.0

      var route =
        Route.new(mask.in_both(mask.in_both(outcome.candidates, asked.seen), asked.paired))
      for others in partners { @require_partner(edit route, asked, others, done) }
      by_any = estimate.either(by_any, @false_leads_by(route, outcome), misses)
      done.add(asked.term)
    }

    total += by_any
  }

  total
}

fn Index.false_leads_by(self, route: Route, outcome: Outcome) -> F64 {
  proved require route.searched.size == @grid.mask_size(), outcome.found.size == @grid.mask_size()
  claim not result < 0.0

  estimate.along(route, @bands, @open_batch(), outcome.found)
}

fn route_by_terms(groups: [Group], searched: [u64]) -> Route {
  proved require every group in groups {
    group.plain.size == searched.size and have_size(group.paired, searched.size)
  }

  claim result.searched == searched

  var route = Route.new(searched)
  places = paired_places(groups)
  for group in groups {
    var passed = copy group.plain
    for asked in group.paired {
      // A term that's in every group is its own partner, so it needs no pair.
      var unpaired = copy searched
      if places.get(asked.term)?.size != groups.size { mask.subtract(edit unpaired, asked.paired) }
      mask.unite(edit passed, mask.in_both(asked.seen, unpaired))
      route.count_only_in(asked.term, unpaired)
    }

    route.add(group.terms.map(asked => asked.term), passed)
  }

  route
}

fn Index.route_by_required(self, groups: [Group], candidates: [u64], missing: Missing) -> Route {
  proved require @are_candidates(candidates, groups), @can_count(missing, groups)
  claim result.searched == candidates

  var route = Route.new(candidates), done = Set<u64>()
  required = required_terms(groups)
  paired = required.filter(asked => asked.is_paired)
  if paired.is_empty() { return route }

  places = paired_places(groups)
  place = paired.flat_map(asked => places.get(asked.term) else [])
  partners = @partners_outside(place, groups, missing).filter(others => others.size > 1)
  for asked in paired {
    done.add(asked.term)
    for other in required {
      if done.has(other.term) { continue }
      var passed = copy candidates, counted = copy asked.paired
      mask.subtract(edit passed, @columns_apart(asked, other))
      mask.unite(edit counted, other.paired)
      both = pair(asked.term, other.term)
      route.count_only_in(both, counted)
      route.add([both], passed)
    }

    for others in partners { @require_partner(edit route, asked, others, done) }
  }

  route
}

// Adds a clause of a term's pairs with some others. If a batch is paired for one of those that's
// `done`, then their pair was counted with that one.
fn Index.require_partner(self, edit route: Route, asked: Asked, others: [Asked], done: Set<u64>) {
  proved require route.searched.size == @grid.mask_size()
  proved require asked.has_size(@grid.mask_size()), have_size(others, @grid.mask_size())
  claim route.searched == old route.searched

  var passed = List.filled(asked.seen.size, u64(0)), pairs = List<u64>()
  for other in others {
    var together = copy other.seen, counted = mask.in_both(other.seen, asked.paired)
    mask.subtract(edit together, @columns_apart(asked, other))
    mask.unite(edit passed, together)
    if done.has(other.term) { mask.subtract(edit counted, other.paired) }
    both = pair(asked.term, other.term)
    route.count_only_in(both, counted)
    pairs.push(both)
  }

  route.add(pairs, passed)
}

// Returns the terms of each group whose number isn't in `place`. A term is only seen where it has
// partners in all of those groups.
fn Index.partners_outside(
  self,
  place: [Size],
  groups: [Group],
  missing: Missing,
) -> List<List<Asked>> {
  proved require @describes_all(groups), @can_count(missing, groups)
  claim every others in result { have_size(others, @grid.mask_size()) }

  var partners = List<List<Asked>>()
  for at, group in groups {
    invariant every done in partners { have_size(done, @grid.mask_size()) }

    if place.has(at) { continue }
    var others = List<Asked>()
    for asked in group.terms {
      invariant have_size(others, @grid.mask_size())

      others.push(@backed_outside(asked, place, groups, missing[asked.term]))
    }

    partners.push(others)
  }

  partners
}

// Leaves a term seen just where all the groups in which it has no partner are in `place`.
fn Index.backed_outside(
  self,
  asked: Asked,
  place: [Size],
  groups: [Group],
  missing: Counts,
) -> Asked {
  proved require @knows(asked),
    @describes_all(groups),
    missing.is_for(groups.size, @grid.mask_size())
  claim result.has_size(@grid.mask_size())

  in_place = @count_missing(asked, groups, number => place.has(number))
  var seen = copy asked.seen
  mask.subtract(edit seen, in_place.differences(missing))
  Asked { ..asked, seen }
}

// For each term, in how many groups each batch has no partner for it.
type Missing = Map<u64, Counts>

fn Index.missing_partners(self, groups: [Group]) -> Missing {
  proved require @describes_all(groups)
  claim @can_count(result, groups)

  var missing = Missing()
  for at, group in groups {
    for next, asked in group.terms {
      invariant every _, counts in missing { counts.is_for(groups.size, @grid.mask_size()) }
      invariant every done in groups[..at] {
        every other in done.terms { missing.has(other.term) }
      }

      invariant every other in group.terms[..next] { missing.has(other.term) }

      missing[asked.term] = @count_missing(asked, groups, number => number != at)
    }
  }

  missing
}

// Counts the wanted groups in which each batch has no partner for a term. It leaves out a group
// that can't be parted from the term, where any term that's seen will do.
fn Index.count_missing(
  self,
  asked: Asked,
  groups: [Group],
  is_wanted: pure fn(Size) -> Bool,
) -> Counts {
  proved require @knows(asked), @describes_all(groups)
  claim result.is_for(groups.size, @grid.mask_size())

  var counts = Counts.new(groups.size, @grid.mask_size())
  for at, group in groups {
    if asked.may_part_from(group) and is_wanted(at) {
      counts.add(mask.complement(@columns_with_partner(asked, group)))
    }
  }

  counts
}

// The terms that are groups of one.
fn required_terms(groups: [Group]) -> List<Asked> {
  claim every asked in result {
    any group in groups { group.terms.has(asked) }
  }

  groups.filter_map(group => if group.terms is [only] { only } else { none })
}

// Returns the numbers of the groups that each paired term is in.
fn paired_places(groups: [Group]) -> Map<u64, List<Size>> {
  var places = Map<u64, List<Size>>()
  for at, group in groups {
    for asked in group.paired { places.get_or_insert(asked.term, []).push(at) }
  }

  places
}

// Returns the paired terms that aren't required, by the numbers of the groups that they're in.
fn paired_alternatives(groups: [Group], required: Set<u64>) -> Map<List<Size>, List<Asked>> {
  claim every _, terms in result {
    every asked in terms {
      any group in groups { group.paired.has(asked) }
    }
  }

  var alternatives = Map<List<Size>, List<Asked>>(), listed = copy required
  places = paired_places(groups)
  for group in groups {
    for asked in group.paired {
      if listed.add(asked.term) and places.get(asked.term) is some(place) {
        alternatives.get_or_insert(place, []).push(asked)
      }
    }
  }

  alternatives
}

spec fn have_size(terms: [Asked], size: Int) -> Bool {
  every asked in terms { asked.has_size(size) }
}

// Whether each of the groups' terms has counts, which are of the right size.
spec fn Index.can_count(self, missing: Missing, groups: [Group]) -> Bool {
  (every _, counts in missing { counts.is_for(groups.size, @grid.mask_size()) })
    and every group in groups {
      every asked in group.terms { missing.has(asked.term) }
    }
}
