// Estimates the false leads of a search in which some batches are paired for the query's terms.
//
// A batch that lacks a term lacks its pairs too. So where a pair is needed, a lead is false just
// when the pair is there by chance, however its terms came to be seen. That gives a false lead
// several routes, each of which is judged as a query of its own:
// - by the terms that its batch isn't paired for (`route_by_terms`)
// - by the pairs of the required terms (`route_by_required`)
// - by the pairs of one term of a group of alternatives (`false_leads_by_alternatives`)
//
// A route only counts the batches that passed all that it leaves out, and no pair is in two routes.

part of batchsig

// The masks have the batches that were tried, those that seem to have the query's terms, and the
// leads.
type Outcome { searched: List<u64>, candidates: List<u64>, found: List<u64> }

// Paired terms whose routes go through the same groups, and the numbers of the groups that they're
// in themselves. They're either all the required ones, or the alternatives of one kind.
type Place { terms: List<Asked>, groups: Set<Size> }

fn Index.false_leads_with_pairs(self, plan: Plan, outcome: Outcome) -> F64 {
  proved require @describes(plan), outcome.has_size(@grid.mask_size())
  claim not result < 0.0

  (required, alternatives) = (plan.required_place(), plan.alternative_places())
  var ledger = @ledger_for([required] + alternatives, plan)
  by_required = @route_by_required(required, plan, outcome.candidates, edit ledger)
  var total = @false_leads_by(@route_by_terms(plan, outcome.searched), outcome)
  total += @false_leads_by(by_required, outcome)

  misses = @tally_parted(outcome)
  for place in alternatives {
    invariant not total < 0.0 and @serves(ledger, plan)

    total += @false_leads_by_alternatives(place, plan, outcome, misses, edit ledger)
  }

  total
}

fn Index.false_leads_by(self, route: Route, outcome: Outcome) -> F64 {
  proved require route.searched.size == @grid.mask_size(), outcome.found.size == @grid.mask_size()
  claim not result < 0.0

  estimate.along(route, @bands, @open_batch(), outcome.found)
}

fn Index.route_by_terms(self, plan: Plan, searched: [u64]) -> Route {
  proved require @describes(plan), searched.size == @grid.mask_size()
  claim result.searched == searched

  offers = plan.kinds.map(kind => {
    var offer = Offer.new(searched.size)
    offer.add(kind.plain_seen, searched, times: kind.plain_terms.size)
    for asked in kind.paired_terms {
      // A term that's in every group is its own partner, so it needs no pair.
      var unpaired = copy searched
      if kind.groups.size != plan.groups.size { mask.subtract(edit unpaired, asked.paired_columns) }
      offer.add(mask.in_both(asked.seen, unpaired), unpaired)
    }

    offer
  })

  var route = Route.new(searched)
  route.add(offers, plan.groups.map(group => group.kinds))
  route
}

fn Index.route_by_required(
  self,
  place: Place,
  plan: Plan,
  candidates: [u64],
  edit ledger: Ledger,
) -> Route {
  proved require @describes(plan), plan.has_place(place), candidates.size == @grid.mask_size()
  proved require @serves(ledger, plan)
  claim result.searched == candidates and @serves(ledger, plan)

  var route = Route.new(candidates)
  if place.terms.is_empty() { return route }

  required =
    plan.groups.filter_map(group => if group.terms is [only] { @asked(only) } else { none })
  outside =
    plan.all_groups.filter(at => plan.groups[at].terms.size > 1).map(at => plan.groups[at].kinds)
  partners = @partners_in(outside, place, plan, edit ledger)
  for asked in place.terms {
    ledger.done.add(asked.term)
    for other in required {
      if ledger.done.has(other.term) { continue }
      var offer = Offer.new(candidates.size), counted = copy asked.paired_columns
      mask.unite(edit counted, other.paired_columns)
      offer.add(mask.complement(@columns_apart(asked, other)), counted)
      route.add([offer], [[0]])
    }

    if not outside.is_empty() { route.add(@offers_to(asked, partners, ledger), outside) }
  }

  route
}

// Each of a place's alternatives has a route of its own. `misses` is from `tally_parted`.
fn Index.false_leads_by_alternatives(
  self,
  place: Place,
  plan: Plan,
  outcome: Outcome,
  misses: [Tally],
  edit ledger: Ledger,
) -> F64 {
  proved require @describes(plan), plan.has_place(place), @serves(ledger, plan)
  proved require outcome.has_size(@grid.mask_size())
  claim not result < 0.0 and @serves(ledger, plan)

  outside = plan.all_groups.filter(at => not place.groups.has(at)).map(at => plan.groups[at].kinds)
  partners = @partners_in(outside, place, plan, edit ledger)
  var by_any = 0.0
  for asked in place.terms {
    candidates = mask.in_both(outcome.candidates, asked.seen)
    var route = Route.new(mask.in_both(candidates, asked.paired_columns))
    route.add(@offers_to(asked, partners, ledger), outside)
    by_any = estimate.either(by_any, @false_leads_by(route, outcome), misses)
    ledger.done.add(asked.term)
  }

  by_any
}

// Tallies the leads, with just the batches that pairs ruled out as their misses.
fn Index.tally_parted(self, outcome: Outcome) -> List<Tally> {
  proved require outcome.has_size(@grid.mask_size())

  var parted = copy outcome.candidates
  mask.subtract(edit parted, outcome.found)
  @bands.recount(@bands.tally(@open_batch(), outcome.found), parted)
}

// A required term is a group of one.
fn Plan.is_required(self, kind: Kind) -> Bool {
  proved require @has_groups(kind.groups)

  kind.groups.any(at => @groups[at].terms.size == 1)
}

fn Plan.required_place(self) -> Place {
  proved require every kind in @kinds { @has_groups(kind.groups) }
  claim @has_place(result)

  var place = Place { terms: [], groups: Set() }
  for kind in @kinds {
    if kind.paired_terms.is_empty() or not @is_required(kind) { continue }
    place.terms.extend(kind.paired_terms)
    place.groups.extend(kind.groups)
  }

  place
}

fn Plan.alternative_places(self) -> List<Place> {
  proved require every kind in @kinds { @has_groups(kind.groups) }
  claim every place in result { @has_place(place) }

  @kinds.filter_map(kind => {
    if kind.paired_terms.is_empty() or @is_required(kind) { return none }
    Place { terms: kind.paired_terms, groups: Set.of(kind.groups) }
  })
}

spec fn Plan.has_place(self, place: Place) -> Bool {
  (every at in place.groups { at < @groups.size }) and every asked in place.terms {
    any kind in @kinds { kind.paired_terms.has(asked) }
  }
}

spec fn Outcome.has_size(self, size: Int) -> Bool {
  @searched.size == size and @candidates.size == size and @found.size == size
}
