// Estimates the false leads of a search in which some batches are paired for the query's terms.
//
// A batch that lacks a term lacks its pairs too. So where a pair is needed, a lead is false just
// when the pair is there by chance, however its terms came to be seen. That gives a false lead
// several routes, each of which is judged as a query of its own:
// - by the terms that its batch isn't paired for
// - by the pairs of the required terms
// - by the pairs of one term of a group of alternatives
//
// A route only counts the batches that passed all that it leaves out, and no pair is in two routes.

part of batchsig

// The masks have the batches that were tried, those that seem to have the query's terms, and the
// leads.
type Outcome { searched: List<u64>, candidates: List<u64>, found: List<u64> }

// Paired terms whose routes go through the same groups, and the numbers of the groups that they're
// in themselves. They're either all the required ones, or the alternatives of one kind.
type Place { terms: List<Asked>, groups: Set<Size> }

// For some terms, in how many groups each batch has no partner for the term.
type Missing = Map<u64, Counts>

// The offers of the long kinds, by the paired term that they're for and the kind's number.
type LongOffers = Map<(u64, Size), Offer>

fn Index.false_leads_with_pairs(self, plan: Plan, outcome: Outcome) -> F64 {
  proved require @describes(plan), outcome.candidates.size == @grid.mask_size()
  proved require outcome.searched.size == @grid.mask_size(), outcome.found.size == @grid.mask_size()
  claim not result < 0.0

  var missing = Missing()
  (required, alternatives) = (plan.required_place(), plan.alternative_places())
  long = @long_offers([required] + alternatives, plan)
  by_required = @route_by_required(required, plan, outcome.candidates, long, edit missing)
  var total = @false_leads_by(@route_by_terms(plan, outcome.searched), outcome)
  total += @false_leads_by(by_required, outcome)

  var parted = copy outcome.candidates
  mask.subtract(edit parted, outcome.found)
  misses = @bands.recount(@bands.tally(@open_batch(), outcome.found), parted)

  var done = Set.of(required.terms.map(asked => asked.term))
  for place in alternatives {
    invariant not total < 0.0 and @can_count(missing)

    outside =
      plan.all_groups.filter(at => not place.groups.has(at)).map(at => plan.groups[at].kinds)
    partners = @partners_in(outside, place, plan, edit missing)
    var by_any = 0.0
    for asked in place.terms {
      invariant not by_any < 0.0

      var route =
        Route.new(mask.in_both(mask.in_both(outcome.candidates, asked.seen), asked.paired_columns))
      route.add(@offers_to(asked, partners, long, done), outside)
      by_any = estimate.either(by_any, @false_leads_by(route, outcome), misses)
      done.add(asked.term)
    }

    total += by_any
  }

  total
}

fn Index.false_leads_by(self, route: Route, outcome: Outcome) -> F64 {
  proved require route.searched.size == @grid.mask_size(), outcome.found.size == @grid.mask_size()
  claim not result < 0.0

  estimate.along(route, @bands, @open_batch(), outcome.found)
}

fn Index.route_by_terms(self, plan: Plan, searched: [u64]) -> Route {
  proved require @describes(plan), searched.size == @grid.mask_size()
  claim result.searched == searched

  offers = plan.kinds.map(kind => {
    var offer = Offer.new(searched.size)
    offer.add(kind.plain_seen, searched, times: kind.plain_terms.size)
    for asked in kind.paired_terms {
      // A term that's in every group is its own partner, so it needs no pair.
      var unpaired = copy searched
      if kind.groups.size != plan.groups.size { mask.subtract(edit unpaired, asked.paired_columns) }
      offer.add(mask.in_both(asked.seen, unpaired), unpaired)
    }

    offer
  })

  var route = Route.new(searched)
  route.add(offers, plan.groups.map(group => group.kinds))
  route
}

fn Index.route_by_required(
  self,
  place: Place,
  plan: Plan,
  candidates: [u64],
  long: LongOffers,
  edit missing: Missing,
) -> Route {
  proved require @describes(plan), plan.has_place(place), candidates.size == @grid.mask_size()
  proved require @can_offer(long), @can_count(missing)
  claim result.searched == candidates and @can_count(missing)

  var route = Route.new(candidates), done = Set<u64>()
  if place.terms.is_empty() { return route }

  required =
    plan.groups.filter_map(group => if group.terms is [only] { @asked(only) } else { none })
  outside =
    plan.all_groups.filter(at => plan.groups[at].terms.size > 1).map(at => plan.groups[at].kinds)
  partners = @partners_in(outside, place, plan, edit missing)
  for asked in place.terms {
    done.add(asked.term)
    for other in required {
      if done.has(other.term) { continue }
      var offer = Offer.new(candidates.size), counted = copy asked.paired_columns
      mask.unite(edit counted, other.paired_columns)
      offer.add(mask.complement(@columns_apart(asked, other)), counted)
      route.add([offer], [[0]])
    }

    if not outside.is_empty() { route.add(@offers_to(asked, partners, long, done), outside) }
  }

  route
}

// Returns what a term's pairs with each kind's partners do for its route.
fn Index.offers_to(
  self,
  asked: Asked,
  partners: [List<Asked>],
  long: LongOffers,
  done: Set<u64>,
) -> List<Offer> {
  proved require asked.has_size(@grid.mask_size()), @have_sizes(partners), @can_offer(long)
  claim result.size == partners.size
  claim every offer in result { offer.passed.size == @grid.mask_size() }

  List.filled_by(partners.size, number => {
    var offer = long.get((asked.term, number)) else Offer.new(@grid.mask_size())
    for other in partners[number] { @add_pair(edit offer, asked, other, done.has(other.term)) }
    offer
  })
}

// Works out the offers of the long kinds' plain terms for every route at once, so that each term's
// masks can go before the next one's are made.
fn Index.long_offers(self, places: [Place], plan: Plan) -> LongOffers {
  proved require @describes(plan), every place in places { plan.has_place(place) }
  claim @can_offer(result)

  var offers = LongOffers()
  for number, kind in plan.kinds {
    if not plan.is_long(kind) { continue }
    others = places.filter(
      place => not place.terms.is_empty() and kind.groups.any(at => not place.groups.has(at))
    )
    for term in kind.plain_terms {
      invariant @can_offer(offers)

      var missing = Missing()
      plain = @asked(term)
      for place in others {
        invariant @can_offer(offers) and @can_count(missing)

        other = @backed_outside(plain, place, plan, edit missing)
        for asked in place.terms {
          edit offer =
            offers.get_or_insert_by((asked.term, number), () => Offer.new(@grid.mask_size()))
          @add_pair(edit offer, asked, other, is_done: false)
        }
      }
    }
  }

  offers
}

// If the other term is done, and a batch is paired for it, then their pair was counted with that.
fn Index.add_pair(self, edit offer: Offer, asked: Asked, other: Asked, is_done: Bool) {
  proved require asked.has_size(@grid.mask_size()), other.has_size(@grid.mask_size())
  proved require offer.passed.size == @grid.mask_size()
  claim offer.passed.size == @grid.mask_size()

  var counted = mask.in_both(other.seen, asked.paired_columns)
  if is_done { mask.subtract(edit counted, other.paired_columns) }
  offer.add(@columns_where_partner(asked, other), counted)
}

// Returns the terms of each kind that's in one of these groups, as partners for a place's terms.
// It leaves out a long kind's plain terms.
fn Index.partners_in(
  self,
  groups: [List<Size>],
  place: Place,
  plan: Plan,
  edit missing: Missing,
) -> List<List<Asked>> {
  proved require @describes(plan), plan.has_place(place), @can_count(missing)
  proved require are_below(groups, plan.kinds.size)
  claim result.size == plan.kinds.size and @have_sizes(result) and @can_count(missing)

  var partners = List.filled(plan.kinds.size, List<Asked>())
  for number in Set.of(groups.flatten()) {
    kind = plan.kinds[number]
    plain = if plan.is_long(kind) { [] } else { kind.plain_terms.map(term => @asked(term)) }
    for asked in kind.paired_terms + plain {
      invariant @can_count(missing) and @have_sizes(partners) and partners.size == plan.kinds.size

      partners[number].push(@backed_outside(asked, place, plan, edit missing))
    }
  }

  partners
}

// Leaves a term seen just where it has partners in all the groups that aren't the place's.
fn Index.backed_outside(
  self,
  asked: Asked,
  place: Place,
  plan: Plan,
  edit missing: Missing,
) -> Asked {
  proved require @knows(asked), @describes(plan), plan.has_place(place), @can_count(missing)
  claim result.has_size(@grid.mask_size()) and @can_count(missing)

  numbers = plan.may_part_from(asked)
  if numbers.size <= 2 * place.groups.size {
    outside = numbers.filter(at => not place.groups.has(at))
    return Asked { ..asked, seen: @columns_backing(asked, plan, outside, asked.seen) }
  }

  // Here most groups are outside, so it's quicker to see where the place's are all that's missing.
  in_place = @count_missing(asked, plan, place.groups.keys())
  in_all = missing.get_or_insert_by(asked.term, () => @count_missing(asked, plan, numbers))
  var seen = copy asked.seen
  mask.subtract(edit seen, in_place.differences(in_all))
  Asked { ..asked, seen }
}

// Counts the groups with these numbers in which each batch has no partner for a term.
fn Index.count_missing(self, asked: Asked, plan: Plan, numbers: [Size]) -> Counts {
  proved require @knows(asked), @describes(plan), plan.has_groups(numbers)
  claim result.mask_size == @grid.mask_size()

  var counts = Counts.new(@grid.mask_size()), known = Partners()
  for at in numbers {
    if plan.groups[at].has(asked.term) { continue }
    counts.add(mask.complement(@columns_with_partner(asked, plan.groups[at], plan, edit known)))
  }

  counts
}

// Whether masks for each of a kind's plain terms would take more room than an offer for each of the
// query's paired terms.
fn Plan.is_long(self, kind: Kind) -> Bool { kind.plain_terms.size.ceil_div(2) > @paired_term_count }

// A required term is a group of one.
fn Plan.is_required(self, kind: Kind) -> Bool {
  proved require @has_groups(kind.groups)

  kind.groups.any(at => @groups[at].terms.size == 1)
}

fn Plan.required_place(self) -> Place {
  proved require every kind in @kinds { @has_groups(kind.groups) }
  claim @has_place(result)

  var place = Place { terms: [], groups: Set() }
  for kind in @kinds {
    if kind.paired_terms.is_empty() or not @is_required(kind) { continue }
    place.terms.extend(kind.paired_terms)
    place.groups.extend(kind.groups)
  }

  place
}

fn Plan.alternative_places(self) -> List<Place> {
  proved require every kind in @kinds { @has_groups(kind.groups) }
  claim every place in result { @has_place(place) }

  @kinds.filter_map(kind => {
    if kind.paired_terms.is_empty() or @is_required(kind) { return none }
    Place { terms: kind.paired_terms, groups: Set.of(kind.groups) }
  })
}

spec fn Plan.has_place(self, place: Place) -> Bool {
  (every at in place.groups { at < @groups.size }) and every asked in place.terms {
    any kind in @kinds { kind.paired_terms.has(asked) }
  }
}

// The rest say that masks are of the right size.
spec fn Index.have_sizes(self, partners: [List<Asked>]) -> Bool {
  every others in partners {
    every other in others { other.has_size(@grid.mask_size()) }
  }
}

spec fn Index.can_count(self, missing: Missing) -> Bool {
  every _, counts in missing { counts.mask_size == @grid.mask_size() }
}

spec fn Index.can_offer(self, offers: LongOffers) -> Bool {
  every _, offer in offers { offer.passed.size == @grid.mask_size() }
}
