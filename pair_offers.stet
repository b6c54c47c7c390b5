// Works out what the pairs of a term offer to its route (paired_estimate.stet).

part of batchsig

// What the routes of one search share. It has a supply for each kind, and the paired terms whose
// pairs have been counted are `done`.
type Ledger { supplies: List<Supply>, missing: Missing, done: Set<u64> }

// A kind's plain terms, as partners. It has those that each route still has to look up, and what
// the others offer to each paired term.
type Supply { to_look_up: [u64], offers: Map<u64, Offer> }

// For some terms, in how many groups each batch has no partner for the term.
type Missing = Map<u64, Counts>

fn Index.ledger_for(self, places: [Place], plan: Plan) -> Ledger {
  proved require @describes(plan), every place in places { plan.has_place(place) }
  claim @serves(result, plan)

  supplies = plan.kinds.map(kind => @supply_of(kind, places, plan))
  Ledger { supplies, missing: Missing(), done: Set() }
}

// A route keeps masks for each term that it looks up. If a kind is so long that those would take
// more room than an offer for each paired term, its offers are worked out here, for every route at
// once, so that each term's masks can go before the next one's are made.
fn Index.supply_of(self, kind: Kind, places: [Place], plan: Plan) -> Supply {
  proved require @describes(plan), every place in places { plan.has_place(place) }
  claim @can_offer(result.offers)

  is_long = kind.plain_terms.size.ceil_div(2) > plan.paired_term_count
  if not is_long {
    return Supply { to_look_up: kind.plain_terms, offers: Map() }
  }

  var offers = Map<u64, Offer>()
  others = places.filter(
    place => not place.terms.is_empty() and kind.groups.any(at => not place.groups.has(at))
  )
  for term in kind.plain_terms {
    invariant @can_offer(offers)

    var missing = Missing()
    plain = @asked(term)
    for place in others {
      other = @backed_outside(plain, place, plan, edit missing)
      for asked in place.terms {
        edit offer = offers.get_or_insert_by(asked.term, () => Offer.new(@grid.mask_size()))
        @add_pair(edit offer, asked, other, is_done: false)
      }
    }
  }

  Supply { to_look_up: [], offers }
}

// Looks up the terms of each kind that's in one of these groups, as partners for a place's terms.
fn Index.partners_in(
  self,
  groups: [List<Size>],
  place: Place,
  plan: Plan,
  edit ledger: Ledger,
) -> List<List<Asked>> {
  proved require @describes(plan), plan.has_place(place), @serves(ledger, plan)
  proved require every numbers in groups { are_below(numbers, plan.kinds.size) }
  claim result.size == plan.kinds.size and @have_sizes(result) and @serves(ledger, plan)

  var partners = List.filled(plan.kinds.size, List<Asked>())
  for number in Set.of(groups.flatten()) {
    plain = ledger.supplies[number].to_look_up.map(term => @asked(term))
    for asked in plan.kinds[number].paired_terms + plain {
      invariant @serves(ledger, plan) and @have_sizes(partners) and partners.size == plan.kinds.size

      partners[number].push(@backed_outside(asked, place, plan, edit ledger.missing))
    }
  }

  partners
}

// Returns what a term's pairs with each kind's partners do for its route.
fn Index.offers_to(self, asked: Asked, partners: [List<Asked>], ledger: Ledger) -> List<Offer> {
  proved require asked.has_size(@grid.mask_size()), @have_sizes(partners)
  proved require ledger.supplies.size == partners.size, @can_supply(ledger.supplies)
  claim result.size == partners.size
  claim every offer in result { offer.passed.size == @grid.mask_size() }

  // A loop is much quicker to prove here than `List.filled_by`.
  var offers = List<Offer>()
  offers.reserve(partners.size)
  for number, others in partners {
    var offer = ledger.supplies[number].offers.get(asked.term) else Offer.new(@grid.mask_size())
    for other in others {
      @add_pair(edit offer, asked, other, ledger.done.has(other.term))
    }

    offers.push(offer)
  }

  offers
}

// If the other term is done, and a batch is paired for it, then their pair was counted with that.
fn Index.add_pair(self, edit offer: Offer, asked: Asked, other: Asked, is_done: Bool) {
  proved require asked.has_size(@grid.mask_size()), other.has_size(@grid.mask_size())
  proved require offer.passed.size == @grid.mask_size()
  claim offer.passed.size == @grid.mask_size()

  var counted = mask.in_both(other.seen, asked.paired_columns)
  if is_done { mask.subtract(edit counted, other.paired_columns) }
  offer.add(@columns_where_partner(asked, other), counted)
}

// Leaves a term seen just where it has partners in all the groups that aren't the place's.
fn Index.backed_outside(
  self,
  asked: Asked,
  place: Place,
  plan: Plan,
  edit missing: Missing,
) -> Asked {
  proved require @knows(asked), @describes(plan), plan.has_place(place), @can_count(missing)
  claim result.has_size(@grid.mask_size()) and @can_count(missing)

  numbers = plan.may_part_from(asked)
  if numbers.size <= 2 * place.groups.size {
    outside = numbers.filter(at => not place.groups.has(at))
    return Asked { ..asked, seen: @columns_backing(asked, plan, outside, asked.seen) }
  }

  // Here most groups are outside, so it's quicker to see where the place's are all that's missing.
  in_place = @count_missing(asked, plan, place.groups.keys())
  in_all = missing.get_or_insert_by(asked.term, () => @count_missing(asked, plan, numbers))
  var seen = copy asked.seen
  mask.subtract(edit seen, in_place.differences(in_all))
  Asked { ..asked, seen }
}

// Counts the groups with these numbers in which each batch has no partner for a term.
fn Index.count_missing(self, asked: Asked, plan: Plan, numbers: [Size]) -> Counts {
  proved require @knows(asked), @describes(plan), plan.has_groups(numbers)
  claim result.mask_size == @grid.mask_size()

  var counts = Counts.new(@grid.mask_size()), known = Partners()
  for at in numbers {
    if plan.groups[at].has(asked.term) { continue }
    counts.add(mask.complement(@columns_with_partner(asked, plan.groups[at], plan, edit known)))
  }

  counts
}

// The rest say that lists and masks are of the right size.
spec fn Index.serves(self, ledger: Ledger, plan: Plan) -> Bool {
  ledger.supplies.size == plan.kinds.size
    and @can_supply(ledger.supplies)
    and @can_count(ledger.missing)
}

spec fn Index.can_supply(self, supplies: [Supply]) -> Bool {
  every supply in supplies { @can_offer(supply.offers) }
}

spec fn Index.can_offer(self, offers: Map<u64, Offer>) -> Bool {
  every _, offer in offers { offer.passed.size == @grid.mask_size() }
}

spec fn Index.can_count(self, missing: Missing) -> Bool {
  every _, counts in missing { counts.mask_size == @grid.mask_size() }
}

spec fn Index.have_sizes(self, partners: [List<Asked>]) -> Bool {
  every others in partners {
    every other in others { other.has_size(@grid.mask_size()) }
  }
}
