// Estimates how many of a search's spans passed only by chance.
//
// A lead can't say whether it's real, but a batch that failed a clause surely lacks its terms. If
// such a batch passes with a chance of 1 in 5, then four of them miss for each one that gets
// through. So each near miss stands for some false leads, by its own crowding, and nothing has to
// be supposed about which batches have the terms. Terms that several clauses share are also judged
// as a clause of their own (overlaps.stet).
//
// This has to round exactly as plain_estimate.tests does, so mind the order of its sums.

import ./bands { Bands, Tally }
import ./batch { Batch }
import ./chances { is_chance }
import ./mask
import ./overlaps
import ./route { Route }

// What a search learned about one clause: its members, and a mask of the batches that passed it.
// The members of a query's clause are terms, and those of a route's are the numbers of offers.
pub data Clause<Member: Plain> { members: List<Member>, passed: List<u64> }

// `searched` is a mask of all the batches that were tried, and `found` of the `lead_count` that
// passed.
pub fn false_leads(
  bands: Bands,
  open: Batch,
  clauses: [Clause<u64>],
  searched: [u64],
  found: [u64],
  lead_count: Size,
) -> F64 {
  require searched.size == bands.size() / 64 + 1, found.size == searched.size
  proved require every clause in clauses { clause.passed.size == searched.size }
  proved require open.set_bits <= bands.settings.signature_bits
  claim 0.0 <= result <= F64(lead_count)

  if lead_count == 0 { return 0.0 }
  tallies = bands.tally(open, found)
  expected = match clauses {
    [only] => chance_passes(tallies, only.members.size)  // Every batch that failed is a near miss.
    else => from_near_misses(bands, tallies, clauses, searched)
  }

  at_most(expected, lead_count)
}

// Fewer leads may have turned up than there were false ones to expect.
pub fn at_most(expected: F64, lead_count: Size) -> F64 {
  claim if not expected < 0.0 { 0.0 <= result <= F64(lead_count) }

  if expected < F64(lead_count) { expected } else { F64(lead_count) }
}

fn from_near_misses(
  bands: Bands,
  tallies: [Tally],
  clauses: [Clause<u64>],
  searched: [u64],
) -> F64 {
  proved require searched.size == bands.size() / 64 + 1
  proved require every clause in clauses { clause.passed.size == searched.size }
  claim not result < 0.0

  sizes = failures_by_size(clauses, searched.size)
  var sums = Sums.of(bands, tallies, sizes, near_misses(clauses, searched))
  shared = overlaps.of(clauses, searched.size)
  for numbers, terms in shared.sets {
    failed = shared.misses(numbers, clauses, searched)
    if not mask.is_empty(failed) { sums.add_shared(Failures { term_count: terms.size, failed }) }
  }

  sums.false_leads()
}

// Does for one route what `from_near_misses` does for a query, though here the size of a clause may
// differ from batch to batch. `found` has all of the search's leads.
pub fn along(route: Route, bands: Bands, open: Batch, found: [u64]) -> F64 {
  require route.searched.size == bands.size() / 64 + 1, found.size == route.searched.size
  proved require open.set_bits <= bands.settings.signature_bits
  claim not result < 0.0

  var leads = mask.in_both(found, route.searched), missed = copy route.searched
  mask.subtract(edit missed, found)
  for clause in route.clauses { mask.intersect(edit leads, clause.passed) }

  var sizes = List<Failures>()
  for term_count, trials in route.by_size() {
    own_tallies = bands.tally(open, mask.in_both(leads, trials.tried))
    sizes.push(Failures { term_count, failed: trials.failed, own_tallies })
  }

  tallies = bands.tally(open, leads)
  var sums = Sums.of(bands, tallies, sizes, near_misses(route.clauses, missed))
  shared = overlaps.of(route.clauses, missed.size)
  for numbers, offers in shared.sets {
    failed = shared.misses(numbers, route.clauses, missed)
    if mask.is_empty(failed) { continue }
    for (term_count, tried) in route.by_term_count(offers) {
      own_tallies = bands.tally(open, mask.in_both(leads, tried))
      sums.add_shared(Failures { term_count, failed: mask.in_both(failed, tried), own_tallies })
    }
  }

  sums.false_leads()
}

// What the near misses of a query or a route add up to so far. Each has its own loop over what its
// clauses share, since one loop that took a closure made the package take minutes longer to prove.
type Sums {
  bands: read Bands,
  tallies: [Tally],
  sizes: [Failures],  // The batches that failed the clauses.
  twice: List<u64>,   // Those that failed just two, and aren't in `doubles` yet.
  passes: F64,        // How many times a lead passed a condition by chance.
  doubles: F64,       // How many times one passed two clauses.
}
  claim @twice.size == @bands.size() / 64 + 1
  claim every size in @sizes { size.failed.size == @twice.size }
  claim not @doubles < 0.0

// Starts with the batches that failed just one clause. `near` is from `near_misses`.
fn Sums.of(
  bands: Bands,
  tallies: [Tally],
  sizes: [Failures],
  take near: (List<u64>, List<u64>),
) -> Sums {
  proved require near.0.size == bands.size() / 64 + 1, near.1.size == near.0.size
  proved require every size in sizes { size.failed.size == near.0.size }
  claim result.twice.size == near.0.size

  (once, twice) = take near
  var passes = 0.0
  for size in sizes {
    misses = mask.in_both(once, size.failed)
    passes += chance_passes(bands.recount(size.tallies_or(tallies), misses), size.term_count)
  }

  Sums { bands, tallies, sizes, twice, passes, doubles: 0.0 }
}

// Adds the batches that only lacked some terms which several clauses share.
fn Sums.add_shared(edit self, size: Failures) {
  proved require size.failed.size == @twice.size
  claim @twice.size == old @twice.size

  @passes += chance_passes(@bands.recount(size.tallies_or(@tallies), size.failed), size.term_count)
  own = mask.in_both(@twice, size.failed)
  mask.subtract(edit @twice, own)
  @doubles += double_passes(@bands, @tallies, @sizes, own, size.term_count)
}

fn Sums.false_leads(take self) -> F64 {
  claim not result < 0.0

  distinct_leads(@passes, @doubles + double_passes(@bands, @tallies, @sizes, @twice, shared: 0))
}

// Estimates the false leads of two alternatives, from those that passed by each alone. Some more
// passed by both, since their chances are separate. The tallies have the batches that missed both.
pub fn either(first: F64, second: F64, tallies: [Tally]) -> F64 {
  claim if not first < 0.0 and not second < 0.0 { not result < 0.0 }

  // A crowded batch weighs more, since it's likelier to pass by each.
  weight = tallies.sum(tally => F64(tally.misses) * tally.fluke)
  squares = tallies.sum(tally => F64(tally.misses) * tally.fluke * tally.fluke)
  both = first * second * squares / (weight * weight)
  if weight > 0.0 and both > 0.0 { first + second + both } else { first + second }
}

// Estimates how many leads passed two clauses by separate chances. `twice` is a mask of batches
// that each failed two clauses, which have `shared` terms in common.
fn double_passes(
  bands: Bands,
  tallies: [Tally],
  sizes: [Failures],
  take twice: List<u64>,
  shared: Size,
) -> F64 {
  require twice.size == bands.size() / 64 + 1
  proved require every size in sizes { size.failed.size == twice.size }
  claim not result < 0.0

  var doubles = 0.0, left = take twice
  for at, size in sizes {
    invariant not doubles < 0.0

    if mask.count_in_both(left, size.failed) == 0 { continue }

    // A size is taken with itself last, when its batches that failed another size are gone.
    for other in reverse sizes[at..] {
      misses = mask.in_both(mask.in_both(left, size.failed), other.failed)
      mask.subtract(edit left, misses)
      (first, second) = (size.term_count - shared, other.term_count - shared)
      if first > 0 and second > 0 and not mask.is_empty(misses) {
        doubles += chance_doubles(bands.recount(tallies, misses), first, second, shared)
      }
    }
  }

  doubles
}

// Returns masks of the batches that failed just one clause, and just two.
simd fn near_misses<Member: Plain>(
  clauses: [Clause<Member>],
  searched: [u64],
) -> (List<u64>, List<u64>) {
  proved require every clause in clauses { clause.passed.size == searched.size }
  claim result.0.size == searched.size and result.1.size == searched.size

  var passing = copy searched, once = List.filled(searched.size, u64(0)), twice = copy once
  for clause in clauses {
    for at, passed in clause.passed {
      twice[at] = (twice[at] & passed) | (once[at] & ~passed)
      once[at] = (once[at] & passed) | (passing[at] & ~passed)
      passing[at] &= passed
    }
  }

  (once, twice)
}

// A mask of the batches that failed a condition with this many terms. Conditions of one size are
// equally easy to pass by chance, so a long query needs no more tallies than a short one. If it has
// that size in only some batches, `own_tallies` has just the leads among those.
type Failures { term_count: Size, failed: List<u64>, own_tallies: List<Tally>? = none }

fn Failures.tallies_or(self, all: [Tally]) -> [Tally] {
  if @own_tallies is some(own) { own } else { all }
}

// `Route.by_size` does the same for clauses whose size differs from batch to batch, which takes
// several new masks for each clause. This copy stays for speed: it makes just one for each size.
simd fn failures_by_size(clauses: [Clause<u64>], mask_size: Size) -> List<Failures> {
  proved require every clause in clauses { clause.passed.size == mask_size }
  claim every size in result { size.failed.size == mask_size }

  var sizes = List<Failures>()
  for clause in clauses {
    if edit sizes.first_where(size => size.term_count == clause.members.size) is some(size) {
      for at, passed in clause.passed { size.failed[at] |= ~passed }
    } else {
      sizes.push(Failures {
        term_count: clause.members.size,
        failed: clause.passed.map(word => ~word),
      })
    }
  }

  sizes
}

// Estimates how many leads passed a condition by chance, from the batches that missed only that.
fn chance_passes(tallies: [Tally], term_count: Size) -> F64 {
  claim not result < 0.0

  var misses = 0.0, possible = 0.0, passes = 0.0
  for tally in tallies {
    invariant not misses < 0.0

    misses += F64(tally.misses)
    possible += tally.size() * tally.miss_chance(term_count)
  }

  overall = lacking_share(misses, possible, otherwise: 0.5)
  for tally in tallies {
    miss = tally.miss_chance(term_count)
    passes += passed_anyway(tally, miss, pass: 1.0 - miss, otherwise: overall)
  }

  passes
}

// Estimates how many leads passed two clauses by chance, from the batches that missed only those.
// Each clause has some terms of its own, besides those that they share.
fn chance_doubles(tallies: [Tally], own: Size, other_own: Size, shared: Size) -> F64 {
  claim not result < 0.0

  tallies.sum(tally => {
    (first, second) = (tally.miss_chance(own), tally.miss_chance(other_own))
    miss = first * second * tally.miss_chance(shared)
    passed_anyway(tally, miss, pass: (1.0 - first) * (1.0 - second), otherwise: 0.0)
  })
}

// Estimates how many of a band's batches lack some terms and passed, given the chances that such a
// batch misses and passes.
fn passed_anyway(tally: Tally, miss: F64, pass: F64, otherwise: F64) -> F64 {
  claim if is_chance(pass) and not otherwise < 0.0 { not result < 0.0 }

  share = lacking_share(F64(tally.misses), tally.size() * miss, otherwise)
  proof product_is_not_negative(tally.size(), share, pass)
  tally.size() * share * pass
}

proof fn product_is_not_negative(a: F64, b: F64, c: F64) {
  claim if not a < 0.0 and not b < 0.0 and not c < 0.0 { not a * b * c < 0.0 }
}

// Estimates the share of some batches that lack a condition's terms. `possible` is how many of them
// would be expected to miss if all did. If that's less than one, as it is for batches that are so
// crowded that they pass anyway, they say too little, and the rest of the answer is `otherwise`.
fn lacking_share(misses: F64, possible: F64, otherwise: F64) -> F64 {
  claim if not misses < 0.0 and not otherwise < 0.0 { not result < 0.0 }

  if possible >= 1.0 { misses / possible } else { misses + (1.0 - possible) * otherwise }
}

// A lead that passed k conditions by chance is one false lead, but it adds k to `passes`, and
// k (k - 1) / 2 to `doubles`. This is exact if k is the same for all, and otherwise a little low.
fn distinct_leads(passes: F64, doubles: F64) -> F64 {
  claim if not doubles < 0.0 { not result < 0.0 }

  if passes > 0.0 { passes * (passes / (passes + 2.0 * doubles)) } else { 0.0 }
}
