// Estimates how many of a search's spans passed only by chance.
//
// How crowded a batch is says how easily it passes a clause without having its terms. That isn't
// enough: if a term is in nearly every batch, nearly every pass is real, and if it's in none, every
// pass is false. So we also estimate how common the clause is, from the batches that passed all of
// the other clauses, and Bayes' rule puts the two together.
//
// A search may have tens of thousands of leads, so this works on a group of them at a time. It has
// to round exactly as plain_estimate.tests does, so mind the order of its sums.

import ./mask
import ./settings { Settings }

// What a search learned about one clause: its size, and a mask of the batches that passed it.
pub data Clause { term_count: Size, passed: List<u64> }

const lanes = 16

// A number for each of a few leads.
type Group = [F64; lanes]

// `searched` is a mask of all the batches. `set_bits` has the number of bits that are set in each
// batch that passed every clause.
pub fn false_leads(
  settings: Settings,
  clauses: [Clause],
  searched: [u64],
  take set_bits: List<F64>,
) -> F64 {
  require every clause in clauses { clause.passed.size == searched.size }

  if set_bits.is_empty() or clauses.is_empty() { return 0.0 }

  flukes = Flukes.of(settings, set_bits)
  var odds = List<Odds>()
  for at, misses in near_misses(clauses, searched) {
    odds.push(flukes.likeliest_odds(clauses[at].term_count, misses))
  }

  flukes.sum_in_order(odds, is_false: true)
}

// For each clause, counts the batches that failed it and no other.
simd fn near_misses(clauses: [Clause], searched: [u64]) -> List<Size> {
  require every clause in clauses { clause.passed.size == searched.size }
  claim result.size == clauses.size

  var failed_once = List.filled(searched.size, u64(0))
  var close = copy searched
  for clause in clauses {
    for at, passed in clause.passed {
      close[at] &= passed | ~failed_once[at]
      failed_once[at] |= ~passed
    }
  }

  clauses.map(clause => mask.count_outside(close, clause.passed))
}

// A clause's size, and the share of batches that are thought really to have one of its terms.
data Odds { term_count: Size, share: F64 }

// The chance that each lead's pass of the clause is real.
inline fn Odds.real_chances(self, flukes: Group) -> Group {
  var chances = flukes
  for k in 0..lanes { chances[k] = 1.0 - chances[k] }
  if @term_count != 1 { chances = powers(chances, @term_count) }
  for k in 0..lanes { chances[k] = @given(1.0 - chances[k]) }
  chances
}

fn Odds.real_chance(self, fluke: F64) -> F64 { @given(1.0 - (1.0 - fluke).powi(@term_count)) }

// The chance that a pass is real, if a batch without the terms passes with this chance.
inline fn Odds.given(self, chance: F64) -> F64 { @share / (@share + (1.0 - @share) * chance) }

// This multiplies in the same order as `powi`.
inline fn powers(bases: Group, exponent: Size) -> Group {
  var products: Group = [1.0; lanes], squares = bases, rest = exponent
  loop {
    if rest % 2 == 1 {
      for k in 0..lanes { products[k] *= squares[k] }
    }

    rest /= 2
    if rest == 0 { return products }
    for k in 0..lanes { squares[k] *= squares[k] }
  }
}

// For each of `count` leads, the chance that a term which it lacks would seem to be there. Zeros
// fill up the last group.
type Flukes { chances: List<F64>, count: Size, mean: F64, most: F64 }

simd fn Flukes.of(settings: Settings, take set_bits: List<F64>) -> Flukes {
  count = set_bits.size
  var chances = take set_bits
  chances.grow_to(count.round_up(lanes), 0.0)

  var sums: Group = [0.0; lanes], most: Group = [0.0; lanes]
  for at in 0..chances.size / lanes {
    edit part = chances[at * lanes..][..lanes]
    var group: Group = [0.0; lanes]
    for k in 0..lanes { group[k] = part[k] / F64(settings.signature_bits) }
    group = powers(group, settings.bits_per_term)
    for k in 0..lanes { part[k] = group[k] }
    for k in 0..lanes { sums[k] += group[k] }
    for k in 0..lanes {
      most[k] = if group[k] > most[k] { group[k] } else { most[k] }
    }
  }

  var highest = 0.0
  for chance in most {
    highest = if chance > highest { chance } else { highest }
  }

  Flukes { chances, count, mean: sums.sum() / F64(count), most: highest }
}

inline fn Flukes.group(self, at: Size) -> Group {
  part = @chances[at * lanes..][..lanes]
  var group: Group = [0.0; lanes]
  for k in 0..lanes { group[k] = part[k] }
  group
}

// This finds the number of real passes to one part in 8,000, which is well within chance variation.
const halvings = 12

// Estimates the share of batches that really have a clause's terms, given that `misses` failed it.
// It looks for the number of real passes that explains itself, by making the leads' chances of
// being real add up to that same number.
fn Flukes.likeliest_odds(self, term_count: Size, misses: Size) -> Odds {
  var low = 0.0, high = F64(@count)
  batches = @count + misses
  for _ in 0..halvings {
    guess = (low + high) / 2.0
    odds = Odds { term_count, share: smoothed_share(guess, batches) }
    if @has_more_real(odds, guess) { low = guess } else { high = guess }
  }

  Odds { term_count, share: smoothed_share((low + high) / 2.0, batches) }
}

// Adds a little to each side, so that a few batches never make a share certain. Much more than this
// would make the estimate too low for the usual search, for a term that's in one batch or none.
fn smoothed_share(real: F64, batches: Int) -> F64 { (real + 0.1) / (F64(batches) + 0.2) }

// Whether the leads' chances of being real, added up in order, come to more than `guess`. Cheaper
// sums nearly always settle that.
fn Flukes.has_more_real(self, odds: Odds, guess: F64) -> Bool {
  count = F64(@count)

  // This is several times what rounding can do to any of these sums. Each addition is off by less
  // than `count` epsilons, and each chance by `term_count` or so, magnified by up to 1 / share.
  slack = 16.0 * F64.epsilon() * count * (count + F64(odds.term_count + 2) / odds.share)

  // The chance is convex in the fluke. So among all flukes with this mean, the sum is least if
  // they're all the same, and greatest if each is either zero or the highest.
  if count * odds.real_chance(@mean) > guess + slack { return true }
  if count * (1.0 - @mean / @most * (1.0 - odds.real_chance(@most))) < guess - slack {
    return false
  }

  rough = @sum_in_lanes(odds)
  if (rough - guess).abs() > slack { return rough > guess }
  @sum_in_order([odds], is_false: false) > guess
}

// Adds up the leads' chances of being real, in whatever order is fastest.
simd fn Flukes.sum_in_lanes(self, odds: Odds) -> F64 {
  var sums: Group = [0.0; lanes]
  for at in 0..@chances.size / lanes {
    chances = odds.real_chances(@group(at))
    for k in 0..lanes { sums[k] += chances[k] }
  }

  // Each of the zeros at the end has added 1.
  sums.sum() - F64(@chances.size - @count)
}

// Adds up each lead's chance of having really passed all of these clauses, or else of not having.
simd fn Flukes.sum_in_order(self, clauses: [Odds], is_false: Bool) -> F64 {
  var sum = 0.0
  for at in 0..@chances.size / lanes {
    flukes = @group(at)
    var products: Group = [1.0; lanes]
    for odds in clauses {
      chances = odds.real_chances(flukes)
      for k in 0..lanes { products[k] *= chances[k] }
    }

    if is_false {
      for k in 0..lanes { products[k] = 1.0 - products[k] }
    }

    left = @count - at * lanes
    if left >= lanes {
      for k in 0..lanes { sum += products[k] }
    } else {
      for k in 0..left { sum += products[k] }
    }
  }

  sum
}
