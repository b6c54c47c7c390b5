// Estimates how many of a search's spans passed only by chance.
//
// How crowded a batch is says how easily it passes a clause without having its terms. That isn't
// enough: if a term is in nearly every batch, nearly every pass is real, and if it's in none, every
// pass is false. So we also estimate how common the clause is, from the batches that passed all of
// the other clauses, and Bayes' rule puts the two together. Terms that several clauses share are
// also judged as a clause of their own (overlaps.stet).
//
// This has to round exactly as plain_estimate.tests does, so mind the order of its sums.

part proofs/estimate

import ./flukes {
  Group, Spread, Tally, are_chances, flukes_of, group_at, is_bit_count, is_chance, lanes, powers,
}
import ./mask
import ./overlaps
import ./settings { Settings }

// What a search learned about one clause: its terms, and a mask of the batches that passed it.
pub data Clause { terms: List<u64>, passed: List<u64> }

// The size of a clause, or of a set of terms that clauses share, and how many batches failed but
// would have passed with any one of its terms.
pub data Condition { term_count: Size, misses: Size }

// `searched` is a mask of all the batches.
pub fn conditions(clauses: [Clause], searched: [u64]) -> List<Condition> {
  proved require every clause in clauses { clause.passed.size == searched.size }

  misses = near_misses(clauses, searched)
  own = List.filled_by(clauses.size, at => Condition {
    term_count: clauses[at].terms.size,
    misses: misses[at],
  })

  own + overlaps.conditions(clauses, searched)
}

// For each clause, counts the batches that failed it and no other.
simd fn near_misses(clauses: [Clause], searched: [u64]) -> List<Size> {
  proved require every clause in clauses { clause.passed.size == searched.size }
  claim result.size == clauses.size

  var failed_once = List.filled(searched.size, u64(0))
  var close = copy searched
  for clause in clauses {
    for at, passed in clause.passed {
      close[at] &= passed | ~failed_once[at]
      failed_once[at] |= ~passed
    }
  }

  clauses.map(clause => mask.count_outside(close, clause.passed))
}

// `set_bits` has the number of bits that are set in each batch that passed every clause.
pub fn false_leads(settings: Settings, asked: [Condition], take set_bits: List<F64>) -> F64 {
  proved require every bits in set_bits { is_bit_count(settings, bits) }
  claim 0.0 <= result <= F64(set_bits.size)

  leads = Flukes.of(settings, set_bits)
  clauses = asked.map(condition => {
    likeliest_odds(condition, leads.spread.count, (odds, guess) => leads.has_more_real(odds, guess))
  })

  leads.sum_in_order(group => false_chances_of(clauses, group))
}

// Returns the chance that a lead is false, for each number of set bits that these leads may have.
// Those add up to what `false_leads` gives. It's none if the spread alone doesn't settle them.
pub fn false_chances(settings: Settings, asked: [Condition], spread: Spread) -> List<F64>? {
  claim if result is some(chances) { is_table(settings, chances) }

  var is_settled = true
  clauses = asked.map(condition => {
    likeliest_odds(condition, spread.count, (odds, guess) => {
      answer = bounded_has_more_real(spread, odds, guess)
      is_settled = is_settled and answer is not none
      answer == true
    })
  })

  if not is_settled { return none }

  // More bits never make a lower fluke, so this finds the most that a lead may have.
  var low: Size = 0, high = settings.signature_bits
  while low < high {
    middle = (low + high + 1) / 2
    if settings.fluke_chance(middle) <= spread.highest { low = middle } else { high = middle - 1 }
  }

  tabulate(settings, clauses, low)
}

// Its last group may go past a full signature, and no lead looks there.
pub spec fn is_table(settings: Settings, chances: [F64]) -> Bool {
  every bits, chance in chances { bits > settings.signature_bits or is_chance(chance) }
}

simd fn tabulate(settings: Settings, clauses: [Odds], most_bits: Size) -> List<F64> {
  claim is_table(settings, result)

  var chances = List<F64>(), set_bits: Group = [0.0; lanes]
  chances.reserve_exact(most_bits + lanes)
  for k in 0..lanes {
    invariant every done in 0..k { set_bits[done] == F64(done) }

    set_bits[k] = F64(k)
  }

  while chances.size <= most_bits {
    invariant is_table(settings, chances)
    invariant every k in 0..lanes { set_bits[k] == F64(chances.size + k) }

    prove every k in 0..lanes {
      if chances.size + k <= settings.signature_bits { is_bit_count(settings, set_bits[k]) }
    }

    chances.extend(false_chances_of(clauses, flukes_of(settings, set_bits)))
    for k in 0..lanes {
      invariant every j in 0..lanes {
        set_bits[j] == F64(chances.size + j - if j < k { 0 } else { lanes })
      }

      prove F64(chances.size + k - lanes) + F64(lanes) == F64(chances.size + k)
      set_bits[k] += F64(lanes)
    }
  }

  chances
}

// A clause's size, and the share of batches that are thought really to have one of its terms.
type Odds { term_count: Size, share: F64 }
  claim 1e-30 <= @share <= 1.0

// The chance that a lead's pass of the clause is real.
fn Odds.real_chance(self, fluke: F64) -> F64 { @given(1.0 - (1.0 - fluke).powi(@term_count)) }

inline fn Odds.real_chances(self, group: Group) -> Group {
  claim every k in 0..lanes {
    if is_chance(group[k]) { is_chance(result[k]) }
  }

  var chances = group
  for k in 0..lanes { chances[k] = 1.0 - chances[k] }
  if @term_count != 1 { chances = powers(chances, @term_count) }
  for k in 0..lanes { chances[k] = @given(1.0 - chances[k]) }
  chances
}

// The chance that a pass is real, if a batch without the terms passes with this chance.
inline fn Odds.given(self, chance: F64) -> F64 {
  claim if is_chance(chance) { is_chance(result) }

  @share / (@share + (1.0 - @share) * chance)
}

// For each fluke, the chance that the pass of some clause isn't real.
inline fn false_chances_of(clauses: [Odds], group: Group) -> Group {
  claim every k in 0..lanes {
    if is_chance(group[k]) { is_chance(result[k]) }
  }

  var products: Group = [1.0; lanes]
  for odds in clauses {
    chances = odds.real_chances(group)
    for k in 0..lanes { products[k] *= chances[k] }
  }

  for k in 0..lanes { products[k] = 1.0 - products[k] }
  products
}

// This finds the number of real passes to one part in 8,000, which is well within chance variation.
const halvings = 12

// Estimates the share of batches that really have a clause's terms. It looks for the number of real
// passes that explains itself, by making the leads' chances of being real add up to that same
// number. `has_more_real` says whether those chances, added up in order, come to more than a guess.
fn likeliest_odds(condition: Condition, leads: Size, has_more_real: fn(Odds, F64) -> Bool) -> Odds {
  var low = 0.0, high = F64(leads)
  (term_count, batches) = (condition.term_count, leads + condition.misses)
  for step in 0..halvings {
    // No guess is more than the number of leads, so no share is more than 1.
    invariant is_short_of(low, leads, step) and 0.0 <= high <= F64(leads)

    proof halves_within(low, high, leads, step)
    guess = (low + high) / 2.0
    odds = Odds { term_count, share: smoothed_share(guess, batches) }
    if has_more_real(odds, guess) { low = guess } else { high = guess }
  }

  proof halves_within(low, high, leads, halvings)
  Odds { term_count, share: smoothed_share((low + high) / 2.0, batches) }
}

// Adds a little to each side, so that a few batches never make a share certain. Much more than this
// would make the estimate too low for the usual search, for a term that's in one batch or none.
fn smoothed_share(real: F64, batches: Int) -> F64 {
  proved require 0 <= batches, 0.0 <= real <= F64(batches)
  claim 1e-30 <= result <= 1.0

  (real + 0.1) / (F64(batches) + 0.2)
}

// This is several times what rounding can do to a sum of chances. Each addition is off by less than
// `count` epsilons, and each chance by `term_count` or so, magnified by up to 1 / share.
fn Odds.slack(self, count: F64) -> F64 {
  16.0 * F64.epsilon() * count * (count + F64(@term_count + 2) / @share)
}

// The chance of being real is convex in the fluke. So among all flukes with this spread, the sum of
// the chances is least if they're all the same, and greatest if each is either zero or the highest.
fn bounded_has_more_real(spread: Spread, odds: Odds, guess: F64) -> Bool? {
  count = F64(spread.count)
  if count * odds.real_chance(spread.mean) > guess + odds.slack(count) { return true }

  most = count * (1.0 - spread.mean / spread.highest * (1.0 - odds.real_chance(spread.highest)))
  if most < guess - odds.slack(count) { false } else { none }
}

// Each lead's fluke. Zeros fill up the last group.
type Flukes { chances: List<F64>, spread: Spread }
  claim are_chances(@chances) and @chances.size == (@spread.count + lanes - 1) / lanes * lanes

simd fn Flukes.of(settings: Settings, take set_bits: List<F64>) -> Flukes {
  proved require every bits in set_bits { is_bit_count(settings, bits) }
  claim result.spread.count == set_bits.size

  count = set_bits.size
  var chances = take set_bits, tally = Tally.new()
  chances.grow_to(count.round_up(lanes), 0.0)
  for at in 0..chances.size / lanes {
    invariant every lead, x in chances {
      if lead < at * lanes { is_chance(x) } else { is_bit_count(settings, x) }
    }

    group = flukes_of(settings, group_at(chances, at * lanes))
    for k in 0..lanes { chances[at * lanes + k] = group[k] }
    tally.add(group)
  }

  Flukes { chances, spread: tally.spread(count) }
}

// This tries the cheapest way first, and only a near tie needs the last.
fn Flukes.has_more_real(self, odds: Odds, guess: F64) -> Bool {
  if bounded_has_more_real(@spread, odds, guess) is some(answer) { return answer }

  rough = @sum_in_lanes(odds)
  if (rough - guess).abs() > odds.slack(F64(@spread.count)) { return rough > guess }
  @sum_in_order(group => odds.real_chances(group)) > guess
}

// Adds up the leads' chances of being real, in whatever order is fastest.
simd fn Flukes.sum_in_lanes(self, odds: Odds) -> F64 {
  var sums: Group = [0.0; lanes]
  for at in 0..@chances.size / lanes {
    chances = odds.real_chances(group_at(@chances, at * lanes))
    for k in 0..lanes { sums[k] += chances[k] }
  }

  // Each of the zeros at the end has added 1.
  sums.sum() - F64(@chances.size - @spread.count)
}

// Adds up what `f` makes of each lead's fluke.
simd fn Flukes.sum_in_order(self, f: fn(Group) -> Group) -> F64 {
  proved require every group: Group {
    if are_chances(group) { are_chances(f(group)) }
  }

  claim 0.0 <= result <= F64(@spread.count)

  var sum = 0.0
  for at in 0..@chances.size / lanes {
    // Each lead adds at most 1, and the zeros that fill up the last group add nothing.
    invariant 0.0 <= sum <= F64(min(at * lanes, @spread.count))

    numbers = f(group_at(@chances, at * lanes))
    left = @spread.count - at * lanes
    if left >= lanes {
      sum = add_in_order(sum, at * lanes, numbers, lanes)
    } else {
      sum = add_in_order(sum, at * lanes, numbers, left)
    }
  }

  sum
}

// Adds a group's first `count` chances to the sum of `done` others.
inline fn add_in_order(earlier: F64, done: Size, chances: Group, count: Int) -> F64 {
  require count <= lanes
  proved require count >= 0,
    done + count <= Size.max_items(),
    0.0 <= earlier <= F64(done),
    are_chances(chances)
  claim 0.0 <= result <= F64(done + count)

  var sum = earlier
  for k in 0..count {
    proof adds_within(sum, chances[k], done + k)
    sum += chances[k]
  }

  sum
}
