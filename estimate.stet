// Estimates how many of a search's spans passed only by chance.
//
// How crowded a batch is says how easily it passes a clause without having its terms. That isn't
// enough: if a term is in nearly every batch, nearly every pass is real, and if it's in none, every
// pass is false. So we also estimate how common the clause is, from the batches that passed all of
// the other clauses, and Bayes' rule puts the two together.

import ./mask

// What a search learned about one clause: its size, and a mask of the batches that passed it.
pub data Clause { term_count: Size, passed: List<u64> }

// `searched` is a mask of all the batches. `term_flukes` has, for each batch that passed every
// clause, the chance that a term which it lacks would seem to be there.
pub fn false_leads(clauses: [Clause], searched: [u64], term_flukes: [F64]) -> F64 {
  require every clause in clauses { clause.passed.size == searched.size }

  if term_flukes.is_empty() { return 0.0 }

  var real_chances = List.filled(term_flukes.size, 1.0)
  for at, misses in near_misses(clauses, searched) {
    flukes = term_flukes.map(fluke => 1.0 - (1.0 - fluke).powi(clauses[at].term_count))
    share = real_share(flukes, misses)
    for lead, fluke in flukes { real_chances[lead] *= real_chance(share, fluke) }
  }

  real_chances.sum(chance => 1.0 - chance)
}

// For each clause, counts the batches that failed it and no other.
simd fn near_misses(clauses: [Clause], searched: [u64]) -> List<Size> {
  require every clause in clauses { clause.passed.size == searched.size }
  claim result.size == clauses.size

  var failed_once = List.filled(searched.size, u64(0))
  var close = copy searched
  for clause in clauses {
    for at, passed in clause.passed {
      close[at] &= passed | ~failed_once[at]
      failed_once[at] |= ~passed
    }
  }

  clauses.map(clause => mask.count_outside(close, clause.passed))
}

// The chance that a pass is real, if `share` of such batches really have the clause's terms, and
// one without them passes with the chance `fluke`.
fn real_chance(share: F64, fluke: F64) -> F64 { share / (share + (1.0 - share) * fluke) }

// This finds the number of real passes to one part in 8,000, which is well within chance variation.
const halvings = 12

// Estimates the share of batches that really have a clause's terms, given that `misses` failed it,
// and that one passed for each of `flukes`. It looks for the number of real passes that explains
// itself, by making the passes' chances of being real add up to that same number.
fn real_share(flukes: [F64], misses: Size) -> F64 {
  var low = 0.0, high = F64(flukes.size)
  batches = flukes.size + misses
  for _ in 0..halvings {
    guess = (low + high) / 2.0
    share = smoothed_share(guess, batches)
    if flukes.sum(fluke => real_chance(share, fluke)) > guess { low = guess } else { high = guess }
  }

  smoothed_share((low + high) / 2.0, batches)
}

// Adds a little to each side, so that a few batches never make a share certain. Much more than this
// would make the estimate too low for the usual search, for a term that's in one batch or none.
fn smoothed_share(real: F64, batches: Int) -> F64 { (real + 0.1) / (F64(batches) + 0.2) }
