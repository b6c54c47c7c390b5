// The estimate of false leads, a lead at a time. estimate.stet has to give exactly these answers.

import ./settings { Settings }

// `misses` counts the batches that failed this clause and no other.
pub data Clause { term_count: Size, misses: Size }

// `set_bits` has a count for each batch that passed every clause.
pub fn false_leads(settings: Settings, clauses: [Clause], set_bits: [Size]) -> F64 {
  term_flukes =
    set_bits.map(bits => (F64(bits) / F64(settings.signature_bits)).powi(settings.bits_per_term))

  var real_chances = List.filled(term_flukes.size, 1.0)
  for clause in clauses {
    flukes = term_flukes.map(fluke => 1.0 - (1.0 - fluke).powi(clause.term_count))
    share = real_share(flukes, clause.misses)
    for lead, fluke in flukes { real_chances[lead] *= real_chance(share, fluke) }
  }

  real_chances.sum(chance => 1.0 - chance)
}

fn real_chance(share: F64, fluke: F64) -> F64 { share / (share + (1.0 - share) * fluke) }

fn real_share(flukes: [F64], misses: Size) -> F64 {
  var low = 0.0, high = F64(flukes.size)
  batches = flukes.size + misses
  for _ in 0..12 {
    guess = (low + high) / 2.0
    share = smoothed_share(guess, batches)
    if flukes.sum(fluke => real_chance(share, fluke)) > guess { low = guess } else { high = guess }
  }

  smoothed_share((low + high) / 2.0, batches)
}

fn smoothed_share(real: F64, batches: Int) -> F64 { (real + 0.1) / (F64(batches) + 0.2) }
