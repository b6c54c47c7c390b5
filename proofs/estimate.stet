part of estimate

// After this many halvings, the low end is still short of the number of leads by a share that's far
// more than rounding could make up.
spec fn is_short_of(low: F64, leads: Size, step: Int) -> Bool {
  0 <= step <= halvings + 1 and 0.0 <= low <= F64(leads) * (1.0 - 1.0 / F64(1 << (2 * step)))
}

proof fn halves_within(low: F64, high: F64, leads: Size, step: Int) {
  require step <= halvings, is_short_of(low, leads, step), 0.0 <= high <= F64(leads)
  claim is_short_of(low, leads, step + 1) by { cases step, leads == 0 }
  claim is_short_of((low + high) / 2.0, leads, step + 1) by { cases step, leads == 0 }
  claim 0.0 <= (low + high) / 2.0 <= F64(leads) by { cases step, leads == 0 }
}

// Rounding never carries a sum past a whole number, as long as a float holds that exactly.
pub proof fn adds_within(sum: F64, chance: F64, count: Size) {
  require count <= Size.max_items(), 0.0 <= sum <= F64(count), is_chance(chance)
  claim 0.0 <= sum + chance <= F64(count + 1)

  prove sum + chance <= F64(count) + 1.0
}
