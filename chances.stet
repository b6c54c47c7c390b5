pub spec fn is_chance(x: F64) -> Bool { 0.0 <= x <= 1.0 }

// The chance that this many separate things all happen. It's `powi`, written out for the prover.
pub inline fn of_all(chance: F64, count: Size) -> F64 {
  claim if is_chance(chance) { is_chance(result) }

  var product = 1.0, square = chance, rest = count
  loop {
    invariant if is_chance(chance) { is_chance(product) and is_chance(square) }

    if rest % 2 == 1 { product *= square }
    rest /= 2
    if rest == 0 { return product }
    square *= square
  }
}
