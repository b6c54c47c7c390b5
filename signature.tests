import random

fn Signature.rows(self) -> Set<Size> {
  Set.of(List.filled_by(@bits.size, row => Size(row)).filter(row => @bits[row] == 1))
}

test "a bit is new only once, until the signature is cleared" {
  term: u64 = each(0, 1, 7, u64.max_value())
  var signature = Signature.new(Settings {})
  expect not signature.has_term(term)
  expect signature.add([term, term]) == 8 and signature.add([term]) == 0
  expect signature.has_term(term)
  signature.clear()
  expect not signature.has_term(term) and signature.add([term]) == 8
}

test "the bits are those of the terms, however they repeat and share slots" {
  settings = each(
    Settings {},
    Settings { bits_per_term: 7 },
    Settings { signature_bits: 999, bits_per_term: 1 },
    Settings { signature_bits: 3000, bits_per_term: 64 },
    Settings { signature_bits: 1 },
  )

  var rng = random.new(1), signature = Signature.new(settings), rows = Set<Size>()
  for _ in 0..400 {
    terms = List.filled_by(rng.below(40), _ => u64(rng.below(1 << rng.below(14))))
    old_size = rows.size
    for term in terms { rows.extend(settings.rows(term)) }
    new_bits = rows.size - old_size
    expect signature.has_room(terms, new_bits)
    expect new_bits == 0 or not signature.has_room(terms, new_bits - 1)
    expect signature.add(terms) == new_bits
  }

  expect signature.rows() == rows
}
