test "consecutive ids spread evenly over the rows" {
  settings = Settings { signature_bits: 100 }
  var counts = List.filled(100, 0)
  for id in 0..10_000 {
    for row in settings.rows(u64(id)) { counts[row] += 1 }
  }

  // Each row expects 800, with a standard deviation of 28.
  expect counts.all(count => 680 <= count <= 920)
}

test "a term's bits differ, even for the hashes 0 and all ones" {
  expect Set.of(Settings {}.rows(each(0, 1, u64.max_value()))).size == 8
}

expect Settings {}.bit_limit(50) == 16_384
expect Settings { signature_bits: 7 }.bit_limit(50) == 3

// Saved indexes depend on the choice of rows, so it must never change.
expect Settings {}.rows(1) == [5124, 12273, 28101, 3676, 299, 11640, 10728, 24298]

// The digest was worked out apart from this code, from the formula for a row.
test "the rows never change for any of a term's 64 bits, or for large terms and odd sizes" {
  settings = Settings { signature_bits: 1_000_003, bits_per_term: 64 }
  terms: List<u64> = [0, 1, 1 << 32, 0x0123_4567_89ab_cdef, u64.max_value()]
  var digest: u64 = 0
  for row in terms.flat_map(term => settings.rows(term)) { digest = digest *% 31 +% u64(row) }
  expect digest == 0xb61b_9f3e_9450_fb1f
}
