part of signature

proof fn is_with_terms(bits: [Bit], earlier: [Bit], settings: Settings, terms: [u64]) {
  require earlier.size == settings.signature_bits
  require keeps(bits, earlier), adds_only(bits, earlier, settings, terms)
  require every term in terms { covers(bits, settings, term) }
  claim count_set(bits) == count_set(with_terms(earlier, settings, terms))

  all = with_terms(earlier, settings, terms)
  prove keeps(all, bits)
  prove keeps(bits, all)
  counts_no_fewer(all, bits)
  counts_no_fewer(bits, all)
}

proof fn counts_no_fewer(bits: [Bit], earlier: [Bit]) {
  claim if keeps(bits, earlier) { count_set(bits) >= count_set(earlier) }
}
