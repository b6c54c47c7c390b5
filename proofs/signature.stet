part of signature

proof fn is_with_terms(marks: [Mark], earlier: [Mark], settings: Settings, terms: [u64]) {
  require earlier.size == settings.signature_bits
  require keeps(marks, earlier), adds_only(marks, earlier, settings, terms)
  require every term in terms { covers(marks, settings, term) }
  claim count_set(marks) == count_set(with_terms(earlier, settings, terms))

  all = with_terms(earlier, settings, terms)
  prove keeps(all, marks)
  prove keeps(marks, all)
  counts_no_fewer(all, marks)
  counts_no_fewer(marks, all)
}

proof fn counts_no_fewer(marks: [Mark], earlier: [Mark]) {
  claim if keeps(marks, earlier) { count_set(marks) >= count_set(earlier) }
}
