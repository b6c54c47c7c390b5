test "terms that are in just the same groups are of one kind" {
  found = of([[1, 2, 3, 4], [2, 4, 5], [5]], may_split: _ => true)
  expect found.keys() == [[0], [0, 1], [1, 2]]
  expect found.values() == [[1, 3], [2, 4], [5]]
}

// A term is in the groups of its binary digits.
test "the kinds are few however groups overlap, and a term is only split if it may be" {
  terms = List.filled_by(4095, n => u64(n + 1))
  groups = List.filled_by(12, at => terms.filter(term => (term >> at) & 1 == 1))
  found = of(groups, may_split: term => term != 4094)
  expect found.size <= spare_kinds + 2 * groups.size + 1
  expect found.values().count(kind => kind.has(4094)) == 1
  for at, group in groups {
    expect found.filter((numbers, _) => numbers.has(at)).values().flatten().sorted() == group
  }
}
