test "a record needs every required term and one of each group" {
  query = Query { required: [1, 2], alternatives: [[3, 4], [5]] }
  expect query.matches([5, 4, 2, 1]) and query.matches([1, 2, 3, 4, 5, 6])
  expect not query.matches([1, 3, 5]) and not query.matches([1, 2, 5])
  expect not query.matches([1, 2, 3, 4])
}

expect Query {}.matches([])
expect not Query { alternatives: [[]] }.matches([1])

test "clauses say each thing once" {
  query = Query { required: [1, 1], alternatives: [[2, 1], [3, 4, 3], [3, 4]] }
  expect query.clauses() == [[1], [3, 4]]
}

test "clauses keep their order, without the groups that hold all of another's terms" {
  query = Query { alternatives: [[5, 4, 3], [7, 6], [3, 4], [6, 7], [4, 6], [8, 7, 6], [9]] }
  expect query.clauses() == [[7, 6], [3, 4], [4, 6], [9]]
}
