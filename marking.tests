fn span(start: Size, end: Size) -> Span { Span { start, end } }

test "a history has the records that came while its term wasn't marked" {
  var marking = Marking.new()
  marking.mark(9, next: 2)
  marking.mark(9, next: 3)
  marking.unmark(9, next: 5)
  marking.unmark(9, next: 6)
  expect marking.histories[9] == History { gaps: [span(0, 2)], unmarked_from: 5 }
  marking.mark(9, next: 7)
  expect marking.histories[9] == History { gaps: [span(0, 2), span(5, 7)], unmarked_from: none }
}

test "unmarking and marking again between two records leaves no gap" {
  var marking = Marking.new()
  marking.mark(9, next: 0)
  marking.unmark(9, next: 1)
  marking.mark(9, next: 1)
  expect marking.histories[9] == History { unmarked_from: none }
}

test "marks that come and go within a batch leave nothing behind" {
  var marking = Marking.new()
  for record in 11..100 by 2 {
    for term in [9, u64(record)] {
      marking.mark(term, next: record)
      marking.unmark(term, next: record + 1)
    }

    marking.settle(open_start: 10)
  }

  marking.mark(9, next: 101)
  marking.unmark(9, next: 101)
  expect marking.histories.is_empty()
}

test "a mark on a batch's last records is kept, unless another record joins them" {
  is_sealed = each(false, true)
  var marking = Marking.new()
  marking.mark(9, next: 11)
  marking.unmark(9, next: 13)
  if each(false, true) { marking = Marking.of(marking.histories) }
  marking.settle(open_start: if is_sealed { 13 } else { 10 })
  expect marking.histories.has(9) == is_sealed
}

test "forgetting drops the gaps and marks that had ended, and no term that's still marked" {
  var marking = Marking.new()
  marking.mark(8, next: 0)
  marking.mark(9, next: 2)
  marking.unmark(9, next: 5)
  marking.mark(9, next: 7)
  marking.unmark(9, next: 9)
  marking.forget(before: 6)
  expect marking.histories[9] == History { gaps: [span(5, 7)], unmarked_from: 9 }
  marking.forget(before: 8)
  expect marking.histories[9] == History { unmarked_from: 9 }
  marking.forget(before: 9)
  expect marking.histories.keys() == [8] and marking.terms() == [8]
}

test "a mark that meets no record leaves nothing behind, even if all before it are forgotten" {
  var marking = Marking.new()
  marking.mark(0, next: 1)
  marking.forget(before: 1)
  marking.unmark(0, next: 1)
  expect marking.histories.is_empty()
}

// Saved indexes depend on these, so they must never change. They were worked out apart from this
// code, from the formula.
expect pair(1, 9) == 0x9b56_ae49_b3f1_6995 and pair(9, 1) == pair(1, 9)
expect pair(u64.max_value(), 0) == 0x8e17_87ac_6ef6_edc4
expect pair(1 << 63, u64.max_value() - 1) == 0x06b9_4fc4_4613_a51a

test "the pairs of plain numbers differ from each other, and from those numbers" {
  var all = Set<u64>()
  for term in 0..300 {
    expect all.add(u64(term))
    for other in 0..term { expect all.add(pair(u64(term), u64(other))) }
  }
}

test "a marked term that's repeated makes its pairs once" {
  var marking = Marking.new()
  marking.mark(9, next: 0)
  expect marking.with_pairs([9, 1, 9, 3]) == [9, 1, 9, 3, pair(9, 1), pair(9, 3)]
}

test "a term is marked just from its mark to its unmark, however many others come and go" {
  var marking = Marking.new()
  for n in 0..3000 {
    marking.mark(u64(n), next: n)
    if n % 3 == 2 { marking.unmark(u64(n - 1), next: n) }
    expect marking.has_any([5000, u64(n)]) and not marking.has_any([u64(n + 1)])
  }

  expected = List.filled_by(3000, n => u64(n)).filter(n => n % 3 != 1)
  expect marking.terms() == expected and Marking.of(marking.histories).terms() == expected
}
