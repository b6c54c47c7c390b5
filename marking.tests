fn span(start: Size, end: Size) -> Span { Span { start, end } }

test "a history has the records that came while its term wasn't marked" {
  var marking = Marking.new()
  marking.mark(9, next: 2)
  marking.mark(9, next: 3)
  marking.unmark(9, open: span(4, 5))
  marking.unmark(9, open: span(4, 6))
  expect marking.histories[9] == History { gaps: [span(0, 2)], unmarked_from: 5 }
  marking.mark(9, next: 7)
  expect marking.histories[9] == History { gaps: [span(0, 2), span(5, 7)], unmarked_from: none }
}

test "unmarking and marking again between two records leaves no gap" {
  var marking = Marking.new()
  marking.mark(9, next: 0)
  marking.unmark(9, open: span(0, 1))
  marking.mark(9, next: 1)
  expect marking.histories[9] == History { unmarked_from: none }
}

test "marks that come and go within a batch leave nothing behind" {
  var marking = Marking.new()
  for record in 11..100 by 2 {
    for term in [9, u64(record)] {
      marking.mark(term, next: record)
      marking.unmark(term, open: span(10, record + 1))
    }
  }

  marking.mark(9, next: 100)
  marking.unmark(9, open: span(100, 100))
  expect marking.histories.is_empty()
}
