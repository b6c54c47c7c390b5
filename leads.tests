test "a table gives a total only if it reaches every lead" {
  spans = List.filled_by(3, at => Span { start: at, end: at + 1 })
  batches = List.filled_by(3, at => Batch { records: spans[at], set_bits: at })
  chances = [0.25, 0.5]
  expect spans_and_total(batches, [0b011], 2, chances) == (copy spans[..2], 0.75)
  expect spans_and_total(batches, [0b101], 2, chances) is none
}
