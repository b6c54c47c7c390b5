test "batches are sorted by how many masks they're in" {
  var counts = Counts.new(mask_size: 1)
  for word in [0b11110, 0b11100, 0b11000, 0b10000, 0b10000] { counts.add([u64(word)]) }
  parts = counts.split([0b11011]).map(((count, columns)) => (Int(count), columns[0]))
  expect parts.sorted() == [(0, 0b00001), (1, 0b00010), (3, 0b01000), (5, 0b10000)]
}

test "counts of different widths add up, and differ just where their numbers do" {
  var small = Counts.new(mask_size: 1), large = Counts.new(mask_size: 1)
  small.add([0b0111])
  large.add([0b0001])
  large.add_times([0b1010], times: 9)
  expect small.differences(large) == [0b1110] and large.differences(small) == [0b1110]
  small.add_all(large)
  parts = small.split([0b1111]).map(((count, columns)) => (Int(count), columns[0]))
  expect parts.sorted() == [(1, 0b0100), (2, 0b0001), (9, 0b1000), (10, 0b0010)]
}
