test "batches are sorted by how many masks they're in" {
  var counts = Counts.new(most: 5, mask_size: 1)
  for word in [0b11110, 0b11100, 0b11000, 0b10000, 0b10000] { counts.add([u64(word)]) }
  parts = counts.split([0b11011]).map(((count, columns)) => (Int(count), columns[0]))
  expect parts.sorted() == [(0, 0b00001), (1, 0b00010), (3, 0b01000), (5, 0b10000)]
}
