test "the columns of a tile are counted, even if they're full and tall" {
  height = each(1, 7, 8, 9, 2039, 2040, 2041, 2048, 5000)
  words = List.filled_by(height, row => (u64(row) *% 0x9e37_79b9_7f4a_7c15) | 0x8000_00f0_0000_0001)
  var tile = List<u8>()
  tile.put_le64s(words, word => word)
  expected = List.filled_by(64, column => Size(words.count(word => (word >> column) & 1 == 1)))
  expect count_columns(tile).list() == expected
}
