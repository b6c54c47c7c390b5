import random
import splitmix

fn noise(height: Size, seed: u64) -> List<u64> {
  List.filled_by(height, row => splitmix.mix(seed * 100_000 + u64(row)))
}

test "columns are counted and merged as they would be a bit at a time" {
  height: Size = each(1, 63, 64, 65, 1000, 4096)
  var rng = random.new(height), tile = noise(height, 1)
  other = noise(height, 2)
  var sheet = Sheet.of(tile)
  source = Sheet.of(other)
  for column in 0..64 {
    from = rng.below(64)
    for row in 0..height { tile[row] |= ((other[row] >> from) & 1) << column }
    expect sheet.count_merged(column, source, from) == tile.count(word => (word >> column) & 1 == 1)
    sheet.merge(column, source, from)
  }

  expect sheet.into_tile() == tile
}

expect Sheet.blank(3).into_tile() == [0, 0, 0]
