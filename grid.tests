// Column c has the bits of c * 37, so that no two neighbors are alike.
fn is_in_pattern(row: Size, column: Size) -> Bool { ((column * 37) >> row) & 1 == 1 }

// The last column is blank.
fn patterned(last: Size) -> Grid {
  var grid = Grid.new(8)
  for column in 0..last {
    grid.push(List.filled_by(8, row => Mark(Int(is_in_pattern(row, column)))))
  }

  grid
}

test "rows pick out their columns, on both sides of a tile's edge" {
  last: Size = each(0, 62, 63, 64, 65, 127, 128, 700)
  grid = patterned(last)
  choices: List<List<Size>> = [[], [0], [7], [1, 4], [2, 2, 5, 6]]
  for rows in choices {
    all_columns = List.filled_by(last + 1, column => Size(column))
    expected =
      all_columns.filter(column => rows.all(row => column < last and is_in_pattern(row, column)))
    expect mask.columns(grid.columns_with(rows)) == expected
  }
}

test "tiles that are taken out and laid down again are as they were" {
  last: Size = each(128, 130, 191)
  first: Size = each(0, 1, 2)
  var grid = patterned(last)
  var tiles = grid.split_off(first)
  expect grid == patterned(first * 64)

  while grid.last < last { grid.push_tile(tiles.next(), min(last - grid.last, 64)) }
  expect grid == patterned(last)
}
