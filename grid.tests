// Column c has the bits of c * 37, so that no two neighbors are alike.
fn is_in_pattern(row: Size, column: Size) -> Bool { ((column * 37) >> row) & 1 == 1 }

fn patterned(last: Size) -> Grid {
  var grid = Grid.new(8)
  for column in 0..=last {
    if column > 0 { grid.add_column() }
    for row in 0..8 {
      if is_in_pattern(row, column) { expect grid.mark(row) }
    }
  }

  grid
}

test "a bit is new only once in each column" {
  var grid = Grid.new(3)
  expect grid.mark(1) and not grid.mark(1)
  expect grid.is_marked(1) and not grid.is_marked(0)
  grid.add_column()
  expect not grid.is_marked(1)
}

test "rows pick out their columns, on both sides of a tile's edge" {
  last: Size = each(0, 62, 63, 64, 65, 127, 128, 700)
  grid = patterned(last)
  choices: List<List<Size>> = [[], [0], [7], [1, 4], [2, 2, 5, 6]]
  for rows in choices {
    all_columns = List.filled_by(last + 1, column => Size(column))
    expected = all_columns.filter(column => rows.all(row => is_in_pattern(row, column)))
    expect mask.columns(grid.columns_with(rows)) == expected
  }
}
