import splitmix
import ./block { block_tiles }

fn is_in_pattern(row: Size, column: Size) -> Bool {
  splitmix.mix(u64(column * 1000 + row)) & 1 == 1
}

fn patterned(width: Size, height: Size = 8, from: Size = 0) -> Grid {
  var grid = Grid.new(height)
  for column in from..width {
    grid.push(List.filled_by(height, row => Bit(Int(is_in_pattern(row, column)))))
  }

  grid
}

const block_width = block_tiles * 64

// These are on both sides of the edge of a strip, a tile and a block.
const widths: List<Size> = [
  0,
  7,
  8,
  9,
  62,
  63,
  64,
  65,
  127,
  128,
  700,
  block_width - 1,
  block_width,
  block_width + 1,
  2 * block_width + 203,
]

test "rows pick out their columns" {
  width = each(widths)
  grid = patterned(width)
  choices: List<List<Size>> = [[0], [7], [1, 4], [2, 2, 5, 6]]
  for rows in choices {
    var found = List.filled(grid.mask_size(), u64(0))
    grid.find(rows, edit found)
    for column in 0..found.size * 64 {
      expect ((found[column / 64] >> (column % 64)) & 1 == 1)
        == (column < width and rows.all(row => is_in_pattern(row, column)))
    }
  }
}

test "tiles that are taken out and laid down again are as they were" {
  width = each(widths)
  first = min(each(0, 1, 2, block_tiles, block_tiles + 1, 1000), width / 64)
  var grid = patterned(width)
  var tiles = grid.split_off(first)
  expect grid == patterned(first * 64)

  while grid.width < width { grid.push_tile(tiles.next(), min(width - grid.width, 64)) }
  expect grid == patterned(width)
}

test "removing the first columns leaves the grid that the rest would have made" {
  width = each(widths)
  count = min(each(0, 1, 8, 63, 64, 65, 139, block_width, block_width + 70, 10_000), width)
  var grid = patterned(width)
  grid.remove_first(count)
  expect grid == patterned(width, from: count)
}

test "a grid is written a tile at a time, and read back" {
  (width, height) = (each(widths), each(1, 8, 77))
  grid = patterned(width, height)
  var out = List.filled(grid.mask_size() * height * 8, u8(0))
  grid.write(edit out)
  for at, word in out.load_le64s(word => word) {
    for bit in 0..64 {
      column = at / height * 64 + bit
      expect ((word >> bit) & 1 == 1) == (column < width and is_in_pattern(at % height, column))
    }
  }

  expect Grid.read(out, height, width) == grid
}
