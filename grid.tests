test "a picture gives its cells, and everything outside it is empty" {
  grid = Grid.parse("##.\r\n..#\r\n")
  expect grid.width == 3 and grid.height == 2
  expect grid.is_filled(1, 0) and grid.is_filled(2, 1) and not grid.is_filled(0, 1)
  expect not grid.is_filled(each(-1, 3, 5, Int.max_value()), 0)
  expect not grid.is_filled(0, each(-1, 2, Int.min_value()))
}

expect "{Grid.parse("##.\n..#\n")}" == "##.\n..#"
expect Grid.parse("") == Grid.new(0, 0)
expect Grid.parse("##\n#") fails :uneven_row(1)
expect Grid.parse("##\n#é") fails :unknown_mark(Cell { x: 1, y: 1 })
expect "{PictureError.uneven_row(3)}" == "row 3 isn't as long as row 0"
expect "{PictureError.unknown_mark(Cell { x: 1, y: 2 })}" == "the mark at (1, 2) is neither # nor ."

test "setting a cell changes that cell alone" {
  (x, y) = (each(0..3), each(0..2))
  var grid = Grid.new(3, 2)
  grid.set(x, y, true)
  expect grid == Grid.filled_by(3, 2, (other_x, other_y) => other_x == x and other_y == y)
  expect grid.cells.count(is_filled => is_filled) == 1
  expect grid.cell_at(grid.position_of(x, y)) == Cell { x, y }

  grid.set(x, y, false)
  expect grid == Grid.new(3, 2)
}

test "a grid's picture reads back the same" (rows: [[Bool; 5]; 3]) {
  grid = Grid.filled_by(5, 3, (x, y) => rows[y][x])
  expect Grid.parse("{grid}") == grid
}
