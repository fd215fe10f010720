// Long, thin lines that join wide water.

import centerline { Cell, Grid, find }
import ../samples { ways }

test "a thin river keeps its line where it ends in a lake" {
  shape = Grid.filled_by(591, 401, (x, y) => {
    (x - 390).pow(2) + (y - 200).pow(2) <= 200 * 200 or (x < 390 and 199 <= y <= 201)
  })

  line = find(shape)
  expect ways(line) == ["(1, 200) to (390, 200)"] and line.branches[0].length() == 389.0
  expect find(shape, whisker_ratio: F64.infinity()).nodes.map(node => node.point.cell())
    == [Cell { x: 390, y: 200 }]
}

// A river that's 100 wide, with a creek that's 3 wide and so many rows long.
fn river_with_creek(rows: Size) -> Grid {
  Grid.filled_by(400, rows + 100, (x, y) => y >= rows or 199 <= x <= 201)
}

test "a creek that's just slender keeps its line, however wide its river" {
  expect ways(find(river_with_creek(32)))
    == ["(200, 1) to (200, 80)", "(200, 80) to (49, 82)", "(200, 80) to (350, 82)"]
  expect ways(find(river_with_creek(32), whisker_ratio: 2.0)) == ["(49, 82) to (350, 82)"]
}

test "one that's a cell shorter is pruned" {
  expect ways(find(river_with_creek(31))) == ["(49, 81) to (350, 81)"]
}
