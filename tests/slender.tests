// Long, thin lines that join wide water.

import centerline { Cell, Grid, find }
import ../model
import ../samples { ways }
import ../slender_model { has_slender_run }

test "a thin river keeps its line where it ends in a lake" {
  shape = Grid.filled_by(591, 401, (x, y) => {
    (x - 390).pow(2) + (y - 200).pow(2) <= 200 * 200 or (x < 390 and 199 <= y <= 201)
  })

  line = find(shape)
  expect ways(line) == ["(1, 200) to (390, 200)"] and line.branches[0].length() == 389.0
  expect find(shape, whisker_ratio: F64.infinity()).nodes.map(node => node.point.cell())
    == [Cell { x: 390, y: 200 }]
}

// A river that's 100 wide, with a creek that's 3 wide and so many rows long.
fn river_with_creek(rows: Size) -> Grid {
  Grid.filled_by(400, rows + 100, (x, y) => y >= rows or 199 <= x <= 201)
}

test "a creek that's just slender keeps its line, however wide its river" {
  expect ways(find(river_with_creek(32)))
    == ["(200, 1) to (200, 80)", "(200, 80) to (49, 82)", "(200, 80) to (350, 82)"]
  expect ways(find(river_with_creek(32), whisker_ratio: 2.0)) == ["(49, 82) to (350, 82)"]
}

test "one that's a cell shorter is pruned" {
  expect ways(find(river_with_creek(31))) == ["(49, 81) to (350, 81)"]
}

// This looks at all that's gone in the end, whichever rounds of whiskers and hooks took it.
fn expect_no_slender_run_is_lost(shape: Grid, pins: [Cell]) {
  whole = find(shape, pins, 0.0)
  for ratio in [0.3, 0.7, 1.0, 2.2] {
    left = find(shape, pins, ratio).grid
    lost = model.cells_where(whole.grid, true).filter(cell => not left.is_filled(cell.x, cell.y))
    expect not has_slender_run(whole, Set.of(lost), ratio)
  }
}

test "pruning takes no slender run from the creeks of wide water" (seed: u64, is_pinned: Bool) {
  shape = samples.lake(seed)
  expect_no_slender_run_is_lost(shape, if is_pinned { samples.pins_in(shape, seed) } else { [] })
}
