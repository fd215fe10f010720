// Long, thin lines that join wide water.

import centerline { Cell, Grid, find, thin }
import ../model
import ../notation { ways }
import ../samples
import ../slender_model { has_slender_run }

test "a thin river keeps its line where it ends in a lake" {
  shape = Grid.filled_by(591, 401, (x, y) => {
    (x - 390).pow(2) + (y - 200).pow(2) <= 200 * 200 or (x < 390 and 199 <= y <= 201)
  })

  line = find(shape)
  expect ways(line) == ["(1, 200) to (390, 200)"] and line.branches[0].length() == 389.0
  expect find(shape, whisker_ratio: F64.infinity()).nodes.map(node => node.point.cell())
    == [Cell { x: 390, y: 200 }]
}

// A river that's 100 wide, with a creek that's 3 wide and so many rows long.
fn river_with_creek(rows: Size) -> Grid {
  Grid.filled_by(400, rows + 100, (x, y) => y >= rows or 199 <= x <= 201)
}

test "a creek that's just slender keeps its line, however wide its river" {
  expect ways(find(river_with_creek(32)))
    == ["(200, 1) to (200, 80)", "(200, 80) to (49, 82)", "(200, 80) to (350, 82)"]
  expect ways(find(river_with_creek(32), whisker_ratio: 2.0)) == ["(49, 82) to (350, 82)"]
}

test "a creek that's one cell too short to be slender is pruned" {
  expect ways(find(river_with_creek(31))) == ["(49, 81) to (350, 81)"]
}

test "a run of exactly the least length is slender at any ratio of a few decimal places" {
  // The run is two cells shorter than the creek.
  (rows, ratio) = each((35, 1.1), (41, 1.3), (53, 1.7), (68, 2.2), (71, 2.3))
  expect find(river_with_creek(rows), whisker_ratio: ratio).branches.size == 3
  expect find(river_with_creek(rows), whisker_ratio: ratio + 1e-9).branches.size == 1
}

test "a creek that's kept doesn't take the place of the river's own line" {
  // Each half of the river is now a whisker too, but is longer than the creek.
  expect ways(find(river_with_creek(70), whisker_ratio: 2.0))
    == ["(200, 1) to (200, 118)", "(200, 118) to (49, 120)", "(200, 118) to (350, 120)"]
}

test "a slender creek stays in place of the river's last stretch, if that's a shorter whisker" {
  river = Grid.filled_by(400, 140, (_, y) => y >= 40)
  expect ways(find(river)) == ["(49, 90) to (350, 90)"]

  with_creek = Grid.filled_by(400, 140, (x, y) => y >= 40 or 79 <= x <= 81)
  expect ways(find(with_creek)) == ["(80, 1) to (350, 90)"]
}

// A lake whose middle is at (250, 130), and whatever flows into it.
fn lake_with(is_river: fn(Int, Int) -> Bool) -> Grid {
  Grid.filled_by(
    500,
    261,
    (x, y) => (x - 250).pow(2) + (y - 130).pow(2) <= 130 * 130 or is_river(x, y),
  )
}

test "a slender river loses its own whiskers and its hook" {
  // It's 9 wide, with a spike on its bank and a right angle at its source.
  shape = lake_with((x, y) => {
    (x < 250 and (y - 130).abs() <= min(x - 11, 4))
      or (x == 10 and y == 130)
      or (x == 60 and 124 <= y <= 130)
  })

  expect thin(shape).is_filled(60, 124) and thin(shape).is_filled(10, 130)
  expect ways(find(shape)) == ["(17, 130) to (250, 130)"]
}

test "a river that's only slender with its hook keeps the rest of its line" {
  // From its source at (29, 130), it's 91 long before it's over 9 wide.
  shape = lake_with((x, y) => 29 <= x < 250 and (y - 130).abs() <= (x - 30).clamp(0, 4))
  expect thin(shape).is_filled(29, 130)
  expect ways(find(shape)) == ["(36, 130) to (250, 130)"]
}

test "a longer inlet that isn't slender is still trimmed, across the lake from a river that is" {
  shape = lake_with((x, y) => {
    (80 <= x < 250 and (y - 130).abs() <= 1) or (250 < x < 470 and (y - 130).abs() <= 10)
  })

  expect thin(shape).is_filled(450, 130)
  expect ways(find(shape)) == ["(81, 130) to (250, 130)"]
}

test "a slender run may go up one twig and down another" {
  // Neither arm of the T is slender by itself, or with its stem.
  shape = lake_with(
    (x, y) => (110 <= x < 250 and (y - 130).abs() <= 1)
      or ((x - 110).abs() <= 1 and (y - 130).abs() <= 19)
  )
  expect ways(find(shape)) == ["(110, 112) to (250, 130)"]
}

fn is_in_forked_river(x: Int, y: Int) -> Bool {
  (60 <= x <= 249 and 129 <= y <= 131) or (99 <= x <= 101 and 110 <= y <= 130)
}

test "a short side stream goes where its river is short for a lake, unless it's pinned" {
  expect ways(find(Grid.filled_by(500, 261, is_in_forked_river)))
    == ["(100, 111) to (100, 129)", "(100, 129) to (61, 130)", "(100, 129) to (248, 130)"]

  shape = lake_with(is_in_forked_river)
  expect ways(find(shape)) == ["(61, 130) to (250, 130)"]
  expect ways(find(shape, [Cell { x: 100, y: 111 }]))
    == ["(100, 111) to (100, 129)", "(100, 129) to (61, 130)", "(100, 129) to (250, 130)"]
}

// This looks at all that's gone in the end, whichever rounds of whiskers and hooks took it.
fn expect_no_slender_run_is_lost(shape: Grid, pins: [Cell]) {
  whole = find(shape, pins, 0.0)
  for ratio in [0.3, 0.7, 1.0, 2.2] {
    left = find(shape, pins, ratio).grid
    lost = model.cells_where(whole.grid, true).filter(cell => not left.is_filled(cell.x, cell.y))
    expect not has_slender_run(whole, Set.of(lost), ratio)
  }
}

test "a slender run stays though the junction where it becomes slender goes as a spare corner" {
  source = Grid.parse("""
    #####....
    #..#####.
    .#...###.
    ...#..##.
    #.#.#.###
    .#..##...
    .#.#..##.
    .#....##.
    .#.......
    """)

  shape = Grid.filled_by(42, 33, (x, y) => {
    source.is_filled(x, y - 12) or (x - 25).pow(2) + (y - 16).pow(2) <= 256
  })

  expect_no_slender_run_is_lost(shape, [])
}

test "pruning takes no slender run from the creeks of wide water" (seed: u64, is_pinned: Bool) {
  shape = samples.lake(seed)
  expect_no_slender_run_is_lost(shape, if is_pinned { samples.pins_in(shape, seed) } else { [] })
}
