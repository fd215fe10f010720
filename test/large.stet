// Runs shapes of a million cells, in the forms that would show a slow or deep algorithm.

import centerline { Cell, Grid }

const side = 1000

data WrongCount { shape: Text, branches: Int }

fn check(name: Str, shape: Grid, ratio: F64, expected_branches: Int) {
  start = Clock.monotonic()
  branches = centerline.find(shape, whisker_ratio: ratio).branches.size
  Console.print("{name}: {branches} branches in {Clock.monotonic() - start}")
  if branches != expected_branches { fail WrongCount { shape: name, branches } }
}

data WrongClearance { clearances: List<F64> }

fn check_solid_square() {
  line = centerline.find(Grid.filled_by(side + 1, side + 1, (_, _) => true))
  clearances = line.nodes.map(node => node.point.clearance)
  if clearances != [F64(side / 2 + 1)] { fail WrongClearance { clearances } }
}

fn from_middle(x: Int, y: Int) -> F64 { F64(x - 500).hypot(F64(y - 500)) }

fn is_in_ring(x: Int, y: Int) -> Bool { 100.0 < from_middle(x, y) < 490.0 }

// One line that winds over the whole grid, with a tooth at every fourth cell.
fn is_in_comb(x: Int, y: Int) -> Bool {
  turn = if y / 5 % 2 == 0 { side - 1 } else { 0 }
  y % 5 == 0 or x == turn or (y % 5 < 3 and x % 4 == 2 and x < side - 4)
}

data WrongPoints { shape: Text, points: Int }
data TooSlow { shape: Text }

fn check_tolerance(name: Str, shape: Grid, expected_points: Int) {
  for tolerance in [0.5, F64.infinity()] {
    start = Clock.monotonic()
    points = centerline.find(shape, tolerance: tolerance).branches.sum(branch => branch.points.size)
    time = Clock.monotonic() - start
    Console.print("{name}: {points} points at tolerance {tolerance} in {time}")
    if points != expected_points { fail WrongPoints { shape: name, points } }
    if time > 1m { fail TooSlow { shape: name } }
  }
}

// The segments between these holes would cross, in each of thousands of blocks.
fn is_in_crowded_block(x: Int, y: Int) -> Bool {
  holes = [(0, 4), (0, 7), (6, 11), (1, 12), (4, 13), (7, 13)]
  x % 20 < 17 and y % 20 < 16 and not holes.has((x % 20, y % 20))
}

fn check_crowded_blocks() {
  one = centerline.find(Grid.filled_by(20, 20, is_in_crowded_block), tolerance: 5.0)
  start = Clock.monotonic()
  line = centerline.find(Grid.filled_by(side, side, is_in_crowded_block), tolerance: 5.0)
  points = line.branches.sum(branch => branch.points.size)
  Console.print("crowded blocks: {points} points in {Clock.monotonic() - start}")
  if points != (side / 20).pow(2) * one.branches.sum(branch => branch.points.size) {
    fail WrongPoints { shape: "crowded blocks", points }
  }
}

data LostPin { pins: Text }

// Most pins are far from the middle of a disk, and would each like a line of their own to there.
fn check_pins(name: Str, is_pinned: fn(Int, Int) -> Bool) {
  disk = Grid.filled_by(side, side, (x, y) => from_middle(x, y) < 490.0)
  pins = List
    .filled_by(side * side, i => Cell { x: i % side, y: i / side })
    .filter(cell => disk.is_filled(cell.x, cell.y) and is_pinned(cell.x, cell.y))
  start = Clock.monotonic()
  line = centerline.find(disk, pins)
  time = Clock.monotonic() - start
  Console.print("{name}: {pins.size} pins in {time}")
  if line.nodes.count(node => node.is_pinned) != pins.size { fail LostPin { pins: name } }
  if time > 1m { fail TooSlow { shape: name } }
}

fn main() {
  check_solid_square()
  check_pins("every cell", (_, _) => true)
  check_pins("scattered cells", (x, y) => (7 * x + 3 * y) % 23 == 0)
  check_pins("the rim", (x, y) => from_middle(x, y) > 489.0 and x % 2 == 0)
  check_tolerance("one row", Grid.filled_by(side * side, 1, (_, _) => true), 2)

  // Each split of a zigzag takes just one turn off its end, and every turn stays.
  zigzag = Grid.filled_by(side * side + 1, 3, (x, y) => (x % 4 - 2).abs() == y)
  check_tolerance("zigzag", zigzag, side * side / 2 + 1)
  check_crowded_blocks()

  check("thick ring", Grid.filled_by(side, side, is_in_ring), 1.0, 1)
  check("comb", Grid.filled_by(side, side, is_in_comb), F64.infinity(), 1)
  check("one row", Grid.filled_by(side * side, 1, (_, _) => true), 1.0, 1)

  // The mesh has 100 lines each way, and each is cut in 101 by those that cross it.
  check(
    "mesh",
    Grid.filled_by(side, side, (x, y) => 4 <= x % 10 <= 6 or 4 <= y % 10 <= 6),
    0.0,
    20_200,
  )
}
