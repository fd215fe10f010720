// At any tolerance, the drawn lines meet only where they do at a tolerance of 0.

import centerline { Cell, Centerline, Grid, find }
import ../notation { cells }
import ../samples { solid }
import ../simplifying_model { false_meetings }

fn expect_no_false_meeting(shape: Grid, pins: [Cell]) {
  for tolerance in [3.0, 5.0, F64.infinity()] {
    line = find(shape, pins, tolerance: tolerance)
    expect false_meetings(line.branches.map(branch => branch.points)) == []
  }
}

fn block_with_small_holes() -> Grid {
  holes = cells([(0, 4), (0, 7), (6, 11), (1, 12), (4, 13), (7, 13)])
  Grid.filled_by(17, 16, (x, y) => not holes.has(Cell { x, y }))
}

test "the segments between small holes don't cross" {
  expect find(block_with_small_holes()).branches.size == 9
  expect_no_false_meeting(block_with_small_holes(), [])
}

test "a segment that would cross another keeps the middle one of its points" {
  (from, middle, to) = (Cell { x: 11, y: 9 }, Cell { x: 7, y: 5 }, Cell { x: 3, y: 10 })
  whole = polylines(find(block_with_small_holes()))
      .first_where(way => way.first() == from and way.last() == to)
    else panic("there's such a branch")
  expect whole.size == 13 and whole[6] == middle

  drawn = polylines(find(block_with_small_holes(), tolerance: 5.0))
  expect drawn.has([from, middle, to])
  expect drawn.has(cells([(11, 9), (10, 9), (6, 13)]))
}

fn polylines(line: Centerline) -> List<List<Cell>> {
  line.branches.map(branch => branch.points.map(point => point.cell()))
}

// No segment here has to be split. This only checks where thinning puts the lines.
test "the lines to five close pins in a block stay apart at any tolerance" {
  pins = cells([(6, 8), (4, 10), (8, 7), (7, 8), (8, 9)])
  expect_no_false_meeting(solid(12, 11), pins)
}

test "a segment doesn't cross the one from a junction to a pin" {
  shape = Grid.parse("""
    .......#####
    ......######
    ....########
    ..##########
    #####.######
    ############
    ############
    ############
    #######..###
    ######...###
    """)

  expect_no_false_meeting(shape, cells([(4, 5), (2, 5)]))
}

// Few shapes have lines that come near enough to matter, so each run tries many.
test "no segments meet falsely where lines run close together" (seed: u32) {
  for i in 0..20 {
    (shape, pins) = samples.crowd(u64(seed) * 20 + u64(i))
    expect_no_false_meeting(shape, pins)
  }
}
