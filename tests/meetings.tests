// At any tolerance, the drawn lines meet only where they do at a tolerance of 0.

import centerline { Cell, Grid, find }
import ../notation { cells }
import ../samples { solid }
import ../simplifying_model { false_meetings }

fn expect_no_false_meeting(shape: Grid, pins: [Cell]) {
  for tolerance in [3.0, 5.0, F64.infinity()] {
    line = find(shape, pins, tolerance: tolerance)
    expect false_meetings(line.branches.map(branch => branch.points)) == []
  }
}

test "the segments between small holes don't cross" {
  holes = cells([(0, 4), (0, 7), (6, 11), (1, 12), (4, 13), (7, 13)])
  shape = Grid.filled_by(17, 16, (x, y) => not holes.has(Cell { x, y }))
  expect find(shape).branches.size == 9
  expect_no_false_meeting(shape, [])
}

// No segment here has to be split. This only checks where thinning puts the lines.
test "the lines to five close pins in a block stay apart at any tolerance" {
  pins = cells([(6, 8), (4, 10), (8, 7), (7, 8), (8, 9)])
  expect_no_false_meeting(solid(12, 11), pins)
}

test "a segment doesn't cross the one from a junction to a pin" {
  shape = Grid.parse("""
    .......#####
    ......######
    ....########
    ..##########
    #####.######
    ############
    ############
    ############
    #######..###
    ######...###
    """)

  expect_no_false_meeting(shape, cells([(4, 5), (2, 5)]))
}

// Few shapes have lines that come near enough to matter, so each run tries many.
test "no segments meet falsely where lines run close together" (seed: u32) {
  for i in 0..20 {
    (shape, pins) = samples.crowd(u64(seed) * 20 + u64(i))
    expect_no_false_meeting(shape, pins)
  }
}
