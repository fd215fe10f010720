// Where the line to a pin runs.

import centerline { Cell, Grid, Point, find }
import ../samples
import ../simplifying_model { Fraction, squared_distance_to_segment }

fn is_within(cell: Cell, distance: Int, from: Cell, to: Cell) -> Bool {
  not squared_distance_to_segment(cell, from, to).exceeds(Fraction { top: distance * distance })
}

fn expect_line_down_middle(stroke: Grid, from: Cell, to: Cell) {
  line = find(stroke, [from, to])
  expect line.branches.size == 1
  expect line.branches[0].points.map(Point.cell).filter(cell => not is_within(cell, 3, from, to))
    == []
}

fn expect_one_segment(stroke: Grid, from: Cell, to: Cell, length: F64) {
  branch = find(stroke, [from, to], tolerance: 3.0).branches[0]
  expect branch.points.map(Point.cell) == [from, to] and branch.length().round_to(1) == length
}

test "the line of a slanted bar with flat ends runs straight from pin to pin" {
  bar = Grid.filled_by(501, 171, (x, y) => {
    (dx, dy) = (x - 50, y - 50)
    0 <= 40 * dx + 7 * dy <= 16490 and (40 * dy - 7 * dx).abs() <= 2030
  })

  (from, to) = (Cell { x: 50, y: 50 }, Cell { x: 450, y: 120 })
  expect_line_down_middle(bar, from, to)
  expect_one_segment(bar, from, to, 406.1)
}

test "so does that of one with round ends" {
  bar = Grid.filled_by(321, 201, (x, y) => {
    is_within(Cell { x, y }, 50, Cell { x: 60, y: 60 }, Cell { x: 260, y: 140 })
  })

  (from, to) = (Cell { x: 14, y: 41 }, Cell { x: 306, y: 159 })
  expect_line_down_middle(bar, from, to)
  expect_one_segment(bar, from, to, 314.9)
}

test "the line of any straight stroke runs down its middle, between the pins at its ends" (
  seed: u64,
) {
  bar = samples.bar(seed, most_width: each(20.0, 100.0))
  expect_line_down_middle(bar.grid, bar.from, bar.to)
}
