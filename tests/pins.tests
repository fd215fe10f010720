// Where the line to a pin runs.

import centerline { Cell, Centerline, Grid, Point, find, thin }
import ../model
import ../samples { Bar }
import ../simplifying_model { Fraction, squared_distance_to_segment }

fn is_within(cell: Cell, distance: Int, from: Cell, to: Cell) -> Bool {
  not squared_distance_to_segment(cell, from, to).exceeds(Fraction { top: distance * distance })
}

fn expect_line_down_middle(line: Centerline, from: Cell, to: Cell) {
  cells = line.branches.flat_map(branch => branch.points.map(Point.cell))
  expect cells.filter(cell => not is_within(cell, 3, from, to)) == []
}

fn expect_one_segment(stroke: Grid, from: Cell, to: Cell, length: F64) {
  expect_line_down_middle(find(stroke, [from, to]), from, to)
  branches = find(stroke, [from, to], tolerance: 3.0).branches
  expect branches.map(branch => branch.points.map(Point.cell)) == [[from, to]]
  expect branches[0].length().round_to(1) == length
}

test "the line of a slanted bar with flat ends runs straight from pin to pin" {
  bar = Grid.filled_by(501, 171, (x, y) => {
    (dx, dy) = (x - 50, y - 50)
    0 <= 40 * dx + 7 * dy <= 16490 and (40 * dy - 7 * dx).abs() <= 2030
  })

  (from, to) = (Cell { x: 50, y: 50 }, Cell { x: 450, y: 120 })
  expect_one_segment(bar, from, to, 406.1)
}

test "the line of a slanted bar with round ends runs straight from pin to pin" {
  bar = Grid.filled_by(321, 201, (x, y) => {
    is_within(Cell { x, y }, 50, Cell { x: 60, y: 60 }, Cell { x: 260, y: 140 })
  })

  (from, to) = (Cell { x: 14, y: 41 }, Cell { x: 306, y: 159 })
  expect_one_segment(bar, from, to, 314.9)
}

test "the line of any straight stroke runs down its middle, between the pins at its ends" (
  seed: u64,
) {
  expect_line_down_bar(samples.bar(seed, most_width: each(20.0, 100.0)))
}

test "the line of a narrow stroke runs down its middle, though its corners are near its pins" {
  for seed in 0..500 {
    expect_line_down_bar(samples.bar(u64(seed), most_width: 16.0))
  }
}

fn expect_line_down_bar(bar: Bar) {
  line = find(bar.grid, [bar.from, bar.to])
  expect_line_down_middle(line, bar.from, bar.to)

  // In a thinner stroke, a twig to a corner is as long as the stroke is wide.
  expect line.branches.size == 1 or bar.width < 5.0
}

test "the line to a pin on a slanted bank runs straight across to the middle" {
  river = Grid.filled_by(401, 181, (x, y) => (40 * (y - 90) - 7 * (x - 200)).abs() <= 2030)
  pin = Cell { x: 209, y: 41 }
  way = find(river, [pin], tolerance: 3.0).branches[0]

  // The river is 100 wide.
  expect way.points.size == 2 and way.points[0].cell() == pin
  expect 48.0 <= way.length() <= 52.0
}

test "thinning leaves no whiskers to the corners beside a pin at a narrow end" {
  // The end has a bump at each corner, and one in its middle.
  shape = Grid.filled_by(20, 9, (x, y) => x > 0 or y is 0 | 4 | 8)
  expect thin(shape).is_filled(0, 0) and thin(shape).is_filled(0, 8)

  pin = Cell { x: 0, y: 4 }
  line = model.cells_where(thin(shape, [pin]), true)
  expect line.has(pin) and line.all(cell => cell.y is 4 | 5)
}

test "a hair beside a pin isn't taken for the whisker to a corner" {
  // The bar is 17 wide, and the hair sticks 6 cells out of its end.
  shape = Grid.filled_by(60, 17, (x, y) => x >= 6 or y == 1)
  expect thin(shape, [Cell { x: 6, y: 8 }]).is_filled(0, 1)
}
