import centerline { Cell, Grid, PinOutsideShape, find, thin }
import ../model
import ../notation { cells, picture }
import ../samples { Sample, Stroke, solid }

expect "{thin(solid(9, 5))}" == """
  .........
  .........
  ..#####..
  .........
  .........
  """

expect "{thin(solid(3, 3))}" == "...\n.#.\n..."
expect thin(solid(1, 1)) == solid(1, 1)
expect thin(solid(0, 4)) == solid(0, 4)

test "a bar of any thickness keeps its length, whichever way it lies" {
  thickness = each(1..=8)
  bar = each(solid(30, thickness), solid(thickness, 30))
  expect 30 - thickness <= model.cells_where(thin(bar), true).size <= 32 - thickness
}

test "a stroke at any angle is thinned to its middle, along its whole length" {
  radius = each(1.0, 1.5, 2.7, 4.0)
  for degrees in 0..180 by 5 {
    (dx, dy) = (14.0 * F64(degrees).to_radians().cos(), 14.0 * F64(degrees).to_radians().sin())
    stroke = Stroke { from: (20.3 - dx, 20.5 - dy), to: (20.3 + dx, 20.5 + dy), radius }
    line = model.cells_where(thin(Grid.filled_by(41, 41, (x, y) => stroke.covers(x, y))), true)

    // On a grid, a round end looks like a taper, which may move the line's end in by a radius.
    for step in -14..=14 {
      if F64(step.abs()) > 14.0 - radius { continue }
      (x, y) = (20.3 + dx * F64(step) / 14.0, 20.5 + dy * F64(step) / 14.0)
      expect line.any(cell => (F64(cell.x) - x).hypot(F64(cell.y) - y) <= 1.2)
    }
  }
}

test "a line runs out to a pin" {
  expect "{thin(solid(9, 5), [Cell { x: 4, y: 0 }])}" == """
    ....#....
    ....#....
    ..##.##..
    .........
    .........
    """
}

test "a pin that isn't on the shape is refused" {
  pin = each(Cell { x: 1, y: 0 }, Cell { x: -1, y: 0 }, Cell { x: 0, y: Int.max_value() })
  expect thin(Grid.parse("#."), [Cell { x: 0, y: 0 }, pin]) fails PinOutsideShape { pin }
}

test "of several pins that aren't on the shape, the first is named" {
  expect find(picture("#.#"), cells([(0, 0), (5, 5), (1, 0)])) fails PinOutsideShape {
    pin: Cell { x: 5, y: 5 },
  }

  expect find(picture("#.#"), cells([(0, 0), (1, 0), (5, 5)])) fails PinOutsideShape {
    pin: Cell { x: 1, y: 0 },
  }
}

expect "{PinOutsideShape { pin: Cell { x: 1, y: 2 } }}"
  == "the pin at (1, 2) isn't on a filled cell"

fn expect_thinning_keeps_rules(shape: Grid, pins: [Cell]) {
  lines = thin(shape, pins)
  expect model.topology(lines) == model.topology(shape)
  expect pins.all(pin => lines.is_filled(pin.x, pin.y))
  expect thin(lines, pins) == lines
  for cell in model.cells_where(lines, true) {
    expect shape.is_filled(cell.x, cell.y)
    expect pins.has(cell) or model.is_tip(lines, cell) or not model.is_simple(lines, cell)
  }
}

test "thinning keeps its rules on any shape" (sample: Sample, seed: u64) {
  shape = sample.grid()
  expect_thinning_keeps_rules(shape, samples.pins_in(shape, seed))
}

test "thinning keeps its rules on every grid of 4 by 3" {
  for bits in 0..1 << 12 {
    expect_thinning_keeps_rules(samples.numbered(4, 3, bits), [])
  }
}

test "a river that widens has a line along it, whether it's an odd or an even number of cells wide" {
  (middle, height) = each((84, 85), (85, 86))
  river = Grid.filled_by(150, height, (x, y) => (2 * y - middle).abs() <= 10 + 2 * (x / 4))
  columns = model.cells_where(thin(river), true).map(cell => cell.x)
  expect List.filled_by(100, i => i + 10).filter(x => not columns.has(x)) == []
}

test "a taper of any width and slant has a line down its middle" (seed: u64) {
  expect_line_down_taper(seed)
}

test "a taper whose middle is a quarter of a cell off a column has a line too" {
  expect_line_down_taper(11118238027421134024)
}

fn expect_line_down_taper(seed: u64) {
  taper = samples.taper(seed)
  shape = taper.grid()
  for lines in [thin(shape), find(shape).grid] {
    line = model.cells_where(lines, true)

    // On a grid, a round end has no exact middle, so the last few cells are let off.
    for along in 8..=taper.length - 8 {
      (x, y) = taper.middle(F64(along))
      expect line.any(cell => (F64(cell.x) - x).hypot(F64(cell.y) - y) <= 1.5)
    }
  }
}
