// Shapes for the other tests to try.

import math { tau }
import random
import ./grid { Cell, Grid }
import ./model

pub fn solid(width: Size, height: Size) -> Grid { Grid.filled_by(width, height, (_, _) => true) }

// Static, from sparse to nearly solid. It has every kind of awkward neighborhood.
pub fn noise(seed: u64) -> Grid {
  var rng = random.new(seed)
  (width, height) = (rng.below(15), rng.below(15))
  percent = 30 + rng.below(70)
  Grid.filled_by(width, height, (_, _) => rng.below(100) < percent)
}

// Thick strokes that cross each other and the grid's edges. Some drawings have specks too.
pub fn scribble(seed: u64) -> Grid {
  var rng = random.new(seed), strokes = List<Stroke>()
  for _ in 0..=rng.below(5) {
    strokes.push(Stroke {
      from: (32.0 * rng.float(), 24.0 * rng.float()),
      to: (32.0 * rng.float(), 24.0 * rng.float()),
      radius: 0.6 + 4.0 * rng.float(),
    })
  }

  speck_percent = 3 * rng.below(3)
  Grid.filled_by(32, 24, (x, y) => {
    strokes.any(stroke => stroke.covers(x, y)) != (rng.below(100) < speck_percent)
  })
}

// A straight line with round ends.
pub data Stroke { from: (F64, F64), to: (F64, F64), radius: F64 }

pub fn Stroke.covers(self, x: Int, y: Int) -> Bool { @distance_to(x, y) <= @radius }

// The distance from a cell to the line down the stroke's middle.
pub fn Stroke.distance_to(self, x: Int, y: Int) -> F64 {
  (run, rise) = (@to.0 - @from.0, @to.1 - @from.1)
  (dx, dy) = (F64(x) - @from.0, F64(y) - @from.1)
  along = ((dx * run + dy * rise) / (run * run + rise * rise)).clamp(0.0, 1.0)
  (dx - along * run).hypot(dy - along * rise)
}

// A generated test takes one of these, and so tries both kinds of shape.
pub type Sample = noise(u64) | scribble(u64)

pub fn Sample.grid(self) -> Grid {
  match self {
    :noise(seed) => noise(seed)
    :scribble(seed) => scribble(seed)
  }
}

// Picks up to three filled cells, which needn't differ.
pub fn pins_in(shape: Grid, seed: u64) -> List<Cell> {
  var rng = random.new(seed)
  filled = model.cells_where(shape, true)
  if filled.is_empty() { return [] }
  List.filled_by(rng.below(4), _ => filled[rng.below(filled.size)])
}

// One of the 2^(width * height) grids of a size.
pub fn numbered(width: Size, height: Size, bits: Int) -> Grid {
  Grid.filled_by(width, height, (x, y) => ((bits >> (y * width + x)) & 1) == 1)
}

// A long trunk with branches and twigs of all lengths, each no thicker than what it grows from.
// Some of them cross. It's too large for the tests that search all of a grid's cells for each one.
pub fn tree(seed: u64) -> Grid {
  var rng = random.new(seed)
  var limbs: List<Stroke> = [
    Stroke { from: (4.0, 40.0), to: (195.0, 80.0 * rng.float()), radius: 0.6 + 3.0 * rng.float() },
  ]

  for _ in 0..=rng.below(15) {
    parent = limbs[rng.below(limbs.size)]
    (along, angle, length) = (rng.float(), tau * rng.float(), 2.0 + 70.0 * rng.float().powi(2))
    x = parent.from.0 + along * (parent.to.0 - parent.from.0)
    y = parent.from.1 + along * (parent.to.1 - parent.from.1)
    limbs.push(Stroke {
      from: (x, y),
      to: (x + length * angle.cos(), y + length * angle.sin()),
      radius: 0.6 + (parent.radius - 0.6) * rng.float(),
    })
  }

  Grid.filled_by(200, 80, (x, y) => limbs.any(limb => limb.covers(x, y)))
}

// A straight line with round ends, whose radius grows by `growth` for each cell of its length.
pub data Taper { start: (F64, F64), angle: F64, length: Int, radius: F64, growth: F64 }

// Its sides meet at up to 53 degrees. Half of them follow a row, a diagonal or a knight's move,
// where the same few neighborhoods come up all along the middle.
pub fn taper(seed: u64) -> Taper {
  var rng = random.new(seed)
  angle = if rng.below(2) == 0 {
    F64(rng.below(3)).atan2(2.0) + F64(rng.below(4)) * tau / 4.0
  } else {
    tau * rng.float()
  }

  (x, y) = (75.0 + F64(rng.below(4)) / 4.0, 75.0 + F64(rng.below(4)) / 4.0)
  Taper {
    start: (x - 35.0 * angle.cos(), y - 35.0 * angle.sin()),
    angle,
    length: 60,
    radius: 4.0 + 12.0 * rng.float(),
    growth: 0.45 * rng.float(),
  }
}

// The point of the line down its middle that's so far from its narrow end.
pub fn Taper.middle(self, along: F64) -> (F64, F64) {
  (@start.0 + along * @angle.cos(), @start.1 + along * @angle.sin())
}

pub fn Taper.grid(self) -> Grid {
  (cos, sin) = (@angle.cos(), @angle.sin())
  lean = @growth / (1.0 - @growth * @growth).sqrt()
  Grid.filled_by(151, 151, (x, y) => {
    (dx, dy) = (F64(x) - @start.0, F64(y) - @start.1)
    (along, across) = (dx * cos + dy * sin, dy * cos - dx * sin)

    // Of the disks that make up the taper, this is the one that reaches farthest past the cell.
    center = (along + lean * across.abs()).clamp(0.0, F64(@length))
    (along - center).hypot(across) <= @radius + @growth * center
  })
}

// A row of eight round beads that overlap, with a spur of one cell's width at each neck.
pub fn beads(radius: Size, spacing: Size, spur: Int) -> Grid {
  Grid.filled_by(8 * spacing, 3 * radius, (x, y) => {
    (along, across) = (x % spacing - spacing / 2, y - radius)
    along * along + across * across <= radius * radius
      or (x > 0 and x % spacing == 0 and 0 <= across <= spur)
  })
}

// A round blob with thin roots, which fork again and again. The twigs are long for the roots that
// they grow from, but may be short for the blob.
pub fn bulb(seed: u64) -> Grid {
  var rng = random.new(seed), roots = List<Stroke>()
  radius = 4.0 + 8.0 * rng.float()
  for _ in 0..=rng.below(3) {
    var from = (40.0, 40.0), angle = tau * rng.float(), length = radius + 2.0 + 4.0 * rng.float()
    for _ in 0..=rng.below(3) {
      to = (from.0 + length * angle.cos(), from.1 + length * angle.sin())
      (turn, twig) = (if rng.below(2) == 0 { 0.7 } else { -0.7 }, 2.0 + 4.0 * rng.float())
      tip = (to.0 + twig * (angle - turn).cos(), to.1 + twig * (angle - turn).sin())
      roots.extend([Stroke { from, to, radius: 0.6 }, Stroke { from: to, to: tip, radius: 0.6 }])
      (from, angle, length) = (to, angle + turn, 3.0 + 4.0 * rng.float())
    }
  }

  Grid.filled_by(81, 81, (x, y) => {
    F64(x - 40).hypot(F64(y - 40)) <= radius or roots.any(root => root.covers(x, y))
  })
}

// A thin stem with two prongs, which points up, down, left or right. The prongs take the same steps
// in different orders, so they're exactly as long. Each has twigs of its own.
pub fn fork(seed: u64) -> Grid {
  var rng = random.new(seed)
  var cells = Set.of(List.filled_by(16, along => (0, -along)))
  var sidesteps = List.filled_by(rng.below(9), _ => Int(rng.below(4) > 0))
  for side in [-1, 1] {
    rng.shuffle(edit sidesteps)
    var across = side
    cells.add((across, 1))
    for i, sidestep in sidesteps {
      if sidestep == 1 and rng.below(2) == 0 { cells.add((across + side, i)) }
      across += side * sidestep
      cells.add((across, i + 2))
    }
  }

  (is_upright, direction) = (rng.below(2) == 0, 2 * rng.below(2) - 1)
  Grid.filled_by(31, 31, (x, y) => {
    (across, along) = if is_upright { (x - 15, y - 15) } else { (y - 15, x - 15) }
    cells.has((across, direction * along))
  })
}

// A straight stroke with a pin at the middle of each end.
pub data Bar { grid: Grid, width: F64, from: Cell, to: Cell }

// It's up to `most_width` wide and at least as long, and its ends are flat or round. It lies at any
// angle, though often close to a row, a column or a diagonal, where its edges have few steps.
pub fn bar(seed: u64, most_width: F64) -> Bar {
  var rng = random.new(seed)
  radius = 0.75 + (most_width / 2.0 - 0.75) * rng.float()
  half_length = 2.0 + radius * (1.0 + 2.0 * rng.float())
  spread = if rng.below(3) == 0 { 0.1 } else { tau }
  angle = F64(rng.below(8)) * tau / 8.0 + spread * (rng.float() - 0.5)
  (cos, sin) = (angle.cos(), angle.sin())
  is_round = rng.below(2) == 0

  (columns, rows) = (
    2.0 * (half_length * cos.abs() + radius * sin.abs()) + 3.0,
    2.0 * (half_length * sin.abs() + radius * cos.abs()) + 3.0,
  )

  middle = (columns / 2.0 - rng.float(), rows / 2.0 - rng.float())
  grid = Grid.filled_by(whole(columns), whole(rows), (x, y) => {
    (dx, dy) = (F64(x) - middle.0, F64(y) - middle.1)
    (beyond, across) = ((dx * cos + dy * sin).abs() - half_length, (dy * cos - dx * sin).abs())
    if is_round {
      max(beyond + radius, 0.0).hypot(across) <= radius
    } else {
      beyond <= 0.0 and across <= radius
    }
  })

  [from, to] = [-half_length, half_length].map(along => {
    nearest_filled(grid, middle.0 + along * cos, middle.1 + along * sin)
  }) else panic("a bar has two ends")

  Bar { grid, width: 2.0 * radius, from, to }
}

fn whole(number: F64) -> Int { number.round().to_int() else panic("it's finite") }

fn nearest_filled(grid: Grid, x: F64, y: F64) -> Cell {
  near = Cell { x: whole(x), y: whole(y) }
  (model.around(near) + [near])
      .filter(cell => grid.is_filled(cell.x, cell.y))
      .min_by(cell => (F64(cell.x) - x).hypot(F64(cell.y) - y))
    else panic("the place is on the shape's edge")
}

// A round lake, or a stretch of a wide river, with thin creeks that bend and fork. Each is short
// for the water that it joins, or nearly, and many are about ten of their own widths long.
pub fn lake(seed: u64) -> Grid {
  var rng = random.new(seed), strokes = List<Stroke>()
  (radius, half_length) = (15.0 + 20.0 * rng.float(), [0.1, 40.0][rng.below(2)])
  water = Stroke { from: (80.0 - half_length, 70.0), to: (80.0 + half_length, 70.0), radius }
  for _ in 0..=rng.below(4) {
    var angle = tau * rng.float(), thickness = 0.6 + 1.2 * rng.float()
    var from =
      (80.0 + half_length * angle.cos() + radius * angle.cos(), 70.0 + radius * angle.sin())
    for _ in 0..=rng.below(4) {
      length = 3.0 + 14.0 * rng.float()
      to = (from.0 + length * angle.cos(), from.1 + length * angle.sin())
      (turn, twig) = (if rng.below(2) == 0 { 1.0 } else { -1.0 }, 12.0 * rng.float().powi(2) + 0.1)
      tip = (to.0 + twig * (angle - turn).cos(), to.1 + twig * (angle - turn).sin())
      strokes.push(Stroke { from, to, radius: thickness })
      strokes.push(Stroke { from: to, to: tip, radius: thickness })
      (from, angle) = (to, angle + turn * rng.float())
    }
  }

  Grid.filled_by(161, 141, (x, y) => water.covers(x, y) or strokes.any(creek => creek.covers(x, y)))
}

// A block with a few small holes and clusters of pins, whose lines run close together.
pub fn crowd(seed: u64) -> (Grid, List<Cell>) {
  var rng = random.new(seed), pins = List<Cell>()
  (width, height, hole_percent) = (10 + rng.below(20), 10 + rng.below(20), rng.below(4))
  grid = Grid.filled_by(width, height, (_, _) => rng.below(100) >= hole_percent)
  for _ in 0..=rng.below(6) {
    (x, y) = (rng.below(width), rng.below(height))
    for _ in 0..rng.below(7) {
      pins.push(Cell { x: x + rng.below(5) - 2, y: y + rng.below(5) - 2 })
    }
  }

  (grid, pins.filter(pin => grid.is_filled(pin.x, pin.y)))
}
