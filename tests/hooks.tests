import centerline { Cell, Grid, find }

// Where a cell is along and across a line through the middle of a grid of 51 by 51.
fn turned(x: Int, y: Int, degrees: Int) -> (F64, F64) {
  (cos, sin) = (F64(degrees).to_radians().cos(), F64(degrees).to_radians().sin())
  (dx, dy) = (F64(x) - 25.3, F64(y) - 25.5)
  (dx * cos + dy * sin, dy * cos - dx * sin)
}

fn slab(degrees: Int, half_width: F64) -> Grid {
  Grid.filled_by(51, 51, (x, y) => {
    (along, across) = turned(x, y, degrees)
    along.abs() < 22.0 and across.abs() < half_width
  })
}

test "a slab at any angle is one line down its middle, which doesn't swerve to a corner" {
  half_width = each(4.0, 6.0, 9.0)
  for degrees in 0..180 by 5 {
    line = find(slab(degrees, half_width))
    expect line.branches.size == 1
    places = line.branches[0].points.map(point => turned(point.x, point.y, degrees))
    expect places.all(((_, across)) => across.abs() < 2.0)
    expect places.any(((along, _)) => along < half_width - 19.0)
    expect places.any(((along, _)) => along > 19.0 - half_width)
  }
}

// Each corner has a spike of one cell, so that thinning runs a line out to it.
fn diamond() -> Grid {
  Grid.filled_by(17, 17, (x, y) => x == 8 or y == 8 or (x - 8).abs() + (y - 8).abs() <= 7)
}

test "a blob shrinks to its middle, unless the ratio is too small for its hooks" {
  // The very middle goes as a spare corner, while two of the four arms are still there.
  expect find(diamond()).nodes.map(node => node.point.cell())
    == [Cell { x: 9, y: 8 }, Cell { x: 8, y: 9 }]
  expect find(diamond(), whisker_ratio: 0.5).branches.size == 4
}

test "a hook that ends at a pin stays" {
  line = find(diamond(), [Cell { x: 8, y: 0 }])
  expect line.branches.size == 1 and line.branches[0].points[0].cell() == Cell { x: 8, y: 0 }
}

test "a taper keeps its point, at any ratio" {
  wedge = Grid.filled_by(40, 21, (x, y) => 4 * (y - 10).abs() <= x)
  expect find(wedge, whisker_ratio: each(1.0, F64.infinity())).grid.is_filled(0, 10)
}
