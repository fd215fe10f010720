import centerline { Cell, Grid, find, thin }
import ../model
import ../notation { ends }

// Where a cell is along and across a line through the middle of a grid of 51 by 51.
fn turned(x: Int, y: Int, degrees: Int) -> (F64, F64) {
  (cos, sin) = (F64(degrees).to_radians().cos(), F64(degrees).to_radians().sin())
  (dx, dy) = (F64(x) - 25.3, F64(y) - 25.5)
  (dx * cos + dy * sin, dy * cos - dx * sin)
}

fn slab(degrees: Int, half_width: F64) -> Grid {
  Grid.filled_by(51, 51, (x, y) => {
    (along, across) = turned(x, y, degrees)
    along.abs() < 22.0 and across.abs() < half_width
  })
}

test "a slab at any angle is one line down its middle, which doesn't swerve to a corner" {
  half_width = each(4.0, 6.0, 9.0)
  for degrees in 0..180 by 5 {
    line = find(slab(degrees, half_width))
    expect line.branches.size == 1
    places = line.branches[0].points.map(point => turned(point.x, point.y, degrees))
    expect places.all(((_, across)) => across.abs() < 2.0)
    expect places.any(((along, _)) => along < half_width - 19.0)
    expect places.any(((along, _)) => along > 19.0 - half_width)
  }
}

// Each corner has a spike of one cell, so that thinning runs a line out to it.
fn diamond() -> Grid {
  Grid.filled_by(17, 17, (x, y) => x == 8 or y == 8 or (x - 8).abs() + (y - 8).abs() <= 7)
}

test "a blob shrinks to its middle, unless the ratio is too small for its hooks" {
  // The very middle goes as a spare corner, while the top and left arms are still there.
  expect find(diamond()).nodes.map(node => node.point.cell())
    == [Cell { x: 8, y: 7 }, Cell { x: 7, y: 8 }]
  expect find(diamond(), whisker_ratio: 0.5).branches.size == 4
}

test "a hook that ends at a pin stays" {
  line = find(diamond(), [Cell { x: 8, y: 0 }])
  expect line.branches.size == 1 and line.branches[0].points[0].cell() == Cell { x: 8, y: 0 }
}

test "a taper keeps its point, at any ratio" {
  wedge = Grid.filled_by(40, 21, (x, y) => 4 * (y - 10).abs() <= x)
  expect find(wedge, whisker_ratio: each(1.0, F64.infinity())).grid.is_filled(0, 10)
}

// A band that narrows to a corner of `opening` degrees, at about 22 cells from the grid's middle.
fn pencil(opening: Int, degrees: Int) -> Grid {
  slope = (F64(opening) / 2.0).to_radians().tan()
  Grid.filled_by(51, 51, (x, y) => {
    (along, across) = turned(x, y, degrees)
    along < 22.0 and across.abs() <= min(10.0, (along + 22.0) * slope)
  })
}

test "a corner of 45 degrees or less isn't trimmed, whichever way it points" {
  opening = each(30, 45)
  for degrees in 0..360 by 7 {
    shape = pencil(opening, degrees)
    tip = model.cells_where(thin(shape), true).min_by(cell => turned(cell.x, cell.y, degrees).0)
      else panic("a pencil has a line")
    expect find(shape).grid.is_filled(tip.x, tip.y)
  }
}

test "along a row, a corner of 60 degrees keeps its line, and one of 65 loses it" {
  opening = each(50, 60, 65, 75)
  slope = (F64(opening) / 2.0).to_radians().tan()
  shape = Grid.filled_by(120, 41, (x, y) => F64((y - 20).abs()) <= F64(x) * slope)
  expect thin(shape).is_filled(0, 20)
  line = find(shape)
  expect List.filled_by(20, x => line.grid.is_filled(x, 20)) == List.filled(20, opening <= 60)
}

test "a dead end that's only long enough with its hook goes" {
  // The bar is 13 wide. Its side branch is 20 or 23 long, but ends in a right angle.
  tip = each(8, 11)
  shape = Grid.filled_by(81, 40, (x, y) => {
    y >= 27 or (y >= tip and (x - 40).abs() <= (y - tip - 1).clamp(0, 4))
  })

  expect thin(shape).is_filled(40, tip)
  expect find(shape).branches.size == if tip == 8 { 3 } else { 1 }
}

test "a hook with two equally good roots keeps the one that a running sum of floats chooses" {
  // From (11, 6) to (7, 6), the clearance rises just as in a taper. Counting steps would choose
  // (7, 6).
  shape = Grid.parse("""
    #######.......
    #########.....
    ###########...
    ##############
    ##############
    ##############
    ##############
    ##############
    ##############
    ###########..#
    .#########....
    """)

  pin = Cell { x: 0, y: 3 }
  expect ends(find(shape, [pin])) == [pin, Cell { x: 11, y: 6 }]
}
