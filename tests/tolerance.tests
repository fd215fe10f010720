import centerline { Branch, Cell, Centerline, Grid, Tolerance, find }
import ../notation { picture }
import ../samples { Stroke, solid }
import ../simplifying_model { empty_cells_inside }

fn describe(branch: Branch) -> Text {
  places = branch.points.map(point => "({point.x}, {point.y})").join(" ")
  "{places}: {branch.length().to_fixed(3)}"
}

fn branches(line: Centerline) -> List<Text> { line.branches.map(describe) }

// The line of a solid 9 by 5, with pins at its top left and in its last column.
fn pinned_block(last_y: Int, tolerance: Tolerance) -> Centerline {
  pins = [Cell { x: 0, y: 0 }, Cell { x: 8, y: last_y }]
  find(solid(9, 5), pins, tolerance: tolerance)
}

test "a tolerance can't be negative or NaN" { expect Tolerance.of(each(-0.001, F64.nan())) is none }

test "a larger tolerance leaves fewer points, and 0 leaves them all" {
  whole = pinned_block(4, 0.0).branches
  expect whole.map(branch => branch.points.size) == [9]

  line = pinned_block(4, 0.5)
  expect branches(line) == ["(0, 0) (2, 2) (6, 2) (8, 4): 9.657"]
  expect line.branches[0].points.map(point => point.clearance) == [1.0, 3.0, 3.0, 1.0]
  expect line.branches[0].length() == whole[0].length()

  expect branches(pinned_block(4, 1.0)) == ["(0, 0) (8, 4): 8.944"]
}

test "of equally far points, the first in reading order stays" {
  expect branches(pinned_block(0, 1.0)) == ["(0, 0) (2, 2) (6, 2) (8, 0): 9.657"]
  expect branches(pinned_block(0, 1.5)) == ["(0, 0) (2, 2) (8, 0): 9.153"]
}

test "a point that's exactly the tolerance away goes" {
  expect branches(pinned_block(0, each(2.0, F64.infinity()))) == ["(0, 0) (8, 0): 8.000"]
}

test "a pin in mid-line stays, and the grid has every cell" {
  bar = picture("#########")
  line = find(bar, [Cell { x: 3, y: 0 }], tolerance: 5.0)
  expect branches(line) == ["(0, 0) (3, 0): 3.000", "(3, 0) (8, 0): 5.000"]
  expect line.grid == bar
}

test "junctions and dots stay" {
  line = find(picture("#.....#/.#...#./..#.#../...#.../...#.../...#.../...#..#"), tolerance: 1.0)
  expect branches(line) == ["(0, 0) (3, 3): 4.243", "(6, 0) (3, 3): 4.243", "(3, 3) (3, 6): 3.000"]
  expect line.nodes.filter(node => node.kind() == :dot).map(node => node.point.cell())
    == [Cell { x: 6, y: 6 }]
}

test "a ring is first measured from its one node" {
  expect branches(find(picture("..#../.#.#./#...#/.#.#./..#.."), tolerance: 1.0))
    == ["(2, 0) (0, 2) (2, 4) (4, 2) (2, 0): 11.314"]
}

test "a straight stroke at 22 degrees is one segment" {
  stroke = Stroke { from: (10.0, 10.0), to: (178.0, 77.0), radius: each(1.0, 2.5, 6.0) }
  shape = Grid.filled_by(190, 90, (x, y) => stroke.covers(x, y))
  pins = [Cell { x: 10, y: 10 }, Cell { x: 178, y: 77 }]
  expect find(shape, pins).branches.map(branch => (branch.points.size, branch.length().round_to(1)))
    == [(169, 195.8)]
  expect branches(find(shape, pins, tolerance: 1.0)) == ["(10, 10) (178, 77): 180.867"]
}

test "no tolerance takes a line across empty cells" {
  line = find(picture("#...#/.#.#./..#.."), tolerance: each(4.0, F64.infinity()))
  expect branches(line) == ["(0, 0) (2, 2) (4, 0): 5.657"]
}

test "a segment may touch an empty cell's corner, but not cut it off" {
  expect branches(find(picture("##../..##"), tolerance: 1.0)) == ["(0, 0) (3, 1): 3.162"]
  expect branches(find(picture("###../...##"), tolerance: 1.0))
    == ["(0, 0) (2, 0) (3, 1) (4, 1): 4.414"]
}

test "no tolerance shrinks a ring to a point" {
  line = find(picture(".#./#.#/.#."), tolerance: each(4.0, F64.infinity()))
  expect branches(line) == ["(1, 0) (0, 1) (1, 2) (2, 1) (1, 0): 5.657"]
}

test "a thick ring still goes around its hole, though flat segments would fit in the shape" {
  hole = Cell { x: each(1..14), y: each(1..14) }
  shape = Grid.filled_by(15, 15, (x, y) => Cell { x, y } != hole)
  line = find(shape, whisker_ratio: F64.infinity(), tolerance: F64.infinity())
  expect line.branches.size == 1
  expect empty_cells_inside(shape, line.branches[0].points) == [hole]
}

test "the two ways around an island don't become the same segment" {
  island = Cell { x: 15, y: each(1..8) }
  river = Grid.filled_by(31, 9, (x, y) => Cell { x, y } != island)
  line = find(river, [Cell { x: 0, y: 4 }, Cell { x: 30, y: 4 }], tolerance: F64.infinity())
  ways = line.branches.filter(
    way => not (line.nodes[way.from].is_pinned or line.nodes[way.to].is_pinned)
  )
  expect ways.size == 2
  expect empty_cells_inside(river, ways[0].points + ways[1].points.reversed()) == [island]
}
