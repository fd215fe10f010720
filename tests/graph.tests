import centerline { Branch, Cell, Centerline, Grid, NodeKind, Point, find }
import ../model { Topology }
import ../notation { cells }
import ../samples { Sample, solid }

fn kinds(line: Centerline) -> List<NodeKind> { line.nodes.map(node => node.kind()) }

test "a bar is one branch between two ends, and as wide as the bar" {
  line = find(solid(9, 5))
  expect kinds(line) == [:end, :end] and line.branches.size == 1
  branch = line.branches[0]
  expect branch.points.map(point => point.cell()) == List.filled_by(5, i => Cell { x: i + 2, y: 2 })
  expect branch.points.all(point => point.clearance == 3.0 and point.width() == 5.0)
  expect branch.length() == 4.0
}

test "a thick bar's line is down its middle, and has its full width" {
  half = each(20, 50, 150)
  line = find(solid(2 * half + 11, 2 * half + 1))
  expect line.branches.map(branch => branch.points)
    == [List.filled_by(11, i => Point { x: half + i, y: half, clearance: F64(half + 1) })]
}

test "a slanted band's widths can be about one too few" {
  // The band is about 9 wide.
  band = Grid.filled_by(141, 61, (x, y) => (3 * x - 7 * y).abs() <= 34)
  branches = find(band, cells([(0, 0), (140, 60)])).branches
  expect branches.map(branch => branch.points.size) == [141]

  inner = branches[0].points.filter(point => 20 <= point.x <= 120)
  widths = inner.map(point => point.width().round_to(1))
  expect widths.min() == 7.9 and widths.max() == 9.0
}

test "a solid 101 by 101 is a dot with a clearance of 51" {
  line = find(solid(101, 101))
  expect line.nodes.map(node => node.point) == [Point { x: 50, y: 50, clearance: 51.0 }]
}

test "a round blob of any size becomes one or two cells at its middle" {
  (radius, offset) = (each(2, 3, 7, 20, 59), each(0.0, 0.3, 0.5))
  middle = F64(radius + 1) + offset
  side = 2 * radius + 4
  disk =
    Grid.filled_by(side, side, (x, y) => (F64(x) - middle).hypot(F64(y) - middle) <= F64(radius))
  left = model.cells_where(find(disk).grid, true)
  expect 1 <= left.size <= 2
  expect left.all(cell => (F64(cell.x) - middle).hypot(F64(cell.y) - middle) <= 1.5)
}

test "a Y is three branches at a junction" {
  line = find(Grid.parse("#...#\n.#.#.\n..#..\n..#..\n..#.."))
  expect kinds(line) == [:end, :end, :junction, :end]
  expect line.branches.map(branch => branch.length()) == [8.0.sqrt(), 8.0.sqrt(), 2.0]
}

fn length_through(places: [(Int, Int)]) -> F64 {
  Branch { from: 0, to: 1, points: places.map(((x, y)) => Point { x, y, clearance: 1.0 }) }.length()
}

test "a branch's length is the sum of its straight distances, however far apart its points are" {
  expect length_through([(0, 0), (3, 4), (3, 1), (1, 1)]) == 10.0
  expect length_through([(7, 0), (0, 7)]) == length_through(List.filled_by(8, i => (7 - i, i)))
}

test "an X is four branches at one junction" {
  expect kinds(find(Grid.parse("#.#\n.#.\n#.#"))) == [:end, :end, :junction, :end, :end]
}

test "a ring is one branch from a waypoint back to it" {
  line = find(Grid.parse("###\n#.#\n###"))
  expect kinds(line) == [:waypoint] and line.nodes[0].branches == [0, 0]
  expect line.branches[0].points.size == 5
}

test "a pin in the middle of a line is a waypoint" {
  line = find(Grid.parse("#####"), [Cell { x: 1, y: 0 }])
  expect kinds(line) == [:end, :waypoint, :end]
  expect line.nodes.map(node => node.is_pinned) == [false, true, false]
}

test "lines that cross between cells make no loop" {
  line = find(Grid.parse("#....#\n.#..#.\n..##..\n..##..\n.#..#.\n#....#"))
  expect kinds(line) == [:end, :end, :junction, :junction, :end, :end] and line.branches.size == 5
}

expect kinds(find(Grid.parse("#.#"))) == [:dot, :dot]
expect kinds(find(Grid.new(each(0, 3), each(0, 3)))) == []

// A graph has a hole for each branch that joins two nodes that were connected already.
fn graph_topology(line: Centerline) -> Topology {
  var piece_of = List.filled_by(line.nodes.size, node => node), holes = 0
  for branch in line.branches {
    (kept, merged) = (piece_of[branch.from], piece_of[branch.to])
    if kept == merged { holes += 1 }
    piece_of = piece_of.map(piece => if piece == merged { kept } else { piece })
  }

  Topology { pieces: Set.of(piece_of).size, holes }
}

fn expect_graph_is_sound(shape: Grid, pins: [Cell], line: Centerline) {
  expect graph_topology(line) == model.topology(shape)

  var points = line.nodes.map(node => node.point)
  var branches_at = List.filled(line.nodes.size, List<Int>())
  for index, branch in line.branches {
    branches_at[branch.from].push(index)
    branches_at[branch.to].push(index)
    expect branch.points.first() == line.nodes[branch.from].point
    expect branch.points.last() == line.nodes[branch.to].point
    points.extend(branch.points[1..branch.points.size - 1])
    var length = 0.0
    for i in 1..branch.points.size {
      (before, here) = (branch.points[i - 1].cell(), branch.points[i].cell())
      expect model.around(before).has(here)
      length += F64(model.squared_distance(before, here)).sqrt()
    }

    expect (branch.length() - length).abs() < 1e-9
  }

  // A node that's in mid-line is a pin, or the only node of a ring.
  for node in line.nodes.filter(node => node.branches.size == 2) {
    expect node.kind() == :waypoint
    expect node.is_pinned or node.branches[0] == node.branches[1]
  }

  expect line.nodes.map(node => node.branches) == branches_at
  expect Set.of(line.nodes.filter(node => node.is_pinned).map(node => node.point.cell()))
    == Set.of(pins)

  drawn = points.map(point => point.cell()).sorted_by(cell => (cell.y, cell.x))
  expect drawn == model.cells_where(line.grid, true)

  empty = model.cells_where(shape, false)
  for point in points {
    expect shape.is_filled(point.x, point.y)
    expect point.clearance == F64(model.squared_distance_to_nearest(point.cell(), empty)).sqrt()
  }
}

test "the graph has each cell once, and the shape's pieces and holes" (sample: Sample, seed: u64) {
  shape = sample.grid()
  pins = samples.pins_in(shape, seed)
  expect_graph_is_sound(shape, pins, find(shape, pins))
}

test "the graph has the holes of every grid of 4 by 4, even with no cell thinned away" {
  for bits in 0..1 << 16 {
    shape = samples.numbered(4, 4, bits)
    expect graph_topology(find(shape, model.cells_where(shape, true))) == model.topology(shape)
  }
}

test "pinning every cell leaves solid blocks, which make no loops either" (seed: u64) {
  shape = samples.noise(seed)
  pins = model.cells_where(shape, true)
  expect_graph_is_sound(shape, pins, find(shape, pins))
}

test "a long tree's graph has no node in mid-line" (seed: u64) {
  expect find(samples.tree(seed)).nodes.all(node => {
    node.branches.size != 2 or node.branches[0] == node.branches[1]
  })
}
