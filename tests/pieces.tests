// A piece's centerline is the same in any grid as it is alone, in a grid that just fits it.

import centerline { Cell, Centerline, Grid, Point, find, thin }
import random
import ../model
import ../samples { Sample }

// A piece of a shape in a grid of its own, whose cell (0, 0) is at `corner` in the shape.
data Piece { grid: Grid, corner: Cell }

fn cut_out(cells: [Cell]) -> Piece {
  (columns, rows) = (cells.map(cell => cell.x).sorted(), cells.map(cell => cell.y).sorted())
  corner = Cell { x: columns[0], y: rows[0] }
  var grid = Grid.new(columns[cells.size - 1] - corner.x + 1, rows[cells.size - 1] - corner.y + 1)
  for cell in cells { grid.set(cell.x - corner.x, cell.y - corner.y, true) }
  Piece { grid, corner }
}

// Where a cell of the shape is in the piece's grid, or none if it isn't on the piece.
fn Piece.own_cell(self, cell: Cell) -> Cell? {
  (x, y) = (cell.x - @corner.x, cell.y - @corner.y)
  if @grid.is_filled(x, y) { Cell { x, y } } else { none }
}

fn Piece.own_point(self, point: Point) -> Point? {
  cell = try @own_cell(point.cell())
  Point { x: cell.x, y: cell.y, clearance: point.clearance }
}

fn Piece.own_grid(self, lines: Grid) -> Grid {
  Grid.filled_by(@grid.width, @grid.height, (x, y) => {
    @grid.is_filled(x, y) and lines.is_filled(@corner.x + x, @corner.y + y)
  })
}

// A graph without its numbering: each node's point and whether it's pinned, and each branch's
// points.
data Graph { nodes: List<(Point, Bool)>, branches: List<List<Point>> }

fn Piece.own_graph(self, line: Centerline) -> Graph {
  nodes =
    line.nodes.filter_map(node => @own_point(node.point).map(point => (point, node.is_pinned)))
  branches = line.branches
    .map(branch => branch.points.filter_map(point => @own_point(point)))
    .filter(points => not points.is_empty())

  Graph {
    nodes: nodes.sorted_by(((point, _)) => (point.y, point.x)),
    branches: branches.sorted_by(points => points.map(point => (point.y, point.x))),
  }
}

fn expect_each_piece_as_if_alone(shape: Grid, pin_seed: u64) {
  pins = samples.pins_in(shape, pin_seed)
  thinned = thin(shape, pins)
  lines = [0.0, 1.0, 3.0, F64.infinity()].map(ratio => (ratio, find(shape, pins, ratio)))
  for piece in model.pieces(shape).map(cells => cut_out(cells)) {
    alone = Piece { grid: piece.grid, corner: Cell { x: 0, y: 0 } }
    own_pins = pins.filter_map(pin => piece.own_cell(pin))
    expect piece.own_grid(thinned) == thin(alone.grid, own_pins)
    for (ratio, line) in lines {
      expected = find(alone.grid, own_pins, ratio)
      expect piece.own_grid(line.grid) == expected.grid
      expect piece.own_graph(line) == alone.own_graph(expected)
    }
  }
}

test "each piece of a shape has the line that it has alone" (sample: Sample, pin_seed: u64) {
  expect_each_piece_as_if_alone(sample.grid(), pin_seed)
}

// Puts a shape in a hole of a larger grid, one empty cell away from static or from solid cells.
fn surrounded(shape: Grid, seed: u64) -> Grid {
  var rng = random.new(seed)
  (left, top, percent) = (rng.below(13), rng.below(13), 40 + 20 * rng.below(4))
  var grid = Grid.filled_by(shape.width + 14, shape.height + 14, (_, _) => rng.below(100) < percent)
  cells =
    model.cells_where(shape, true).map(cell => Cell { x: cell.x + left + 1, y: cell.y + top + 1 })
  for cell in cells.flat_map(model.around) { grid.set(cell.x, cell.y, false) }
  for cell in cells { grid.set(cell.x, cell.y, true) }
  grid
}

test "a piece with others all around it has the line that it has alone" (
  sample: Sample,
  seed: u64,
  pin_seed: u64,
) {
  expect_each_piece_as_if_alone(surrounded(sample.grid(), seed), pin_seed)
}

test "a fork with equal prongs among other pieces has the line that it has alone" (
  fork_seed: u64,
  seed: u64,
  pin_seed: u64,
) {
  expect_each_piece_as_if_alone(surrounded(samples.fork(fork_seed), seed), pin_seed)
}
