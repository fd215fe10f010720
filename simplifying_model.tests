// A slow, plain version of what a tolerance does to a line's branches, from the words of README.md.
// Its arithmetic is exact.

import ./centerline { Cell, Grid, Point }
import ./cleaning_model
import ./model { squared_distance }

pub data Fraction { top: Int, bottom: Int = 1 }

pub fn Fraction.exceeds(self, other: Fraction) -> Bool { @top * other.bottom > other.top * @bottom }

// Simplifies each branch by itself, and then splits the segments that meet until none do.
pub fn simplified_together(
  branches: [List<Point>],
  shape: Grid,
  squared_tolerance: Fraction,
) -> List<List<Point>> {
  var kept = branches.map(points => simplified(points, shape, squared_tolerance))
  loop {
    met = Set.of(false_meetings(kept).flat_map(((a, b)) => [a, b])).keys()
    if met.is_empty() { return kept }

    // The last segments come first, so that splitting one doesn't move the others.
    for drawn in met.sorted_by(drawn => -drawn.end) {
      points = replaced_by(drawn, branches[drawn.branch])
      if points.all(
        point => squared_distance_to_segment(point.cell(), drawn.from, drawn.to).top == 0
      ) {
        continue
      }

      middle = (points.size - 1) / 2
      edit left = kept[drawn.branch]
      left = left[..drawn.end - 1]
        + simplified(points[..=middle], shape, squared_tolerance)
        + simplified(points[middle..], shape, squared_tolerance)[1..]
        + left[drawn.end + 1..]
    }
  }
}

fn replaced_by(drawn: Drawn, points: [Point]) -> List<Point> {
  first = points.find_where(point => point.cell() == drawn.from) else panic("it's a point")
  last = points.find_last_where(point => point.cell() == drawn.to) else panic("it's a point")
  points[first..=last]
}

pub fn simplified(points: [Point], shape: Grid, squared_tolerance: Fraction) -> List<Point> {
  if points.size == 2 { return points }
  (first, last) = (points[0], points[points.size - 1])
  squares =
    points.map(point => squared_distance_to_segment(point.cell(), first.cell(), last.cell()))
  inner = List.filled_by(points.size - 2, i => i + 1).sorted_by(i => (points[i].y, points[i].x))
  var farthest = inner[0]
  for i in inner {
    if squares[i].exceeds(squares[farthest]) { farthest = i }
  }

  if not squares[farthest].exceeds(squared_tolerance)
      and lies_in(shape, first.cell(), last.cell())
      and empty_cells_inside(shape, points + [first]).is_empty() {
    return [first, last]
  }

  simplified(points[..=farthest], shape, squared_tolerance)
    + simplified(points[farthest..], shape, squared_tolerance)[1..]
}

pub fn lies_in(shape: Grid, a: Cell, b: Cell) -> Bool {
  cleaning_model.cells_between(a, b).all(cell => shape.is_filled(cell.x, cell.y))
}

// The empty cells that a closed polyline winds around.
pub fn empty_cells_inside(shape: Grid, ring: [Point]) -> List<Cell> {
  (columns, rows) = (ring.map(point => point.x).sorted(), ring.map(point => point.y).sorted())
  var cells = List<Cell>()
  for y in rows[0] + 1..rows[ring.size - 1] {
    for x in columns[0] + 1..columns[ring.size - 1] {
      if not shape.is_filled(x, y) and turns_around(ring, x, y) != 0 { cells.push(Cell { x, y }) }
    }
  }

  cells
}

// Counts the sides that go down past a cell on its right, less those that go up.
fn turns_around(ring: [Point], x: Int, y: Int) -> Int {
  var turns = 0
  for i in 1..ring.size {
    (a, b) = (ring[i - 1], ring[i])
    side = (a.x - x) * (b.y - y) - (a.y - y) * (b.x - x)
    turns += Int(a.y <= y < b.y and side > 0) - Int(b.y <= y < a.y and side < 0)
  }

  turns
}

// This goes by the sides of the triangle: an end is nearest if its angle isn't acute, and otherwise
// Heron's formula gives the height.
pub fn squared_distance_to_segment(cell: Cell, a: Cell, b: Cell) -> Fraction {
  (to_a, to_b, base) =
    (squared_distance(cell, a), squared_distance(cell, b), squared_distance(a, b))
  if to_b >= to_a + base { return Fraction { top: to_a } }
  if to_a >= to_b + base { return Fraction { top: to_b } }
  Fraction { top: 4 * to_a * base - (to_a + base - to_b).pow(2), bottom: 4 * base }
}

// A segment of a drawing. It leads to the point at index `end` in its branch.
pub data Drawn { branch: Int, end: Int, from: Cell, to: Cell }

// Each pair of segments that have a place in common, other than one end of both. Only a node or the
// next segment of a branch can share an end, since no cell is in a graph twice.
pub fn false_meetings(branches: [List<Point>]) -> List<(Drawn, Drawn)> {
  var drawing = List<Drawn>(), pairs = List<(Drawn, Drawn)>()
  for branch, points in branches {
    for end in 1..points.size {
      next = Drawn { branch, end, from: points[end - 1].cell(), to: points[end].cell() }
      pairs.extend(drawing.filter(other => meet(other, next)).map(other => (other, next)))
      drawing.push(next)
    }
  }

  pairs
}

fn meet(a: Drawn, b: Drawn) -> Bool {
  (u, v, gap) = (offset(a.from, a.to), offset(b.from, b.to), offset(a.from, b.from))
  if cross(u, v) == 0 {
    // On one line, they meet falsely if they have a stretch in common.
    (start, end) = (dot(gap, u), dot(gap, u) + dot(v, u))
    return cross(gap, u) == 0 and max(min(start, end), 0) < min(max(start, end), dot(u, u))
  }

  // Their lines cross at these shares of each one's length, out of `whole`.
  (whole, sign) = (cross(u, v).abs(), cross(u, v).sign())
  shares = [sign * cross(gap, v), sign * cross(gap, u)]
  shares.all(share => 0 <= share <= whole) and shares.any(share => 0 < share < whole)
}

fn offset(from: Cell, to: Cell) -> Cell { Cell { x: to.x - from.x, y: to.y - from.y } }

fn cross(a: Cell, b: Cell) -> Int { a.x * b.y - a.y * b.x }

fn dot(a: Cell, b: Cell) -> Int { a.x * b.x + a.y * b.y }
