// The terms of what's proved about a tolerance.

import ./graph { Branch, Centerline, Point }
import ./grid { Cell, Grid }

// Whether a line is `whole`, less only points that the tolerance and the shape allow it to drop.
internal spec fn simplifies(
  line: Centerline,
  whole: Centerline,
  shape: Grid,
  tolerance: F64,
) -> Bool {
  identical(line.grid, whole.grid)
    and identical(line.nodes, whole.nodes)
    and line.branches.size == whole.branches.size
    and every i, branch in line.branches {
      simplifies_branch(branch, whole.branches[i], shape, tolerance)
    }
}

internal spec fn simplifies_branch(
  branch: Branch,
  whole: Branch,
  shape: Grid,
  tolerance: F64,
) -> Bool {
  branch.from == whole.from
    and branch.to == whole.to
    and simplifies_points(branch.points, whole.points, shape, tolerance)
}

internal spec fn simplifies_points(
  left: [Point],
  points: [Point],
  shape: Grid,
  tolerance: F64,
) -> Bool {
  opaque

  any kept: List<Int> {
    may_keep_just(kept, points, shape, tolerance) and are_at(left, kept, points)
  }
}

internal spec fn are_at(left: [Point], kept: [Int], points: [Point]) -> Bool {
  left.size == kept.size
    and every i, at in kept { 0 <= at < points.size and identical(left[i], points[at]) }
}

// Whether some indexes run in order from the first point to the last, by allowed segments.
internal spec fn may_keep_just(kept: [Int], points: [Point], shape: Grid, tolerance: F64) -> Bool {
  kept.first() == 0
    and kept.last() == points.size - 1
    and every i in 1..kept.size { may_join(points, kept[i - 1], kept[i], shape, tolerance) }
}

// Whether each point but the last has a later one, to which it has an allowed segment.
internal spec fn may_jump(jumps: [Int], points: [Point], shape: Grid, tolerance: F64) -> Bool {
  jumps.size == points.size - 1
    and every i, next in jumps { may_join(points, i, next, shape, tolerance) }
}

internal spec fn may_join(
  points: [Point],
  first: Int,
  last: Int,
  shape: Grid,
  tolerance: F64,
) -> Bool {
  opaque

  if not (0 <= first < last < points.size) { return false }
  (from, to) = (points[first].cell(), points[last].cell())
  last == first + 1
    or (lies_in(shape, from, to)
      and every i in first + 1..last { is_within(points[i].cell(), from, to, tolerance) })
}

// Whether a cell's distance from a segment, as an F64, is no more than the tolerance.
internal spec fn is_within(cell: Cell, from: Cell, to: Cell, tolerance: F64) -> Bool {
  opaque

  (x, y, run, rise) = (cell.x - from.x, cell.y - from.y, to.x - from.x, to.y - from.y)
  (along, square) = (x * run + y * rise, run * run + rise * rise)
  if along <= 0 { return float(x * x + y * y).sqrt() <= tolerance }
  if along >= square {
    return float((x - run) * (x - run) + (y - rise) * (y - rise)).sqrt() <= tolerance
  }

  float((x * rise - y * run).abs()) / float(square).sqrt() <= tolerance
}

spec fn float(n: Int) -> F64 {
  if Int.min_value() <= n <= Int.max_value() { F64(n) } else { F64.nan() }
}

// Whether each cell whose inside a segment passes through is filled.
internal spec fn lies_in(shape: Grid, from: Cell, to: Cell) -> Bool {
  opaque

  (columns, rows) = ((to.x - from.x).abs(), (to.y - from.y).abs())
  every offset: Cell {
    if passes_through(columns, rows, offset) { has_toward(shape, from, to, offset) }
  }
}

// Whether the segment from (0, 0) to (columns, rows) has a corner of a cell on each side of it.
internal spec fn passes_through(columns: Int, rows: Int, cell: Cell) -> Bool {
  0 <= cell.x <= columns
    and 0 <= cell.y <= rows
    and 2 * (cell.x * rows - cell.y * columns).abs() < columns + rows
}

// Whether the shape has the cell that's so many columns and rows from one cell, toward another.
internal spec fn has_toward(shape: Grid, from: Cell, to: Cell, offset: Cell) -> Bool {
  shape.has(from.x + (to.x - from.x).sign() * offset.x, from.y + (to.y - from.y).sign() * offset.y)
}
