// Gives branches fewer points, by the method of Ramer, Douglas and Peucker.

import ./grid { Grid }
import ./segments { Segment }
import ./tracing { Centerline, Point }

internal fn simplify(edit line: Centerline, shape: Grid, tolerance: F64) {
  for edit branch in line.branches {
    branch.points = kept_indexes(branch.points, shape, tolerance).map(i => branch.points[i])
  }
}

// Returns the positions of the points that stay, in order.
fn kept_indexes(points: [Point], shape: Grid, tolerance: F64) -> List<Int> {
  // `ends` has the last point of each part that's still to do, with the next on top. A zigzag is
  // split once for each of its turns, which would be too deep for recursion.
  var kept: List<Int> = [0], ends: List<Int> = [points.size - 1]
  while ends.last() is some(last) {
    first = kept[kept.size - 1]
    if last == first + 1 or can_straighten(points, first, last, shape, tolerance) {
      kept.push(last)
      _ = ends.pop()
    } else {
      ends.push(farthest_between(points, first, last))
    }
  }

  kept
}

// Whether one segment can replace the points between two others.
fn can_straighten(points: [Point], first: Int, last: Int, shape: Grid, tolerance: F64) -> Bool {
  segment = Segment { from: points[first].cell(), to: points[last].cell() }
  points[first + 1..last].all(point => segment.distance_to(point.cell()) <= tolerance)
    and segment.cells().all(cell => shape.is_filled(cell.x, cell.y))
}

// Finds the point between two others that's farthest from their segment. Of equally far ones, it's
// the first in reading order.
fn farthest_between(points: [Point], first: Int, last: Int) -> Int {
  segment = Segment { from: points[first].cell(), to: points[last].cell() }
  inner = points[first + 1..last]
  farthest = inner.find_max_by(point => (segment.remoteness(point.cell()), -point.y, -point.x))
    else panic("there's no inner point")
  first + 1 + farthest
}
