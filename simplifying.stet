// Gives branches fewer points, by the method of Ramer, Douglas and Peucker, and then keeps more
// where their segments would meet.

import ./enclosures { has_hole_between }
import ./graph { Centerline, Point }
import ./grid { Grid }
import ./hulls { Hulls }
import ./meetings { Drawing }
import ./segments { Segment }
import ./simplifying_rules {
  are_at, may_join, may_keep_just, simplifies, simplifies_branch, simplifies_points,
}

internal fn simplify(edit line: Centerline, shape: Grid, tolerance: F64) {
  proved require every branch in line.branches { branch.points.size >= 2 }
  claim simplifies(line, old line, shape, tolerance)

  var kept = line.branches.map(branch => kept_indexes(branch.points, shape, tolerance, Set()))
  for i, barred in segments_to_bar(line, kept, shape, tolerance) {
    kept[i] = kept_indexes(line.branches[i].points, shape, tolerance, barred)
  }

  for i, edit branch in line.branches {
    branch.points = points_at(kept[i], branch.points, shape, tolerance)
  }
}

// The shape and the tolerance are only here for the claim.
fn points_at(kept: [Int], points: [Point], shape: Grid, tolerance: F64) -> List<Point> {
  proved require may_keep_just(kept, points, shape, tolerance)
  claim simplifies_points(result, points, shape, tolerance)

  kept.map(i => points[i])
}

// Draws the points that each branch would keep by itself, and splits segments until none meet.
// Returns those that it split, by their branches.
fn segments_to_bar(
  line: Centerline,
  kept: [List<Int>],
  shape: Grid,
  tolerance: F64,
) -> Map<Int, Set<Segment>> {
  var drawing = Drawing.new(shape), barred = Map<Int, Set<Segment>>()
  for i, branch in line.branches { drawing.draw(i, branch.points, kept[i]) }

  // Each round keeps at least one more cell.
  for _ in 0..shape.cells.size {
    crowded = drawing.erase_crowded()
    if crowded.is_empty() { break }
    for chord in crowded {
      edit segments = barred.get_or_insert(chord.branch, Set())
      segments.add(chord.segment)
      points = line.branches[chord.branch].points
      parts = kept_indexes(points[chord.first..=chord.last], shape, tolerance, segments)
      drawing.draw(chord.branch, points, parts.map(i => chord.first + i))
    }
  }

  barred
}

// Returns the indexes of the points that stay, in order. No segment between them is barred.
fn kept_indexes(points: [Point], shape: Grid, tolerance: F64, barred: Set<Segment>) -> List<Int> {
  proved require points.size >= 2
  claim may_keep_just(result, points, shape, tolerance)

  hulls = Hulls.of(points)

  // `ends` has the last point of each part that's still to do, with the next on top. A zigzag is
  // split once for each of its turns, which would be too deep for recursion.
  var kept: List<Int> = [0], ends: List<Int> = [points.size - 1]
  while ends.last() is some(last) {
    decreases (points.size - kept[kept.size - 1], ends.last() else 0)
    invariant (ends.first() else kept[kept.size - 1]) == points.size - 1
    invariant every i, end in ends {
      kept[kept.size - 1] < end < points.size and every j in 0..i { end < ends[j] }
    }

    // What's kept so far is a right answer for the start of the branch.
    invariant every i in 1..kept.size { may_join(points, kept[i - 1], kept[i], shape, tolerance) }

    first = kept[kept.size - 1]
    if split_between(points, hulls, first, last, shape, tolerance, barred) is some(middle) {
      ends.push(middle)
    } else {
      kept.push(last)
      _ = ends.pop()
    }
  }

  kept
}

// Finds the point to keep between two others, or returns none if one segment can replace them all.
fn split_between(
  points: [Point],
  hulls: Hulls,
  first: Int,
  last: Int,
  shape: Grid,
  tolerance: F64,
  barred: Set<Segment>,
) -> Int? {
  proved require 0 <= first < last < points.size
  claim match result {
    some(middle) => first < middle < last
    none => may_join(points, first, last, shape, tolerance)
  }

  if last == first + 1 { return none }
  segment = Segment { from: points[first].cell(), to: points[last].cell() }

  // Halving soon closes in on where a segment met another. Its farthest points could each be next
  // to the wrong end, as in a zigzag.
  if barred.has(segment) { return (first + last) / 2 }
  farthest = farthest_of(points, hulls.outer_points(first + 1, last), segment)

  // The farthest point gives a quick no. The last test is there so that the tolerance is proved to
  // hold without trusting the hulls.
  can_straighten = segment.is_near(points[farthest].cell(), tolerance)
    and keeps_to_shape(shape, points[first..=last], segment)
    and points[first + 1..last].all(point => segment.is_near(point.cell(), tolerance))
  if can_straighten { none } else { farthest }
}

// Of equally far points, this chooses the first in reading order.
fn farthest_of(points: [Point], indexes: [Int], segment: Segment) -> Int {
  indexes.max_by(i => (segment.remoteness(points[i].cell()), -points[i].y, -points[i].x))
    else panic("there are no points")
}

// Whether a segment lies in the shape, and passes each hole on the same side as the points that it
// would replace. So a loop still goes around its hole.
fn keeps_to_shape(shape: Grid, points: [Point], segment: Segment) -> Bool {
  shortcut = segment.cells_within(shape) else return false
  not has_hole_between(shape, points.map(point => point.cell()), shortcut)
}
