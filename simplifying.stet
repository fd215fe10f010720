// Gives branches fewer points, by the method of Ramer, Douglas and Peucker, and then keeps more
// where their segments would meet.

import ./enclosures { has_hole_between }
import ./graph { Branch, Centerline, Point }
import ./grid { Grid }
import ./hulls { Hulls }
import ./meetings { Drawing }
import ./segments { Segment }
import ./simplifying_rules {
  are_at, may_join, may_jump, may_keep_just, simplifies, simplifies_branch, simplifies_points,
}

internal fn simplify(edit line: Centerline, shape: Grid, tolerance: F64) {
  proved require every branch in line.branches { branch.points.size >= 2 }
  claim simplifies(line, old line, shape, tolerance)

  var sketch = Sketch.new(line.branches, shape, tolerance)
  for i, branch in line.branches { sketch.straighten(i, 0, branch.points.size - 1) }
  sketch.halve_crowded_chords()

  Sketch { jumps, .. } = take sketch
  for i, edit branch in line.branches {
    branch.points = points_along(jumps[i], branch.points, shape, tolerance)
  }
}

// A line's branches, and the chords that stand for them so far.
type Sketch {
  branches: [Branch],
  shape: read Grid,
  tolerance: F64,

  // For each branch, and each of its points but the last, the index of the next point that stays if
  // that one does. So a stretch can be straightened again without touching the rest of its branch.
  jumps: List<List<Int>>,
  drawing: Drawing,
}
  claim @jumps.size == @branches.size
    and every i, branch in @branches { may_jump(@jumps[i], branch.points, @shape, @tolerance) }

// At first, every point stays and nothing is drawn.
fn Sketch.new(branches: [Branch], shape: Grid, tolerance: F64) -> Sketch {
  proved require every branch in branches { branch.points.size >= 2 }

  jumps = branches.map(branch => List.filled_by(branch.points.size - 1, i => i + 1))
  Sketch { branches, shape, tolerance, jumps, drawing: Drawing.new(shape) }
}

// Draws chords for a branch's points from index `start` to `end`.
fn Sketch.straighten(edit self, branch: Int, start: Int, end: Int) {
  require start < end

  points = @branches[branch].points
  stretch = points[start..=end]
  hulls = Hulls.of(stretch)

  // `lasts` has the last point of each part that's still to do, with the next on top. A zigzag is
  // split once for each of its turns, which would be too deep for recursion.
  var first = 0, lasts: List<Int> = [stretch.size - 1]
  while lasts.last() is some(last) {
    decreases (stretch.size - first, lasts.last() else 0)
    invariant every i, later in lasts {
      first < later < stretch.size and every j in 0..i { later < lasts[j] }
    }

    if @split_between(stretch, hulls, first, last) is some(middle) {
      lasts.push(middle)
    } else {
      @jumps[branch][start + first] = start + last
      @drawing.draw(branch, points, start + first, start + last)
      first = last
      _ = lasts.pop()
    }
  }
}

// Halving soon closes in on where a chord met another. Its farthest points could each be next to
// the wrong end, as in a zigzag.
fn Sketch.halve_crowded_chords(edit self) {
  // Each round keeps at least one more cell.
  for _ in 0..@shape.cells.size {
    crowded = @drawing.erase_crowded()
    if crowded.is_empty() { return }
    for chord in crowded {
      middle = (chord.first + chord.last) / 2
      @straighten(chord.branch, chord.first, middle)
      @straighten(chord.branch, middle, chord.last)
    }
  }
}

// Finds the point to keep between two others, or returns none if one segment can replace them all.
fn Sketch.split_between(self, points: [Point], hulls: Hulls, first: Int, last: Int) -> Int? {
  proved require 0 <= first < last < points.size
  claim match result {
    some(middle) => first < middle < last
    none => may_join(points, first, last, @shape, @tolerance)
  }

  if last == first + 1 { return none }
  segment = Segment { from: points[first].cell(), to: points[last].cell() }
  farthest = farthest_of(points, hulls.outer_points(first + 1, last), segment)

  // The farthest point gives a quick no. The last test is there so that the tolerance is proved to
  // hold without trusting the hulls.
  can_straighten = segment.is_near(points[farthest].cell(), @tolerance)
    and @keeps_to_shape(points[first..=last], segment)
    and points[first + 1..last].all(point => segment.is_near(point.cell(), @tolerance))
  if can_straighten { none } else { farthest }
}

// Of equally far points, this chooses the first in reading order.
fn farthest_of(points: [Point], indexes: [Int], segment: Segment) -> Int {
  indexes.max_by(i => (segment.remoteness(points[i].cell()), -points[i].y, -points[i].x))
    else panic("there are no points")
}

// Whether a segment lies in the shape, and passes each hole on the same side as the points that it
// would replace. So a loop still goes around its hole.
fn Sketch.keeps_to_shape(self, points: [Point], segment: Segment) -> Bool {
  shortcut = segment.cells_within(@shape) else return false
  not has_hole_between(@shape, points.map(point => point.cell()), shortcut)
}

// Returns a branch's first point, and those that the jumps from it land on. The shape and the
// tolerance are only here for the claim.
fn points_along(jumps: [Int], points: [Point], shape: Grid, tolerance: F64) -> List<Point> {
  proved require may_jump(jumps, points, shape, tolerance)
  claim simplifies_points(result, points, shape, tolerance)

  var kept: List<Int> = [0]
  while jumps.get(kept[kept.size - 1]) is some(next) {
    decreases points.size - kept[kept.size - 1]
    invariant every i in 1..kept.size { may_join(points, kept[i - 1], kept[i], shape, tolerance) }

    kept.push(next)
  }

  kept.map(i => points[i])
}
