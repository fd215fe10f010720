// Finds hooks, where the end of a line swerves out to a corner or a bump of the shape's edge.
//
// A hook is a whisker with no junction to show where it starts. What marks it is how fast the
// clearance falls, which along a real line is no faster than in a taper.

import ./graph { Centerline, Point }
import ./lengths { Steps }
import ./slender_runs { Anchors }
import ./tapers { taper_rise }

// Returns the points of each hook that's shorter than `ratio` widths, from its tip inward.
internal fn points_to_cut(line: Centerline, ratio: F64, anchors: Anchors) -> List<Point> {
  var cut = List<Point>()
  for branch in line.branches {
    first_kept = if line.nodes[branch.from].is_loose_end() {
      size_to_cut(branch.points, ratio, anchors)
    } else {
      0
    }

    cut.extend(branch.points[..first_kept])
    if line.nodes[branch.to].is_loose_end() {
      backward = branch.points[first_kept..].reversed()
      cut.extend(backward[..size_to_cut(backward, ratio, anchors)])
    }
  }

  cut
}

// A thin river's way into a lake looks like a hook. It stays, but the river may have one of its
// own.
fn size_to_cut(points: [Point], ratio: F64, anchors: Anchors) -> Int {
  size = hook_size(points, ratio)
  anchor = points[..size].find_where(point => anchors.has(point)) else return size
  hook_size(points[..=anchor], ratio)
}

// Counts the points at the start of a polyline that make a short hook. The last is never one.
fn hook_size(points: [Point], ratio: F64) -> Int {
  var root = 0, root_length = 0.0, best_excess = 0.0, length = 0.0
  for i in 1..points.size {
    // Adding up Steps would round differently. Where two roots are equally good, that can choose
    // the other, and so move the line's end by several cells.
    length += Steps.between(points[i - 1], points[i]).length()
    excess = points[i].clearance - points[0].clearance - taper_rise * length
    if excess > best_excess { (root, root_length, best_excess) = (i, length, excess) }
  }

  if lengths.is_under(root_length, ratio, points[root].width()) { root } else { 0 }
}
