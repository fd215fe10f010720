// Finds hooks, where the end of a line swerves out to a corner or a bump of the shape's edge.
//
// A hook is a whisker with no junction to show where it starts. What marks it is how fast the
// clearance falls, which along a real line is no faster than in a taper.

import ./tapers { taper_rise }
import ./tracing { Centerline, Point }

// Returns the points of each hook that's shorter than `ratio` widths, from its tip inward.
internal fn points_to_cut(line: Centerline, ratio: F64) -> List<Point> {
  var cut = List<Point>()
  for branch in line.branches {
    first_kept = if line.nodes[branch.from].is_loose_end() {
      hook_size(branch.points, ratio)
    } else {
      0
    }

    cut.extend(branch.points[..first_kept])
    if line.nodes[branch.to].is_loose_end() {
      backward = branch.points[first_kept..].reversed()
      cut.extend(backward[..hook_size(backward, ratio)])
    }
  }

  cut
}

// Counts the points at the start of a polyline that make a short hook. The last is never one.
fn hook_size(points: [Point], ratio: F64) -> Int {
  var root = 0, root_length = 0.0, best_excess = 0.0, length = 0.0
  for i in 1..points.size {
    length += points[i].step_to(points[i - 1])
    excess = points[i].clearance - points[0].clearance - taper_rise * length
    if excess > best_excess { (root, root_length, best_excess) = (i, length, excess) }
  }

  if tracing.is_under(root_length, ratio, points[root].width()) { root } else { 0 }
}
