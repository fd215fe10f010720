// Finds whiskers: dead ends that are short for the shape's width at their junction.
//
// Each list of dead ends here is in the order of `dead_ends.find`. That's shortest first, so a twig
// comes before what it hangs from.

import ./dead_ends { DeadEnd }
import ./graph { Centerline, Point }
import ./lengths { Steps }
import ./slender_runs { Anchors }

// Returns the points of the whiskers that are to go, from their tips inward, without their bases.
internal fn points_to_cut(line: Centerline, ratio: F64, anchors: Anchors) -> List<Point> {
  var cut = List<Point>()
  for dead_end in choose_cuts(line, ratio, anchors) {
    points = dead_end.inward_points(line)
    cut.extend(points[..points.size - 1])
  }

  cut
}

fn choose_cuts(line: Centerline, ratio: F64, anchors: Anchors) -> List<DeadEnd> {
  candidates = dead_ends.find(line)
  var cuts = whiskers_among(candidates, line, ratio)
  leave_a_line_at_each_junction(edit cuts, line)

  // Anchors come after that choice, so that a whisker that stays for one doesn't make a longer one
  // go in its place.
  is_anchored = anchors.anchored_nodes(candidates, line)
  cuts.retain(cut => not is_anchored[cut.outer])
  with_their_twigs(cuts, candidates, line)
}

// Twigs are whiskers too if they're short for a place further in, however thin it is where they
// fork.
fn whiskers_among(candidates: [DeadEnd], line: Centerline, ratio: F64) -> List<DeadEnd> {
  var whiskers = List<DeadEnd>(), has_short_twigs = List.filled(line.nodes.size, false)
  for candidate in reverse candidates {
    is_whisker = has_short_twigs[candidate.base]
      or is_short(candidate.reach, line.nodes[candidate.base].point, ratio)
    if is_whisker { whiskers.push(candidate) }
    has_short_twigs[candidate.outer] = is_whisker or has_short_end(line, candidate, ratio)

    // A middle branch comes before the rest of its piece, and has twigs at its base too.
    if candidate.turned_around() is some(back) {
      has_short_twigs[back.outer] = has_short_end(line, back, ratio)
    }
  }

  whiskers.reverse()
  whiskers
}

// Whether the way from some point of a dead end to its farthest tip is short for that point.
fn has_short_end(line: Centerline, dead_end: DeadEnd, ratio: F64) -> Bool {
  points = dead_end.inward_points(line)
  var reach = dead_end.reach
  for i in reverse 1..points.size {
    if is_short(reach, points[i], ratio) { return true }
    reach = reach.minus(Steps.between(points[i], points[i - 1]))
  }

  false
}

fn is_short(reach: Steps, from: Point, ratio: F64) -> Bool {
  lengths.is_under(reach.length(), ratio, from.width())
}

// Drops the cuts that would take one of a node's last two branches. The shortest go first, so no
// cut shortens the reach of what it hangs from, and a ragged line isn't eaten from its end. The
// order also settles which of two equal whiskers stays.
fn leave_a_line_at_each_junction(edit cuts: List<DeadEnd>, line: Centerline) {
  var branches_left = line.nodes.map(node => node.branches.size)
  cuts.retain(cut => {
    can_go = branches_left[cut.base] > 2
    if can_go { branches_left[cut.base] -= 1 }
    can_go
  })
}

// Returns the cuts, and all the candidates that are beyond them.
fn with_their_twigs(
  cuts: [DeadEnd],
  take candidates: List<DeadEnd>,
  line: Centerline,
) -> List<DeadEnd> {
  var is_node_cut = List.filled(line.nodes.size, false)
  for cut in cuts { is_node_cut[cut.outer] = true }
  for candidate in reverse candidates {
    if is_node_cut[candidate.base] { is_node_cut[candidate.outer] = true }
  }

  candidates.retain(candidate => is_node_cut[candidate.outer])
  candidates
}
