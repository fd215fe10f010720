// Cuts off whiskers: dead ends that are short for the shape's width at their junction.

import ./dead_ends { DeadEnd }
import ./graph { Centerline, Point }
import ./graph_rules { draws_its_grid, marks_pins, takes_clearances_from }
import ./grid { Grid }
import ./hooks
import ./lengths { Steps }
import ./neighborhood { Neighborhood }
import ./slender_runs { Anchors }
import ./thinning
import ./topology { is_reduction, keeps_pins }
import ./tracing

// Traces thinned lines and prunes them, until they're both thin and free of whiskers.
internal fn prune(
  take lines: Grid,
  pins: Grid,
  squared_clearances: [Int],
  ratio: F64,
) -> Centerline {
  claim is_reduction(result.grid, old lines) and keeps_pins(result.grid, old lines, pins)
  claim if thinning.is_thin(old lines, pins) { thinning.is_thin(result.grid, pins) }
  claim draws_its_grid(result) and marks_pins(result, pins)
  claim takes_clearances_from(result, squared_clearances)

  var line = tracing.trace(lines, pins, squared_clearances), are_hooks_trimmed = false
  var anchors = Anchors.of(line, ratio)
  loop {
    decreases line.grid.area()
    invariant is_reduction(line.grid, old lines) and keeps_pins(line.grid, old lines, pins)

    // Where a line ends is only known once its whiskers are gone, so hooks come after them. They
    // come just once, since a trimmed end can be cut in favor of a side branch, which is then the
    // end. Trimming that too could eat the whole line.
    var cut = whisker_points(line, ratio, anchors)
    if cut.is_empty() and not are_hooks_trimmed {
      cut = hooks.points_to_cut(line, ratio, anchors)
      are_hooks_trimmed = true
    }

    if cut.is_empty() { return line }

    var grid = take line.grid
    remove_loose_ends(edit grid, pins, cut)

    // A junction that has lost a branch may be left as a spare corner. Peeling it changes lengths a
    // little, which is why there's another round.
    thinning.peel(edit grid, pins, squared_clearances)
    anchors.move_onto(grid)
    line = tracing.trace(grid, pins, squared_clearances)
  }
}

// Returns the points of the whiskers that are to go, from their tips inward, without their bases.
fn whisker_points(line: Centerline, ratio: F64, anchors: Anchors) -> List<Point> {
  var cut = List<Point>()
  for dead_end in choose_cuts(line, ratio, anchors) {
    points = dead_end.inward_points(line)
    cut.extend(points[..points.size - 1])
  }

  cut
}

// Returns the dead ends to cut, outermost first. The tables here are by a dead end's outer node.
fn choose_cuts(line: Centerline, ratio: F64, anchors: Anchors) -> List<DeadEnd> {
  candidates = dead_ends.find(line)

  // Twigs are whiskers if they're short for a place further in, however thin it is where they fork.
  var is_whisker = List.filled(line.nodes.size, false)
  var has_short_twigs = List.filled(line.nodes.size, false)
  for candidate in reverse candidates {
    is_whisker[candidate.outer] = has_short_twigs[candidate.base]
      or is_short(candidate.reach, line.nodes[candidate.base].point, ratio)
    has_short_twigs[candidate.outer] =
      is_whisker[candidate.outer] or has_short_end(line, candidate, ratio)

    // A middle branch comes before the rest of its piece, and has twigs at its base too.
    if candidate.turned_around() is some(back) {
      has_short_twigs[back.outer] = has_short_end(line, back, ratio)
    }
  }

  // The shortest go first, and a node's last two branches are a line, which stays. So no cut
  // shortens the reach of what it hangs from, and a ragged line isn't eaten from its end. The
  // candidates' order also settles which of two equal whiskers stays.
  var branches_left = line.nodes.map(node => node.branches.size)
  var is_cut = List.filled(line.nodes.size, false)
  var has_anchored_twig = List.filled(line.nodes.size, false)
  for candidate in candidates {
    is_anchored = has_anchored_twig[candidate.outer] or has_anchor(line, candidate, anchors)
    if is_anchored { has_anchored_twig[candidate.base] = true }

    // An anchored whisker stays, but counts as gone, so that a longer one doesn't go in its place.
    if is_whisker[candidate.outer] and branches_left[candidate.base] > 2 {
      branches_left[candidate.base] -= 1
      is_cut[candidate.outer] = not is_anchored
    }
  }

  for candidate in reverse candidates {
    if is_cut[candidate.base] { is_cut[candidate.outer] = true }
  }

  candidates.filter(candidate => is_cut[candidate.outer])
}

// A dead end's base doesn't count, since it isn't cut with it.
fn has_anchor(line: Centerline, dead_end: DeadEnd, anchors: Anchors) -> Bool {
  base = line.nodes[dead_end.base].point.cell()
  line.branches[dead_end.branch].points.any(point => anchors.has(point) and point.cell() != base)
}

// Whether the way from some point of a dead end to its farthest tip is short for that point.
fn has_short_end(line: Centerline, dead_end: DeadEnd, ratio: F64) -> Bool {
  points = dead_end.inward_points(line)
  var reach = dead_end.reach
  for i in reverse 1..points.size {
    if is_short(reach, points[i], ratio) { return true }
    reach = reach.minus(Steps.between(points[i], points[i - 1]))
  }

  false
}

fn is_short(reach: Steps, from: Point, ratio: F64) -> Bool {
  lengths.is_under(reach.length(), ratio, from.width())
}

// Whatever chose the points, each can only go as the unpinned last cell of a line.
fn remove_loose_ends(edit grid: Grid, pins: Grid, points: [Point]) {
  claim is_reduction(grid, old grid) and keeps_pins(grid, old grid, pins)
  claim grid.area() == (old grid).area() - points.size

  for point in points {
    at = grid.position_of(point.x, point.y)
    is_loose_end = Neighborhood.of(grid, at).links().count_ones() == 1 and not pins.cells[at]
    if not (is_loose_end and topology.remove_if_simple(edit grid, at)) {
      panic("pruning chose a cell that isn't a loose end")
    }
  }
}
