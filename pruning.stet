// Cuts off whiskers: dead ends that are short for the shape's width at their junction.

import ./dead_ends { DeadEnd }
import ./grid { Grid }
import ./hooks
import ./neighborhood { Neighborhood }
import ./thinning
import ./topology { is_reduction, keeps_pins }
import ./tracing { Centerline, Node, Point }

// Traces thinned lines and prunes them, until they're both thin and free of whiskers.
internal fn prune(
  take lines: Grid,
  pins: Grid,
  squared_clearances: [Int],
  ratio: F64,
) -> Centerline {
  claim is_reduction(result.grid, old lines) and keeps_pins(result.grid, old lines, pins)
  claim if thinning.is_thin(old lines, pins) { thinning.is_thin(result.grid, pins) }

  var line = tracing.trace(lines, pins, squared_clearances)
  loop {
    invariant is_reduction(line.grid, old lines) and keeps_pins(line.grid, old lines, pins)

    // Where a line ends is only known once its whiskers are gone, so hooks come after them.
    var cut = whisker_points(line, ratio)
    if cut.is_empty() { cut = hooks.points_to_cut(line, ratio) }
    if cut.is_empty() { return line }

    var grid = take line.grid
    remove_loose_ends(edit grid, pins, cut)

    // A junction that has lost a branch may be left as a spare corner. Peeling it changes lengths a
    // little, which is why there's another round.
    thinning.peel(edit grid, pins, squared_clearances)
    line = tracing.trace(grid, pins, squared_clearances)
  }
}

// Returns the points of the whiskers that are to go, from their tips inward, without their bases.
fn whisker_points(line: Centerline, ratio: F64) -> List<Point> {
  var cut = List<Point>()
  for dead_end in choose_cuts(line, ratio) {
    branch = line.branches[dead_end.branch]
    if branch.from == dead_end.outer {
      cut.extend(branch.points[..branch.points.size - 1])
    } else {
      cut.append(branch.points[1..].reversed())
    }
  }

  cut
}

// Returns the dead ends to cut, outermost first. The tables here are by a dead end's outer node.
fn choose_cuts(line: Centerline, ratio: F64) -> List<DeadEnd> {
  candidates = dead_ends.find(line)
  var is_whisker = List.filled(line.nodes.size, false)
  for candidate in candidates {
    base = line.nodes[candidate.base]
    is_whisker[candidate.outer] =
      base.kind() == :junction and candidate.reach < least_reach(base, ratio)
  }

  // A whisker's twigs are whiskers too, however thin the shape is where they fork.
  spread_outward(edit is_whisker, candidates)

  // The shortest go first, and a node's last two branches are a line, which stays. So no cut
  // shortens the reach of what it hangs from, and a ragged line isn't eaten from its end.
  var branches_left = line.nodes.map(node => node.branches.size)
  var is_cut = List.filled(line.nodes.size, false)
  for candidate in candidates {
    if is_whisker[candidate.outer] and branches_left[candidate.base] > 2 {
      branches_left[candidate.base] -= 1
      is_cut[candidate.outer] = true
    }
  }

  spread_outward(edit is_cut, candidates)
  candidates.filter(candidate => is_cut[candidate.outer])
}

// Marks all that hangs from a marked node.
fn spread_outward(edit is_marked: [Bool], candidates: [DeadEnd]) {
  for candidate in reverse candidates {
    if is_marked[candidate.base] { is_marked[candidate.outer] = true }
  }
}

// How far a dead end has to reach from a junction in order to stay.
fn least_reach(junction: Node, ratio: F64) -> F64 { ratio * junction.point.width() }

// Whatever chose the points, each can only go as the unpinned last cell of a line.
fn remove_loose_ends(edit grid: Grid, pins: Grid, points: [Point]) {
  claim is_reduction(grid, old grid) and keeps_pins(grid, old grid, pins)

  for point in points {
    at = grid.index_of(point.x, point.y)
    is_loose_end = Neighborhood.of(grid, at).links().count_ones() == 1 and not pins.cells[at]
    if not (is_loose_end and topology.remove_if_simple(edit grid, at)) {
      panic("pruning chose a cell that isn't a loose end")
    }
  }
}
