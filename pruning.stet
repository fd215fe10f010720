// Cuts off whiskers: dead ends that are short for the shape's width at their junction.

import ./dead_ends { DeadEnd }
import ./grid { Grid }
import ./neighborhood { Neighborhood }
import ./thinning
import ./tracing { Branch, Centerline, Node }

// Traces thinned lines and prunes them, until they're both thin and free of whiskers.
internal fn prune(
  take lines: Grid,
  pins: Grid,
  squared_clearances: [Int],
  ratio: F64,
) -> Centerline {
  var line = tracing.trace(lines, pins, squared_clearances)
  loop {
    cuts = choose_cuts(line, ratio)
    if cuts.is_empty() { return line }
    var grid = take line.grid
    for cut in cuts { cut_off(edit grid, pins, line.branches[cut.branch], cut) }

    // A junction that has lost a branch may be left as a spare corner. Peeling it changes lengths a
    // little, which is why there's another round.
    thinning.peel(edit grid, pins, squared_clearances)
    line = tracing.trace(grid, pins, squared_clearances)
  }
}

// Returns the dead ends to cut, outermost first. The tables here are by a dead end's outer node.
fn choose_cuts(line: Centerline, ratio: F64) -> List<DeadEnd> {
  candidates = dead_ends.find(line)
  var is_whisker = List.filled(line.nodes.size, false)
  for candidate in candidates {
    base = line.nodes[candidate.base]
    is_whisker[candidate.outer] =
      base.kind() == :junction and candidate.reach < least_reach(base, ratio)
  }

  // A whisker's twigs are whiskers too, however thin the shape is where they fork.
  spread_outward(edit is_whisker, candidates)

  // The shortest go first, and a node's last two branches are a line, which stays. So no cut
  // shortens the reach of what it hangs from, and a ragged line isn't eaten from its end.
  var branches_left = line.nodes.map(node => node.branches.size)
  var is_cut = List.filled(line.nodes.size, false)
  for candidate in candidates {
    if is_whisker[candidate.outer] and branches_left[candidate.base] > 2 {
      branches_left[candidate.base] -= 1
      is_cut[candidate.outer] = true
    }
  }

  spread_outward(edit is_cut, candidates)
  candidates.filter(candidate => is_cut[candidate.outer])
}

// Marks all that hangs from a marked node.
fn spread_outward(edit is_marked: [Bool], candidates: [DeadEnd]) {
  for candidate in reverse candidates {
    if is_marked[candidate.base] { is_marked[candidate.outer] = true }
  }
}

// How far a dead end has to reach from a junction in order to stay.
fn least_reach(junction: Node, ratio: F64) -> F64 { ratio * junction.point.width() }

// Empties a dead end's cells from its tip inward, and leaves its base.
fn cut_off(edit grid: Grid, pins: Grid, branch: Branch, dead_end: DeadEnd) {
  last = branch.points.size - 1
  for step in 0..last {
    point = branch.points[if branch.from == dead_end.outer { step } else { last - step }]
    remove_loose_end(edit grid, pins, grid.index_of(point.x, point.y))
  }
}

fn remove_loose_end(edit grid: Grid, pins: Grid, at: Int) {
  // Whatever chose the cut, only the unpinned last cell of a line can go.
  require grid.cells[at], not pins.cells[at], Neighborhood.of(grid, at).links().count_ones() == 1

  grid.cells[at] = false
}
