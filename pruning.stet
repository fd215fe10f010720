// Cuts off the cells that whiskers.stet and hooks.stet choose, and checks each as it goes.

import ./graph { Centerline, Point }
import ./graph_rules { draws_its_grid, marks_pins, takes_clearances_from }
import ./grid { Grid }
import ./hooks
import ./neighborhood { Neighborhood }
import ./slender_runs { Anchors }
import ./thinning
import ./topology { is_reduction, keeps_pins }
import ./tracing
import ./whiskers

// Traces thinned lines and prunes them, until they're both thin and free of whiskers.
internal fn prune(
  take lines: Grid,
  pins: Grid,
  squared_clearances: [Int],
  ratio: F64,
) -> Centerline {
  claim is_reduction(result.grid, old lines) and keeps_pins(result.grid, old lines, pins)
  claim if thinning.is_thin(old lines, pins) { thinning.is_thin(result.grid, pins) }
  claim draws_its_grid(result) and marks_pins(result, pins)
  claim takes_clearances_from(result, squared_clearances)

  var line = tracing.trace(lines, pins, squared_clearances), are_hooks_trimmed = false
  var anchors = Anchors.of(line, ratio)
  loop {
    decreases line.grid.area()
    invariant is_reduction(line.grid, old lines) and keeps_pins(line.grid, old lines, pins)

    // Where a line ends is only known once its whiskers are gone, so hooks come after them. They
    // come just once, since a trimmed end can be cut in favor of a side branch, which is then the
    // end. Trimming that too could eat the whole line.
    var cut = whiskers.points_to_cut(line, ratio, anchors)
    if cut.is_empty() and not are_hooks_trimmed {
      cut = hooks.points_to_cut(line, ratio, anchors)
      are_hooks_trimmed = true
    }

    if cut.is_empty() { return line }

    var grid = take line.grid
    remove_loose_ends(edit grid, pins, cut)

    // A junction that has lost a branch may be left as a spare corner. Peeling it changes lengths a
    // little, which is why there's another round.
    thinning.peel(edit grid, pins, squared_clearances)
    anchors.move_onto(grid)
    line = tracing.trace(grid, pins, squared_clearances)
  }
}

// Whatever chose the points, each can only go as the unpinned last cell of a line.
fn remove_loose_ends(edit grid: Grid, pins: Grid, points: [Point]) {
  claim is_reduction(grid, old grid) and keeps_pins(grid, old grid, pins)
  claim grid.area() == (old grid).area() - points.size

  for point in points {
    at = grid.position_of(point.x, point.y)
    is_loose_end = Neighborhood.of(grid, at).links().count_ones() == 1 and not pins.cells[at]
    if not (is_loose_end and topology.remove_if_simple(edit grid, at)) {
      panic("pruning chose a cell that isn't a loose end")
    }
  }
}
