// Peels a shape from the outside in, until its lines are one cell thick.

import ./grid { Grid }
import ./neighborhood { Neighborhood, neighbors }
import ./topology { is_reduction, keeps_pins }

// Empties spare cells until none is left, starting with those of the least depth. Cells that are
// filled in `pins` stay. The depths decide where the lines run, but nothing else depends on them.
internal fn peel(edit grid: Grid, pins: Grid, depths: [Int]) {
  claim is_reduction(grid, old grid) and keeps_pins(grid, old grid, pins)

  order = loose_cells_by_depth(grid, pins, depths)
  var front = Front { queue: [], is_resting: List.filled(grid.cells.size, false) }
  for position, at in order {
    invariant is_reduction(grid, old grid) and keeps_pins(grid, old grid, pins)
    invariant front.avoids(pins)

    front.queue.push(at)
    is_layer_complete = position + 1 == order.size or depths[order[position + 1]] != depths[at]
    if is_layer_complete { front.settle(edit grid, pins, depths) }
  }
}

// Returns the cells that are filled and not pinned, outermost first.
fn loose_cells_by_depth(grid: Grid, pins: Grid, depths: [Int]) -> List<Int> {
  claim are_unpinned(result, pins)

  var cells = List<Int>()
  for at, is_filled in grid.cells {
    if is_filled and not pins.cells[at] { cells.push(at) }
  }

  cells.sort_by_int(at => depths[at])
  cells
}

// The cells that peeling has reached.
type Front {
  // Cells that are due a look.
  queue: List<Int>,

  // Filled cells that have had their look, and get another only if a neighbor is emptied. Deeper
  // cells aren't resting, so that nothing wakes them before their turn.
  is_resting: List<Bool>,
}

spec fn Front.avoids(self, pins: Grid) -> Bool {
  are_unpinned(@queue, pins) and every at, is_resting in @is_resting {
    if is_resting { pins.cells.get(at) != true }
  }
}

spec fn are_unpinned(cells: [Int], pins: Grid) -> Bool {
  every at in cells { pins.cells.get(at) != true }
}

// Peels until none of the cells that have been reached is spare.
fn Front.settle(edit self, edit grid: Grid, pins: Grid, depths: [Int]) {
  proved require @avoids(pins)
  claim @avoids(pins) and is_reduction(grid, old grid) and keeps_pins(grid, old grid, pins)

  stride = grid.stride()
  while not @queue.is_empty() {
    invariant @avoids(pins) and is_reduction(grid, old grid) and keeps_pins(grid, old grid, pins)

    layer = replace(edit @queue, [])
    for at in layer { @is_resting[at] = grid.cells[at] }

    slopes = layer.filter(at => is_spare(grid, at) and has_deeper_neighbor(depths, at, stride))
    @remove_together(edit grid, pins, slopes)

    // What's left is on a ridge. Taking one side at a time leaves half of a ridge that's two cells
    // thick, where taking its cells in any order could eat all of it from one end.
    for side in [-stride, stride, -1, 1] {
      invariant @avoids(pins) and is_reduction(grid, old grid) and keeps_pins(grid, old grid, pins)

      exposed = layer.filter(at => is_spare(grid, at) and not grid.cells[at + side])
      @remove_together(edit grid, pins, exposed)
    }
  }
}

fn is_spare(grid: Grid, at: Int) -> Bool { grid.cells[at] and Neighborhood.of(grid, at).is_spare() }

fn has_deeper_neighbor(depths: [Int], at: Int, stride: Int) -> Bool {
  neighbors(at, stride).any(neighbor => depths[neighbor] > depths[at])
}

// Empties cells that were all spare a moment ago. One that has come to hold something together
// stays. One that has merely become a tip goes, or the last cell of each layer would grow a
// whisker.
fn Front.remove_together(edit self, edit grid: Grid, pins: Grid, cells: [Int]) {
  proved require @avoids(pins) and are_unpinned(cells, pins)
  claim @avoids(pins) and is_reduction(grid, old grid) and keeps_pins(grid, old grid, pins)

  for at in cells {
    invariant @avoids(pins) and is_reduction(grid, old grid) and keeps_pins(grid, old grid, pins)

    if topology.remove_if_simple(edit grid, at) {
      @is_resting[at] = false
      @wake_neighbors(at, grid.stride())
    }
  }
}

fn Front.wake_neighbors(edit self, at: Int, stride: Int) {
  claim every pins: Grid {
    if (old self).avoids(pins) { @avoids(pins) }
  }

  for neighbor in neighbors(at, stride) {
    if @is_resting[neighbor] {
      @is_resting[neighbor] = false
      @queue.push(neighbor)
    }
  }
}
