// Peels a shape from the outside in, until its lines are one cell thick.

import ./grid { Grid }
import ./neighborhood { Neighborhood, around, neighbors }
import ./tapers
import ./topology { is_reduction, keeps_pins }

// Empties spare cells until none is left, starting with the shallowest, which are those with the
// least clearance. Cells that are filled in `pins` stay. The clearances are those of the shape that
// the grid came from. They decide where the lines run, but nothing else depends on them.
internal fn peel(edit grid: Grid, pins: Grid, squared_clearances: [Int]) {
  claim is_reduction(grid, old grid) and keeps_pins(grid, old grid, pins)
  claim is_thin(grid, pins) and grid.area() <= (old grid).area()
  claim if is_thin(old grid, pins) { grid == old grid }

  order = loose_cells_by_clearance(grid, pins, squared_clearances)
  var front = Front { queue: [], is_resting: List.filled(grid.cells.size, false) }
  for index, at in order {
    invariant front.avoids(pins) and front.is_settled(grid)
    invariant front.is_resting.size == grid.cells.size
    invariant index < order.size or front.queue.is_empty()
    invariant every cell in 0..grid.cells.size {
      if grid.cells[cell] and not is_pinned(pins, cell) {
        front.has(cell) or order[index..].has(cell)
      }
    }

    front.queue.push(at)
    is_layer_complete =
      index + 1 == order.size or squared_clearances[order[index + 1]] != squared_clearances[at]
    if is_layer_complete { front.settle(edit grid, pins, squared_clearances) }
  }
}

// Whether there's nothing left to peel: every spare cell is pinned.
internal spec fn is_thin(grid: Grid, pins: Grid) -> Bool {
  every at in 0..grid.cells.size {
    if is_spare_at(grid, at) { is_pinned(pins, at) }
  }
}

internal spec fn is_spare_at(grid: Grid, at: Int) -> Bool {
  grid.cells.get(at) == true and around(grid.cells, grid.stride(), at).is_spare()
}

spec fn is_pinned(pins: Grid, at: Int) -> Bool { pins.cells.get(at) == true }

// Returns the cells that are filled and not pinned, outermost first.
fn loose_cells_by_clearance(grid: Grid, pins: Grid, squared_clearances: [Int]) -> List<Int> {
  claim are_unpinned(result, pins)
  claim every at in 0..grid.cells.size {
    if grid.cells[at] and not is_pinned(pins, at) { result.has(at) }
  }

  var cells = List<Int>()
  for at, is_filled in grid.cells {
    if is_filled and not pins.cells[at] { cells.push(at) }
  }

  cells.sort_by_int(at => squared_clearances[at])
  cells
}

// The cells that peeling has reached.
type Front {
  // Cells that are due a look.
  queue: List<Int>,

  // Filled cells that have had their look, and get another only if a neighbor is emptied. Deeper
  // cells aren't resting, so that nothing wakes them before their turn.
  is_resting: List<Bool>,
}

// Peels until none of the cells that have been reached is spare.
fn Front.settle(edit self, edit grid: Grid, pins: Grid, squared_clearances: [Int]) {
  proved require @avoids(pins) and @is_settled(grid)
  claim is_progress(grid, old grid, pins)
  claim @avoids(pins) and @is_settled(grid) and @queue.is_empty() and @loses_none_of(old self, grid)

  while not @queue.is_empty() {
    decreases (grid.area(), @queue.size)

    @peel_layer(edit grid, pins, squared_clearances)
  }
}

// Gives each cell in the queue its look, and queues those that are woken meanwhile.
fn Front.peel_layer(edit self, edit grid: Grid, pins: Grid, squared_clearances: [Int]) {
  proved require @avoids(pins) and @is_settled(grid)
  claim is_progress(grid, old grid, pins)
  claim @avoids(pins) and @is_settled(grid) and @loses_none_of(old self, grid)
  claim @queue.is_empty() or grid.area() < (old grid).area()

  stride = grid.stride()
  layer = replace(edit @queue, [])
  for done, at in layer {
    invariant @queue.is_empty() and @is_resting.size == (old self).is_resting.size
    invariant every cell in 0..@is_resting.size {
      @is_resting[cell]
        == if layer[..done].has(cell) {
          grid.cells.get(cell) == true
        } else {
          (old self).is_resting[cell]
        }
    }

    @is_resting[at] = grid.cells[at]
  }

  slopes =
    layer.filter(at => is_spare(grid, at) and has_deeper_neighbor(squared_clearances, at, stride))
  @remove_together(edit grid, pins, squared_clearances, slopes)

  // What's left is on a ridge. Taking one side at a time leaves half of a ridge that's two cells
  // thick, where taking its cells in any order could eat all of it from one end.
  sides = [-stride, stride, -1, 1]
  for done, side in sides {
    invariant is_progress(grid, old grid, pins)
    invariant @avoids(pins) and @loses_none_of(old self, grid)
    invariant @queue.is_empty() or grid.area() < (old grid).area()
    invariant every at in 0..@is_resting.size {
      if @is_resting[at] and is_spare_at(grid, at) {
        layer.has(at) and every i in 0..done { grid.cells.get(at + sides[i]) == true }
      }
    }

    exposed = layer.filter(at => is_spare(grid, at) and not grid.cells[at + side])
    @remove_together(edit grid, pins, squared_clearances, exposed)
  }
}

fn is_spare(grid: Grid, at: Int) -> Bool {
  claim result == is_spare_at(grid, at)

  grid.cells[at] and Neighborhood.of(grid, at).is_spare()
}

fn has_deeper_neighbor(squared_clearances: [Int], at: Int, stride: Int) -> Bool {
  neighbors(at, stride).any(neighbor => squared_clearances[neighbor] > squared_clearances[at])
}

// Empties cells that were all spare a moment ago. One that has come to hold something together
// stays. One that has merely become a tip goes, or the last cell of each layer would grow a
// whisker. The end of a taper is the exception.
fn Front.remove_together(
  edit self,
  edit grid: Grid,
  pins: Grid,
  squared_clearances: [Int],
  cells: [Int],
) {
  proved require @avoids(pins) and are_unpinned(cells, pins)
  proved require every at in cells { is_spare_at(grid, at) }
  claim is_progress(grid, old grid, pins)
  claim @avoids(pins) and @loses_none_of(old self, grid)
  claim @rests_undisturbed(old self, grid, old grid)
  claim every at in cells { not @rests_at(at) }
  claim @queue.size == (old self).queue.size or grid.area() < (old grid).area()

  for at in cells {
    // Emptying a cell wakes its neighbors, so none that still rests has seen a change.
    invariant @rests_undisturbed(old self, grid, old grid)

    chosen = cell_to_empty(grid, pins, squared_clearances, at) else continue
    if topology.remove_if_simple(edit grid, chosen) {
      @is_resting[chosen] = false
      @wake_neighbors(chosen, grid.stride())
    }
  }
}

// Returns the cell itself, unless it ends a taper. Then it stays if it has become a tip, and
// otherwise its shallower neighbor goes out of turn, to make it one.
fn cell_to_empty(grid: Grid, pins: Grid, squared_clearances: [Int], at: Int) -> Int? {
  claim match result {
    none => not is_spare_at(grid, at)
    some(cell) => cell == at
      or (neighbors(cell, grid.stride()).has(at)
        and is_spare_at(grid, cell)
        and not is_pinned(pins, cell))
  }

  if not tapers.is_narrow_end(grid, squared_clearances, at) { return at }
  if not is_spare(grid, at) { return none }

  // Corners come first, so that in a tie the line runs straight on.
  [nw, n, ne, w, e, sw, s, se] = neighbors(at, grid.stride())
  shallower = [nw, ne, sw, se, n, w, e, s]
      .filter(cell => grid.cells[cell])
      .min_by(cell => squared_clearances[cell])
    else panic("a spare cell has neighbors")

  if is_spare(grid, shallower) and not pins.cells[shallower] { shallower } else { at }
}

fn Front.wake_neighbors(edit self, at: Int, stride: Int) {
  claim @is_resting.size == (old self).is_resting.size
  claim every cell: Int { @has(cell) == (old self).has(cell) }
  claim every cell: Int {
    if @rests_at(cell) {
      (old self).rests_at(cell) and not neighbors(at, stride).has(cell)
    }
  }

  for neighbor in neighbors(at, stride) {
    if @is_resting[neighbor] {
      @is_resting[neighbor] = false
      @queue.push(neighbor)
    }
  }
}

// The terms of the proofs above.

// What every step of peeling keeps true between the grid before it and the grid after.
spec fn is_progress(after: Grid, before: Grid, pins: Grid) -> Bool {
  is_reduction(after, before)
    and keeps_pins(after, before, pins)
    and after.area() <= before.area()
    and (after == before or not is_thin(before, pins))
}

spec fn are_unpinned(cells: [Int], pins: Grid) -> Bool {
  every at in cells { not is_pinned(pins, at) }
}

spec fn Front.rests_at(self, at: Int) -> Bool { @is_resting.get(at) == true }

spec fn Front.has(self, at: Int) -> Bool { @rests_at(at) or @queue.has(at) }

spec fn Front.avoids(self, pins: Grid) -> Bool {
  every at: Int {
    if @has(at) { not is_pinned(pins, at) }
  }
}

spec fn Front.is_settled(self, grid: Grid) -> Bool {
  every at in 0..@is_resting.size {
    if @is_resting[at] { not is_spare_at(grid, at) }
  }
}

// A cell leaves the front only by being emptied.
spec fn Front.loses_none_of(self, earlier: Front, grid: Grid) -> Bool {
  @is_resting.size == earlier.is_resting.size and every at in 0..grid.cells.size {
    if grid.cells[at] and earlier.has(at) { @has(at) }
  }
}

// A cell that's resting has rested all along, and nothing next to it has changed.
spec fn Front.rests_undisturbed(self, earlier: Front, grid: Grid, before: Grid) -> Bool {
  every at in 0..@is_resting.size {
    if @is_resting[at] {
      earlier.rests_at(at)
        and grid.cells.get(at) == before.cells.get(at)
        and around(grid.cells, grid.stride(), at) == around(before.cells, before.stride(), at)
    }
  }
}
