// Removes the whiskers to the corners beside a pin at a narrow end of the shape. This is part of
// thinning, and is the only place outside pruning where whiskers are cut.
//
// A flat end has a whisker to each corner. In a narrow stroke, those would join the pin's lead so
// near the edge that pruning wouldn't count them as short.

import ./grid { Grid }
import ./leads { Lead }
import ./neighborhood { Neighborhood, neighbors }
import ./terrain { Terrain }
import ./topology { is_reduction, keeps_pins }

// These two limits are found by trial. On generated bars, pruning left whiskers to corners only for
// a pin that's up to two cells in from the edge, and so has up to this clearance.
const most_pin_clearance = 3.0

// It left them in bars of up to about 12 wide. This goes up to about 20, to have room to spare.
const most_goal_clearance = 10.0

// How many cells the grid's steps can move a corner from where it should be.
const corner_margin = 2.0

// `lines` has been peeled around the cells of `held`, which stay.
internal fn remove(edit lines: Grid, held: Grid, lead: Lead, terrain: Terrain) {
  claim is_reduction(lines, old lines) and keeps_pins(lines, old lines, held)
  claim if old lines == terrain.shape { lines == old lines }

  if not is_at_narrow_end(lead, terrain) { return }

  // Where nothing was peeled, what looks like a whisker is the shape itself.
  if Neighborhood.of(lines, lead.pin) == Neighborhood.of(terrain.shape, lead.pin) { return }

  // From the tips inward, since a cell can only go once it holds nothing to the rest of the line.
  for at in reverse cells_of_end(lines, lead, terrain) {
    if not held.cells[at] and is_beside(lead, at, terrain) {
      _ = topology.remove_if_simple(edit lines, at)
    }
  }
}

fn is_at_narrow_end(lead: Lead, terrain: Terrain) -> Bool {
  terrain.clearance(lead.pin) <= most_pin_clearance
    and terrain.clearance(lead.goal) <= most_goal_clearance
}

// Returns a lead's pin, and the cells that `lines` joins to it without leaving its end of the
// shape. Those that are nearest along the lines come first.
fn cells_of_end(lines: Grid, lead: Lead, terrain: Terrain) -> List<Int> {
  var reached: List<Int> = [lead.pin], seen = Set.of([lead.pin])
  for done in 0..lines.cells.size {
    at = reached.get(done) else break
    for next in neighbors(at, lines.stride()) {
      if lines.cells[next] and is_in_end(lead, next, terrain) and not seen.has(next) {
        seen.add(next)
        reached.push(next)
      }
    }
  }

  reached
}

// Whether a cell is no farther from a lead's pin and goal than the corners of a flat end would be.
fn is_in_end(lead: Lead, at: Int, terrain: Terrain) -> Bool {
  half_width = terrain.clearance(lead.goal)
  terrain.segment(lead.pin, at).length() <= half_width + corner_margin
    and terrain.segment(lead.goal, at).length() <= half_width * 2.0.sqrt() + corner_margin
}

// Whether a cell is neither on the shape's own middle, which is as deep as the goal, nor on a line
// that runs on behind the pin, within 45 degrees of straight back.
fn is_beside(lead: Lead, at: Int, terrain: Terrain) -> Bool {
  (way, cell) = (terrain.segment(lead.pin, lead.goal), terrain.shape.cell_at(at))
  terrain.is_shallower(at, lead.goal) and way.across(cell).abs() >= -way.along(cell)
}
