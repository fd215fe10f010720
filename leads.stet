// Leads the line from each pin straight in to the middle of the shape.
//
// Left to peeling, that line takes the steepest of eight steps each time. Where the shape's edge is
// slanted, that's always the same step, so the line strays farther and farther.

import ./grid { Grid }
import ./neighborhood { neighbors }
import ./tapers { taper_rise }
import ./terrain { Terrain }
import ./topology { keeps_pins }

// A straight way from a pin to a deeper cell. Both are positions.
internal data Lead { pin: Int, goal: Int }

// A lead is only held up to so many columns or rows from its goal. The grid's steps can put a goal
// beside the shape's middle, and holding it would pull the line there aside.
const goal_margin = 2

// Returns the leads of the pins that need one, and fills their cells in `held`, which starts with
// the pins.
internal fn hold(edit held: Grid, pins: Grid, terrain: Terrain) -> List<Lead> {
  claim keeps_pins(held, old held, old held)

  var leads = List<Lead>()
  for pin, is_pinned in pins.cells {
    if not is_pinned { continue }
    goal = goal_of(pin, held, terrain)
    if not terrain.is_shallower(pin, goal) { continue }
    way = terrain.segment(pin, goal)
    cells = way.cells_within(terrain.shape) else continue
    for cell in cells {
      if max((cell.x - way.to.x).abs(), (cell.y - way.to.y).abs()) >= goal_margin {
        held.set(cell.x, cell.y, true)
      }
    }

    leads.push(Lead { pin, goal })
  }

  leads
}

// Climbs from a pin for as long as the clearance rises faster than in a taper, give or take a cell.
// It also stops at another pin or lead, or many pins would each take the whole way.
fn goal_of(pin: Int, held: Grid, terrain: Terrain) -> Int {
  var at = pin, goal = pin
  loop {
    decreases Int.max_value() - terrain.squared_clearances[at]

    at = neighbors(at, terrain.shape.stride())
        .filter(next => terrain.squared_clearances[next] > terrain.squared_clearances[at])
        .max_by(next => excess(pin, next, terrain))
      else return goal
    if excess(pin, at, terrain) > excess(pin, goal, terrain) { goal = at }
    if held.cells[at] or excess(pin, at, terrain) < excess(pin, goal, terrain) - 1.0 { return goal }
  }
}

// How much more clearance a cell has than it would in a taper whose point is at the pin.
fn excess(pin: Int, at: Int, terrain: Terrain) -> F64 {
  terrain.clearance(at) - taper_rise * terrain.segment(pin, at).length()
}
