// Leads the line from each pin straight in to the middle of the shape.
//
// Left to peeling, that line takes the steepest of eight steps each time. Where the shape's edge is
// slanted, that's always the same step, so the line strays farther and farther.

import ./grid { Grid }
import ./neighborhood { Neighborhood, neighbors }
import ./segments { Segment }
import ./tapers { taper_rise }
import ./thinning { is_thin }
import ./topology { is_reduction, keeps_pins }

// A straight way from a pin to a deeper cell. Both are positions in the grid's cells.
data Lead { pin: Int, goal: Int }

// How many cells the grid's steps can move a middle or a corner from where it should be.
const margin = 2

// A lead starts at a narrow end of the shape if its pin and its goal have no more clearance than
// these.
const edge_clearance = 3.0
const narrow_clearance = 10.0

// Peels a shape as if its pins' leads were pinned too, unless it has none. What's left may still
// have spare cells.
internal fn peel_around(shape: Grid, pins: Grid, squared_clearances: [Int]) -> Grid {
  claim is_reduction(result, shape) and keeps_pins(result, shape, pins)
  claim if is_thin(shape, pins) { result == shape }

  terrain = Terrain { shape, squared_clearances }
  var lines = shape, held = pins
  leads = terrain.hold_leads(edit held, pins)
  if leads.is_empty() { return lines }
  thinning.peel(edit lines, held, squared_clearances)

  // A flat end has a whisker to each corner. In a narrow stroke, those would join the lead so near
  // the edge that they wouldn't count as short. Where nothing was peeled, they're the shape itself.
  for lead in leads {
    if Neighborhood.of(lines, lead.pin) == Neighborhood.of(shape, lead.pin) { continue }
    for at in terrain.corner_cells(lines, lead) {
      if not held.cells[at] { _ = topology.remove_if_simple(edit lines, at) }
    }
  }

  lines
}

type Terrain { shape: read Grid, squared_clearances: [Int] }

// Returns the leads of the pins that need one, and fills their cells in `held`. Each stops short of
// its goal, so that it doesn't pull the line there aside.
fn Terrain.hold_leads(self, edit held: Grid, pins: Grid) -> List<Lead> {
  claim keeps_pins(held, old held, old held)

  var leads = List<Lead>()
  for pin, is_pinned in pins.cells {
    if not is_pinned { continue }
    goal = @goal_of(pin, held)
    if not @is_shallower(pin, goal) { continue }
    way = @segment(pin, goal)
    cells = way.cells_within(@shape) else continue
    for cell in cells {
      if max((cell.x - way.to.x).abs(), (cell.y - way.to.y).abs()) >= margin {
        held.set(cell.x, cell.y, true)
      }
    }

    leads.push(Lead { pin, goal })
  }

  leads
}

// Climbs from a pin for as long as the clearance rises faster than in a taper, give or take a cell.
// It also stops at another pin or lead, or many pins would each take the whole way.
fn Terrain.goal_of(self, pin: Int, held: Grid) -> Int {
  var at = pin, goal = pin
  loop {
    decreases Int.max_value() - @squared_clearances[at]

    at = neighbors(at, @shape.stride())
        .filter(next => @squared_clearances[next] > @squared_clearances[at])
        .max_by(next => @excess(pin, next))
      else return goal
    if @excess(pin, at) > @excess(pin, goal) { goal = at }
    if held.cells[at] or @excess(pin, at) < @excess(pin, goal) - 1.0 { return goal }
  }
}

// Returns the cells of `lines` that are beside a lead, if it starts at a narrow end of the shape.
// Those that are farthest along the lines come first.
fn Terrain.corner_cells(self, lines: Grid, lead: Lead) -> List<Int> {
  if @clearance(lead.pin) > edge_clearance or @clearance(lead.goal) > narrow_clearance { return [] }
  var reached: List<Int> = [lead.pin], seen = Set.of([lead.pin])
  for done in 0..lines.cells.size {
    at = reached.get(done) else break
    for next in neighbors(at, lines.stride()) {
      if lines.cells[next] and @is_in_end(lead, next) and not seen.has(next) {
        seen.add(next)
        reached.push(next)
      }
    }
  }

  // That leaves out the shape's own middle, and a line that runs on beyond the pin.
  way = @segment(lead.pin, lead.goal)
  reached.reversed().filter(at => {
    cell = lines.cell_at(at)
    @is_shallower(at, lead.goal) and way.across(cell).abs() >= -way.along(cell)
  })
}

// Whether a cell is no farther from a lead's pin and goal than the corners of a flat end would be.
fn Terrain.is_in_end(self, lead: Lead, at: Int) -> Bool {
  half_width = @clearance(lead.goal)
  @segment(lead.pin, at).length() <= half_width + F64(margin)
    and @segment(lead.goal, at).length() <= half_width * 2.0.sqrt() + F64(margin)
}

// How much more clearance a cell has than it would in a taper whose point is at the pin.
fn Terrain.excess(self, pin: Int, at: Int) -> F64 {
  @clearance(at) - taper_rise * @segment(pin, at).length()
}

// Whether one cell has less clearance than another, by a whole cell or more.
fn Terrain.is_shallower(self, at: Int, other: Int) -> Bool {
  @clearance(at) + 1.0 <= @clearance(other)
}

fn Terrain.clearance(self, at: Int) -> F64 { F64(@squared_clearances[at]).sqrt() }

fn Terrain.segment(self, from: Int, to: Int) -> Segment {
  Segment { from: @shape.cell_at(from), to: @shape.cell_at(to) }
}
