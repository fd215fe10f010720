// Thins a filled shape on a grid to a branching centerline with local widths.

pub module

part proofs/points

import ./cleaning
import ./cleaning_rules { are_whole_pieces, is_misplaced, reports_every_change }
import ./clearance
import ./corner_whiskers
import ./graph
import ./graph_rules { draws_its_grid, is_measured, is_on, marks_pins, spot, takes_clearances_from }
import ./grid
import ./leads
import ./pruning
import ./simplifying
import ./terrain { Terrain }
import ./thinning
import ./topology

pub type Cell = grid.Cell
pub type Grid = grid.Grid
pub type PictureError = grid.PictureError
pub type Centerline = graph.Centerline
pub type Node = graph.Node
pub type NodeKind = graph.NodeKind
pub type Branch = graph.Branch
pub type Point = graph.Point
pub type Cleaned = cleaning.Cleaned
pub type CleaningReport = cleaning.CleaningReport

// A pin has to be on a filled cell, or the centerline couldn't both reach it and stay in the shape.
pub data PinOutsideShape { pin: Cell }

PinOutsideShape is Shown {
  fn text(self) -> Text { "the pin at ({@pin.x}, {@pin.y}) isn't on a filled cell" }
}

// A mark says that an empty cell has to stay empty, so it can't be filled or outside the grid.
pub data MisplacedMark { mark: Cell }

MisplacedMark is Shown {
  fn text(self) -> Text {
    "the mark at ({@mark.x}, {@mark.y}) isn't on an empty cell of the grid"
  }
}

// How long a dead end has to be, as a multiple of the shape's width at the junction that it leaves.
pub type WhiskerRatio = F64 where it >= 0.0

// How far, in cells, a point that's dropped from a branch may be from the segment that replaces it.
pub type Tolerance = F64 where it >= 0.0

// Returns a shape's centerline, which runs through each pin. A dead end is pruned if its farthest
// tip is less than `whisker_ratio` widths from its junction, unless it's the line's only way on,
// or has a run that's ten times that many of its own widths long. A ratio of 0 prunes nothing.
//
// Each branch then drops points that are within `tolerance` of a straight segment, where that
// segment stays in the shape and clear of the others. A tolerance of 0 keeps a point for every
// cell.
pub fn find(
  shape: Grid,
  pins: [Cell] = [],
  whisker_ratio: WhiskerRatio = 1.0,
  tolerance: Tolerance = 0.0,
) -> Centerline fails PinOutsideShape {
  claim terminates
  claim fails == pins.any(pin => not shape.is_filled(pin.x, pin.y))
  claim if succeeds { lies_within(result.grid, shape) }
  claim if succeeds { topology.has_same_pieces_and_holes(result.grid, shape) }
  claim if succeeds { pins.all(pin => result.grid.is_filled(pin.x, pin.y)) }
  claim if succeeds { is_thinned(result.grid, pins) }
  claim if succeeds and thin(shape, pins) returns whole {
    lies_within(result.grid, whole) and topology.lacks_only_dead_ends(result.grid, whole)
  }

  claim if succeeds and tolerance == 0.0 { draws_its_grid(result) }
  claim if succeeds { graph_rules.has_pieces_of(result, shape) }
  claim if succeeds { has_true_clearances(result, shape) }
  claim if succeeds { has_pinned_nodes(result, pins) }

  check_pins(shape, pins)
  pinned = shape.with_just(pins)
  squared_clearances = clearance.squared_clearances(shape)
  lines = peeled(shape, pinned, squared_clearances)
  spec unpruned = lines
  var line = pruning.prune(lines, pinned, squared_clearances, whisker_ratio)
  proof topology.reduction_lacks_only_dead_ends(line.grid, unpruned)
  proof graph_rules.graph_has_its_grids_pieces(line)
  proof clearances_are_true(line, shape, squared_clearances)
  proof pins_are_nodes(line, shape, pins, pinned)
  if tolerance > 0.0 { simplifying.simplify(edit line, shape, tolerance) }
  line
}

// Thins a shape to lines that are one cell thick and run through each pin. Nothing is pruned.
pub fn thin(shape: Grid, pins: [Cell] = []) -> Grid fails PinOutsideShape {
  claim terminates
  claim fails == pins.any(pin => not shape.is_filled(pin.x, pin.y))
  claim if succeeds { lies_within(result, shape) }
  claim if succeeds { topology.has_same_pieces_and_holes(result, shape) }
  claim if succeeds { pins.all(pin => result.is_filled(pin.x, pin.y)) }
  claim if succeeds { is_thinned(result, pins) }
  claim if succeeds and is_thinned(shape, pins) { result == shape }

  check_pins(shape, pins)
  peeled(shape, shape.with_just(pins), clearance.squared_clearances(shape))
}

// A number of cells. 0 turns its step of cleaning off.
pub type CleaningLimit = Int where it >= 0

// Cleans a scan, for `find` or `thin`, and reports what it changed. In this order, it:
// 1. drops specks, which are pieces with no pin and at most `speck_limit` cells
// 2. bridges gaps between pieces that have at most `gap_limit` columns and rows between them
// 3. fills pinholes, which are holes with no mark, no piece inside and at most `pinhole_limit`
//    cells
//
// If that leaves a new gap, the last two steps repeat. Marks are empty cells that have to stay
// empty. Each pin has to be filled in the result.
pub fn clean(
  scan: Grid,
  speck_limit: CleaningLimit = 0,
  gap_limit: CleaningLimit = 0,
  pinhole_limit: CleaningLimit = 0,
  pins: [Cell] = [],
  marks: [Cell] = [],
) -> Cleaned fails MisplacedMark | PinOutsideShape {
  claim terminates
  claim match marks.first_where(mark => is_misplaced(mark, scan)) {
    some(first) => fails MisplacedMark { mark } and mark == first
    none =>
      succeeds or (fails PinOutsideShape { pin } and pins.has(pin) and not scan.has(pin.x, pin.y))
  }

  claim if succeeds { pins.all(pin => result.grid.is_filled(pin.x, pin.y)) }
  claim if succeeds { marks.all(mark => not result.grid.is_filled(mark.x, mark.y)) }
  claim if succeeds { reports_every_change(result, scan) }
  claim if succeeds {
    every speck in result.report.specks {
      0 < speck.size <= speck_limit
        and are_whole_pieces(speck, scan)
        and not pins.any(pin => speck.has(pin))
    }
  }

  claim if succeeds {
    every hole in result.report.pinholes { 0 < hole.size <= pinhole_limit }
  }

  claim if succeeds and gap_limit == 0 { result.report.bridges.is_empty() }

  if marks.first_where(mark => not scan.contains(mark) or scan.is_filled(mark.x, mark.y))
      is some(mark) {
    fail MisplacedMark { mark }
  }

  cleaned = cleaning.clean(
    scan,
    speck_limit,
    gap_limit,
    pinhole_limit,
    scan.with_just(pins),
    scan.with_just(marks),
  )
  check_pins(cleaned.grid, pins)
  cleaned
}

fn check_pins(shape: Grid, pins: [Cell]) fails PinOutsideShape {
  claim fails == pins.any(pin => not shape.is_filled(pin.x, pin.y))

  if pins.first_where(pin => not shape.is_filled(pin.x, pin.y)) is some(pin) {
    fail PinOutsideShape { pin }
  }
}

fn peeled(shape: Grid, pinned: Grid, squared_clearances: [Int]) -> Grid {
  var lines = peeled_around_leads(shape, pinned, squared_clearances)

  // A lead is held with a spare cell at each stair, and a whisker may leave the corner that it hung
  // from. So this peels again, holding only the pins. Without any leads, it does all the peeling.
  thinning.peel(edit lines, pinned, squared_clearances)
  lines
}

// Peels a shape as if its pins' leads were pinned too, and removes the whiskers to the corners
// beside those pins. If no pin needs a lead, it returns the shape.
fn peeled_around_leads(shape: Grid, pinned: Grid, squared_clearances: [Int]) -> Grid {
  claim topology.is_reduction(result, shape) and topology.keeps_pins(result, shape, pinned)
  claim if thinning.is_thin(shape, pinned) { result == shape }

  terrain = Terrain { shape, squared_clearances }
  var lines = shape, held = pinned
  pin_leads = leads.hold(edit held, pinned, terrain)
  if pin_leads.is_empty() { return lines }

  thinning.peel(edit lines, held, squared_clearances)
  for lead in pin_leads { corner_whiskers.remove(edit lines, held, lead, terrain) }
  lines
}

spec fn lies_within(lines: Grid, shape: Grid) -> Bool {
  lines.width == shape.width and lines.height == shape.height and every y in 0..shape.height {
    every x in 0..shape.width {
      if lines.is_filled(x, y) { shape.is_filled(x, y) }
    }
  }
}

spec fn has_true_clearances(line: Centerline, shape: Grid) -> Bool {
  (every node in line.nodes { has_true_clearance(node.point, shape) })
    and every branch in line.branches {
      every point in branch.points { has_true_clearance(point, shape) }
    }
}

spec fn has_true_clearance(point: Point, shape: Grid) -> Bool {
  shape.has(point.x, point.y) and any squared: Int {
    clearance.is_squared_clearance(shape, point.x, point.y, squared)
      and graph_rules.is_root(point.clearance, squared)
  }
}

// Whether each pin is a node, and just those nodes say that they're pinned.
spec fn has_pinned_nodes(line: Centerline, pins: [Cell]) -> Bool {
  (every pin in pins {
    any node in line.nodes { node.point.cell() == pin }
  }) and every node in line.nodes { node.is_pinned == pins.has(node.point.cell()) }
}

// Whether each filled cell is a pin, ends a line or holds something together.
spec fn is_thinned(lines: Grid, pins: [Cell]) -> Bool {
  every at in 0..lines.cells.size {
    if thinning.is_spare_at(lines, at) { has_pin_at(lines, pins, at) }
  }
}

spec fn has_pin_at(shape: Grid, pins: [Cell], at: Int) -> Bool {
  any pin in pins { (pin.y + 1) * shape.stride() + pin.x + 1 == at }
}
