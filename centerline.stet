// Thins a filled shape on a grid to a branching centerline with local widths.

pub module

import ./clearance
import ./grid
import ./pruning
import ./thinning
import ./topology
import ./tracing

pub type Cell = grid.Cell
pub type Grid = grid.Grid
pub type PictureError = grid.PictureError
pub type Centerline = tracing.Centerline
pub type Node = tracing.Node
pub type NodeKind = tracing.NodeKind
pub type Branch = tracing.Branch
pub type Point = tracing.Point

// A pin has to be on a filled cell, or the centerline couldn't both reach it and stay in the shape.
pub data PinOutsideShape { pin: Cell }

PinOutsideShape is Shown {
  fn text(self) -> Text { "the pin at ({@pin.x}, {@pin.y}) isn't on a filled cell" }
}

// How long a dead end has to be, as a multiple of the shape's width at the junction that it leaves.
pub type WhiskerRatio = F64 where it >= 0.0

// Returns a shape's centerline, which runs through each pin. A dead end is pruned if its farthest
// tip is less than `whisker_ratio` widths from its junction, unless it's the line's only way on. A
// ratio of 0 prunes nothing.
pub fn find(shape: Grid, pins: [Cell] = [], whisker_ratio: WhiskerRatio = 1.0) -> Centerline
    fails PinOutsideShape {
  claim fails == pins.any(pin => not shape.is_filled(pin.x, pin.y))
  claim if succeeds { lies_within(result.grid, shape) }
  claim if succeeds { topology.has_same_pieces_and_holes(result.grid, shape) }
  claim if succeeds { pins.all(pin => result.grid.is_filled(pin.x, pin.y)) }
  claim if succeeds { is_thinned(result.grid, pins) }

  pinned = pin_grid(shape, pins)
  squared_clearances = clearance.squared_clearances(shape)
  var lines = shape
  thinning.peel(edit lines, pinned, squared_clearances)
  pruning.prune(lines, pinned, squared_clearances, whisker_ratio)
}

// Thins a shape to lines that are one cell thick and run through each pin. Nothing is pruned.
pub fn thin(shape: Grid, pins: [Cell] = []) -> Grid fails PinOutsideShape {
  claim fails == pins.any(pin => not shape.is_filled(pin.x, pin.y))
  claim if succeeds { lies_within(result, shape) }
  claim if succeeds { topology.has_same_pieces_and_holes(result, shape) }
  claim if succeeds { pins.all(pin => result.is_filled(pin.x, pin.y)) }
  claim if succeeds { is_thinned(result, pins) }
  claim if succeeds and is_thinned(shape, pins) { result == shape }

  pinned = pin_grid(shape, pins)
  var lines = shape
  thinning.peel(edit lines, pinned, clearance.squared_clearances(shape))
  lines
}

spec fn lies_within(lines: Grid, shape: Grid) -> Bool {
  lines.width == shape.width and lines.height == shape.height and every y in 0..shape.height {
    every x in 0..shape.width {
      if lines.is_filled(x, y) { shape.is_filled(x, y) }
    }
  }
}

// Whether each filled cell is a pin, ends a line or holds something together.
spec fn is_thinned(lines: Grid, pins: [Cell]) -> Bool {
  every at in 0..lines.cells.size {
    if thinning.is_spare_at(lines, at) { has_pin_at(lines, pins, at) }
  }
}

spec fn has_pin_at(shape: Grid, pins: [Cell], at: Int) -> Bool {
  any pin in pins { (pin.y + 1) * shape.stride() + pin.x + 1 == at }
}

// Returns a grid of the shape's size in which just the pins are filled.
fn pin_grid(shape: Grid, pins: [Cell]) -> Grid fails PinOutsideShape {
  claim fails == pins.any(pin => not shape.is_filled(pin.x, pin.y))
  claim if succeeds {
    result.width == shape.width and result.height == shape.height
  }

  claim if succeeds {
    every at in 0..result.cells.size { result.cells[at] == has_pin_at(shape, pins, at) }
  }

  claim if succeeds { pins.all(pin => result.is_filled(pin.x, pin.y)) }

  var pinned = Grid.new(shape.width, shape.height)
  for pin in pins {
    if not shape.is_filled(pin.x, pin.y) { fail PinOutsideShape { pin } }
    pinned.set(pin.x, pin.y, true)
  }

  pinned
}
