// Keeps a line in a taper: a stretch of the shape that widens slowly.
//
// Peeling leaves a line behind only once a cell has become its tip. Where a taper's middle runs
// between cells, that may never happen. Its outermost cell always has two deeper neighbors, so it's
// spare, and so is the next, until the whole taper is gone.

import ./grid { Grid }
import ./neighborhood { neighbors }

// The most clearance that a taper gains for each cell of its length. A line out of a corner of 60
// degrees gains this, and one out of a right angle gains 0.71.
internal const taper_rise = 0.5

// How many cells a rise is measured over. Over fewer, the grid's steps make right angles pass.
const span = 4

// Whether a cell is the last that's left of a taper, where that's one or two cells thick.
internal fn is_narrow_end(grid: Grid, squared_clearances: [Int], at: Int) -> Bool {
  (depth, around) = (squared_clearances[at], neighbors(at, grid.stride()))

  // A shallower cell's span might reach outside the grid.
  depth >= span * span
    and around.count(cell => grid.cells[cell]) <= 2
    and around.all(cell => not grid.cells[cell] or squared_clearances[cell] >= depth)
    and rises_slowly(squared_clearances, at, grid.stride())
}

// Whether the clearance keeps rising for a whole span from a cell, but no faster than in a taper.
fn rises_slowly(squared_clearances: [Int], at: Int, stride: Int) -> Bool {
  // The deepest cell within a span, and the nearest one if there's a tie.
  var deepest = 0, across = 0, down = 0
  for dy in -span..=span {
    for dx in -span..=span {
      depth = squared_clearances[at + dy * stride + dx]
      is_nearer = dx * dx + dy * dy < across * across + down * down
      if depth > deepest or (depth == deepest and is_nearer) {
        (deepest, across, down) = (depth, dx, dy)
      }
    }
  }

  rise = F64(deepest).sqrt() - F64(squared_clearances[at]).sqrt()
  max(across.abs(), down.abs()) == span and rise <= taper_rise * F64(across).hypot(F64(down))
}
