// Straight segments between the centers of cells.

import ./grid { Cell }

// It's a single point if its ends are the same.
internal data Segment { from: Cell, to: Cell }

// How far a cell's center is from the nearest point of the segment.
internal fn Segment.distance_to(self, cell: Cell) -> F64 {
  // In each case, a distance such as 3 or 0.6 is rounded only once, so it equals a tolerance that's
  // written that way.
  along = @along(cell)
  if along <= 0 { return F64(squared_distance(cell, @from)).sqrt() }
  if along >= @squared_length() { return F64(squared_distance(cell, @to)).sqrt() }
  F64(@across(cell).abs()) / F64(@squared_length()).sqrt()
}

// A whole number that orders cells by their distance from the segment, so that rounding settles no
// tie. It's the squared distance, times the squared length if there is any.
internal fn Segment.remoteness(self, cell: Cell) -> i128 {
  if @from == @to { return squared_distance(cell, @from) }
  across = i128(@across(cell))
  beyond = i128(max(0, max(-@along(cell), @along(cell) - @squared_length())))
  across * across + beyond * beyond
}

// How far a cell is along the segment, and to one side of it, each times the segment's length.
fn Segment.along(self, cell: Cell) -> Int {
  (cell.x - @from.x) * (@to.x - @from.x) + (cell.y - @from.y) * (@to.y - @from.y)
}

fn Segment.across(self, cell: Cell) -> Int {
  (cell.x - @from.x) * (@to.y - @from.y) - (cell.y - @from.y) * (@to.x - @from.x)
}

fn Segment.squared_length(self) -> Int { squared_distance(@from, @to) }

fn squared_distance(a: Cell, b: Cell) -> Int {
  (a.x - b.x) * (a.x - b.x) + (a.y - b.y) * (a.y - b.y)
}
