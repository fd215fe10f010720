// Straight segments between the centers of cells.

import ./grid { Cell, Grid }
import ./simplifying_rules { has_toward, is_within, lies_in, passes_through }

// It's a single point if its ends are the same.
internal data Segment { from: Cell, to: Cell }

// How far a cell's center is from the nearest point of the segment.
fn Segment.distance_to(self, cell: Cell) -> F64 {
  // In each case, a distance such as 3 or 0.6 is rounded only once, so it equals a tolerance that's
  // written that way.
  along = @along(cell)
  if along <= 0 { return F64(squared_distance(cell, @from)).sqrt() }
  if along >= @squared_length() { return F64(squared_distance(cell, @to)).sqrt() }
  F64(@across(cell).abs()) / F64(@squared_length()).sqrt()
}

internal fn Segment.is_near(self, cell: Cell, tolerance: F64) -> Bool {
  claim result == is_within(cell, @from, @to, tolerance)

  @distance_to(cell) <= tolerance
}

// A whole number that orders cells by their distance from the segment, so that rounding settles no
// tie. It's the squared distance, times the squared length if there is any.
internal fn Segment.remoteness(self, cell: Cell) -> i128 {
  if @from == @to { return squared_distance(cell, @from) }
  across = i128(@across(cell))
  beyond = i128(max(0, max(-@along(cell), @along(cell) - @squared_length())))
  across * across + beyond * beyond
}

// Whether two segments have a place in common, other than an end of both.
internal fn Segment.meets(self, other: Segment) -> Bool {
  (@parts_ends_of(other) and other.parts_ends_of(self))
    or @has_inside(other.from)
    or @has_inside(other.to)
    or other.has_inside(@from)
    or other.has_inside(@to)
    or (@from == other.from and @to == other.to)
    or (@from == other.to and @to == other.from)
}

// Whether another segment has an end on each side of this one's line.
fn Segment.parts_ends_of(self, other: Segment) -> Bool {
  @across(other.from).sign() * @across(other.to).sign() < 0
}

fn Segment.has_inside(self, cell: Cell) -> Bool {
  @across(cell) == 0 and 0 < @along(cell) < @squared_length()
}

// The cells that the segment passes through, in order, including both ends, or none if one of them
// is empty.
internal fn Segment.cells_within(self, shape: Grid) -> List<Cell>? {
  claim if result is not none { lies_in(shape, @from, @to) }

  var cells = List<Cell>(), walk = CellWalk.along(self)
  loop {
    decreases walk.steps_left()
    invariant walk.is_on_its_segment()
    invariant every offset: Cell {
      if walk.has_left(offset) { has_toward(shape, @from, @to, offset) }
    }

    cell = walk.cell()
    if not shape.is_filled(cell.x, cell.y) { return none }
    cells.push(cell)
    if walk.is_at_end() { return cells }
    walk.step()
  }
}

// How far a cell is along the segment, times the segment's length.
internal fn Segment.along(self, cell: Cell) -> Int {
  (cell.x - @from.x) * (@to.x - @from.x) + (cell.y - @from.y) * (@to.y - @from.y)
}

// How far a cell is to the left of the segment's line, times the segment's length.
internal fn Segment.across(self, cell: Cell) -> Int {
  (cell.x - @from.x) * (@to.y - @from.y) - (cell.y - @from.y) * (@to.x - @from.x)
}

internal fn Segment.length(self) -> F64 { F64(@squared_length()).sqrt() }

fn Segment.squared_length(self) -> Int { squared_distance(@from, @to) }

fn squared_distance(a: Cell, b: Cell) -> Int {
  (a.x - b.x) * (a.x - b.x) + (a.y - b.y) * (a.y - b.y)
}

// Goes through the cells that a segment passes through, from its start to its end. Touching a
// corner isn't passing through. Its methods are inline because they're the inner loop of bridging.
internal type CellWalk {
  from: Cell,

  // How far the end is, and whether that's toward higher (1) or lower (-1) coordinates.
  columns: Int,
  rows: Int,
  right: Int,
  down: Int,

  columns_crossed: Int = 0,
  rows_crossed: Int = 0,
}

internal inline fn CellWalk.along(segment: Segment) -> CellWalk {
  (dx, dy) = (segment.to.x - segment.from.x, segment.to.y - segment.from.y)
  CellWalk {
    from: segment.from,
    columns: dx.abs(),
    rows: dy.abs(),
    right: dx.sign(),
    down: dy.sign(),
  }
}

internal inline fn CellWalk.cell(self) -> Cell {
  Cell { x: @from.x + @right * @columns_crossed, y: @from.y + @down * @rows_crossed }
}

internal inline fn CellWalk.is_at_end(self) -> Bool {
  @columns_crossed >= @columns and @rows_crossed >= @rows
}

internal inline fn CellWalk.step(edit self) {
  // How far along the segment it next enters a column, and a row, in units of 1 / (2 * columns *
  // rows) of its length. If they're equal, it goes through a corner.
  next_column = (2 * @columns_crossed + 1) * @rows
  next_row = (2 * @rows_crossed + 1) * @columns
  @columns_crossed += Int(next_column <= next_row)
  @rows_crossed += Int(next_row <= next_column)
}

internal spec fn CellWalk.is_on_its_segment(self) -> Bool {
  0 <= @columns_crossed <= @columns and 0 <= @rows_crossed <= @rows
}

internal spec fn CellWalk.steps_left(self) -> Int {
  @columns - @columns_crossed + @rows - @rows_crossed
}

// Whether the walk has been through the cell that's so many columns and rows from its start.
spec fn CellWalk.has_left(self, offset: Cell) -> Bool {
  passes_through(@columns, @rows, offset)
    and (offset.x < @columns_crossed or offset.y < @rows_crossed)
}
