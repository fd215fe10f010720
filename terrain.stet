// A shape with its clearances, for measuring from one position in it to another.

import ./grid { Grid }
import ./segments { Segment }

internal data Terrain { shape: read Grid, squared_clearances: [Int] }

internal fn Terrain.clearance(self, at: Int) -> F64 { F64(@squared_clearances[at]).sqrt() }

// Whether one cell has less clearance than another, by a whole cell or more.
internal fn Terrain.is_shallower(self, at: Int, other: Int) -> Bool {
  @clearance(at) + 1.0 <= @clearance(other)
}

internal fn Terrain.segment(self, from: Int, to: Int) -> Segment {
  Segment { from: @shape.cell_at(from), to: @shape.cell_at(to) }
}
