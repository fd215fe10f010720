// Slow, plain versions of SPEC.md's terms. They use nothing of the package's but a Grid's cells.

import ./grid { Cell, Grid }

// The filled or the empty cells, out to one cell beyond each edge.
pub fn cells_where(grid: Grid, is_filled: Bool) -> List<Cell> {
  var cells = List<Cell>()
  for y in -1..=grid.height {
    for x in -1..=grid.width {
      if grid.is_filled(x, y) == is_filled { cells.push(Cell { x, y }) }
    }
  }

  cells
}

pub fn squared_distance(a: Cell, b: Cell) -> Int { (a.x - b.x).pow(2) + (a.y - b.y).pow(2) }

pub fn squared_distance_to_nearest(cell: Cell, others: [Cell]) -> Int {
  others.map(other => squared_distance(cell, other)).min() else panic("there are no cells")
}
