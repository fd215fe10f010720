// Finds whether two ways through a shape pass some hole on different sides.

import ./grid { Cell, Grid }

// Whether two ways with the same ends, through neighboring filled cells, enclose an empty cell.
internal fn has_hole_between(shape: Grid, way: [Cell], other_way: [Cell]) -> Bool {
  // Going along a row, the crossings lead in and out by turns.
  edges = (row_crossings(shape, way) + row_crossings(shape, other_way)).sorted()
  edges.chunks(2).any(pair => shape.cells[pair[0]..pair[1]].has(false))
}

// For each step from one row to another, the position of its upper cell.
fn row_crossings(grid: Grid, way: [Cell]) -> List<Int> {
  var crossings = List<Int>()
  for i in 1..way.size {
    (a, b) = (way[i - 1], way[i])
    if a.y != b.y {
      crossings.push(min(grid.position_of(a.x, a.y), grid.position_of(b.x, b.y)))
    }
  }

  crossings
}
