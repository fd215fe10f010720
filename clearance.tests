import ./model
import ./samples { Sample }

test "the grid's own edge limits a clearance" {
  solid = Grid.filled_by(7, 5, (_, _) => true)
  squared = squared_clearances(solid)
  expect List.filled_by(7, x => squared[solid.index_of(x, 2)]) == [1, 4, 9, 9, 9, 4, 1]
}

test "each clearance is the distance to the nearest empty cell" (sample: Sample) {
  shape = sample.grid()
  squared = squared_clearances(shape)
  empty = model.cells_where(shape, false)
  for cell in model.cells_where(shape, true) {
    expect squared[shape.index_of(cell.x, cell.y)] == model.squared_distance_to_nearest(cell, empty)
  }
}
