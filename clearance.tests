import random
import ./grid { Cell }
import ./model
import ./samples { Sample, solid }

test "the grid's own edge limits a clearance" {
  shape = solid(7, 5)
  squared = squared_clearances(shape)
  expect List.filled_by(7, x => squared[shape.position_of(x, 2)]) == [1, 4, 9, 9, 9, 4, 1]
}

test "each clearance is the distance to the nearest empty cell" (sample: Sample) {
  shape = sample.grid()
  squared = squared_clearances(shape)
  empty = model.cells_where(shape, false)
  for cell in model.cells_where(shape, true) {
    expect squared[shape.position_of(cell.x, cell.y)]
      == model.squared_distance_to_nearest(cell, empty)
  }
}

test "a thick shape's clearance is to its nearest edge or pinhole" (seed: u64) {
  var rng = random.new(seed)
  (width, height) = (100 + rng.below(100), 100 + rng.below(100))
  holes = List.filled_by(rng.below(5), _ => Cell { x: rng.below(width), y: rng.below(height) })
  shape = Grid.filled_by(width, height, (x, y) => not holes.has(Cell { x, y }))
  squared = squared_clearances(shape)
  for y in 0..height {
    for x in 0..width {
      edges = [Cell { x: -1, y }, Cell { x: width, y }, Cell { x, y: -1 }, Cell { x, y: height }]
      expect squared[shape.position_of(x, y)]
        == model.squared_distance_to_nearest(Cell { x, y }, holes + edges)
    }
  }
}
