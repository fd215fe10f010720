// Takes what's proved about positions in a grid's cells over to the points that a user reads.

part of centerline

proof fn clearance_is_true(lines: Grid, shape: Grid, squares: [Int], point: Point) {
  require topology.is_reduction(lines, shape), clearance.are_squared_clearances(squares, shape)
  require is_on(lines, point), is_measured(lines, squares, point)
  claim has_true_clearance(point, shape)
}

proof fn clearances_are_true(line: Centerline, shape: Grid, squares: [Int]) {
  require topology.is_reduction(line.grid, shape), clearance.are_squared_clearances(squares, shape)
  require draws_its_grid(line), takes_clearances_from(line, squares)
  claim has_true_clearances(line, shape)

  prove every node in line.nodes { has_true_clearance(node.point, shape) } by {
    clearance_is_true(line.grid, shape, squares, node.point)
  }
}

proof fn pins_are_nodes(line: Centerline, shape: Grid, pins: [Cell], pinned: Grid) {
  require line.grid.width == shape.width, pinned.cells.size == line.grid.cells.size
  require every at in 0..pinned.cells.size { pinned.cells[at] == has_pin_at(shape, pins, at) }
  require every pin in pins { line.grid.has(pin.x, pin.y) }
  require draws_its_grid(line), marks_pins(line, pinned)
  claim has_pinned_nodes(line, pins)

  prove every node in line.nodes {
    every pin in pins {
      (spot(line.grid, node.point) == shape.position(pin.x, pin.y)) == (node.point.cell() == pin)
    }
  } by {
    grid.one_cell_per_position(line.grid, node.point.cell(), pin)
  }
}
