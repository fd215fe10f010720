// Takes what's proved about positions in a grid's cells over to the cells of a report.

part of cleaning

spec fn are_cells_at(cells: [Cell], grid: Grid, positions: [Int]) -> Bool {
  cells.size == positions.size and every cell: Cell {
    cells.has(cell) == (is_inside(grid, cell) and positions.has(grid.position(cell.x, cell.y)))
  }
}

spec fn are_groups_at(groups: [List<Cell>], grid: Grid, positions: [List<Int>]) -> Bool {
  groups.size == positions.size
    and every i in 0..groups.size { are_cells_at(groups[i], grid, positions[i]) }
}

proof fn closed_group_is_whole(cells: [Cell], scan: Grid, group: [Int]) {
  require are_cells_at(cells, scan, group), is_closed(group, scan)
  require every at in group { scan.cells.get(at) == true }
  claim are_whole_pieces(cells, scan)
}
