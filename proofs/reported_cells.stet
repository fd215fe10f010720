// Takes what's proved about positions in a grid's cells over to the cells of a report.

part of cleaning

spec fn are_cells_at(cells: [Cell], grid: Grid, positions: [Int]) -> Bool {
  cells.size == positions.size and every cell: Cell {
    cells.has(cell) == (is_inside(grid, cell) and positions.has(grid.position(cell.x, cell.y)))
  }
}

spec fn are_groups_at(groups: [List<Cell>], grid: Grid, positions: [List<Int>]) -> Bool {
  groups.size == positions.size
    and every i in 0..groups.size { are_cells_at(groups[i], grid, positions[i]) }
}

proof fn listed_by_position(groups: [List<Cell>], grid: Grid, positions: [List<Int>], cell: Cell) {
  require are_groups_at(groups, grid, positions)
  claim is_listed(cell, groups)
    == (is_inside(grid, cell) and is_in_any(grid.position(cell.x, cell.y), positions))
}

proof fn neighbors_touch(grid: Grid, a: Cell, b: Cell) {
  require a != b, (a.x - b.x).abs() <= 1, (a.y - b.y).abs() <= 1
  claim topology.touches(grid.position(a.x, a.y), grid.position(b.x, b.y), grid.width + 2, true)
}

proof fn closed_group_is_whole(cells: [Cell], scan: Grid, group: [Int]) {
  require are_cells_at(cells, scan, group), is_closed(group, scan)
  require every at in group { scan.cells.get(at) == true }
  claim are_whole_pieces(cells, scan)

  prove every cell in cells {
    every other: Cell {
      if other != cell
          and scan.has(other.x, other.y)
          and (other.x - cell.x).abs() <= 1
          and (other.y - cell.y).abs() <= 1 {
        cells.has(other)
      }
    }
  } by {
    neighbors_touch(scan, cell, other)
    prove has_neighbors_of(group, scan, scan.position(cell.x, cell.y))
  }
}
