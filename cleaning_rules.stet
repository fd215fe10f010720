// The terms of what's proved about cleaning.

import ./cleaning { Cleaned }
import ./grid { Cell, Grid }
import ./topology

internal spec fn is_inside(grid: Grid, cell: Cell) -> Bool {
  0 <= cell.x < grid.width and 0 <= cell.y < grid.height
}

internal spec fn is_misplaced(mark: Cell, scan: Grid) -> Bool {
  not is_inside(scan, mark) or scan.has(mark.x, mark.y)
}

// Whether the cleaned grid is the scan less the report's specks, plus its bridges and pinholes.
internal spec fn reports_every_change(cleaned: Cleaned, scan: Grid) -> Bool {
  report = cleaned.report
  cleaned.grid.width == scan.width and cleaned.grid.height == scan.height and every cell: Cell {
    cleaned.grid.has(cell.x, cell.y)
      == ((scan.has(cell.x, cell.y) and not is_listed(cell, report.specks))
        or report.bridges.has(cell)
        or is_listed(cell, report.pinholes))
  }
}

internal spec fn is_listed(cell: Cell, groups: [List<Cell>]) -> Bool {
  any group in groups { group.has(cell) }
}

// Whether some cells are all filled, and touch no other filled cell. Then no piece is partly among
// them.
internal spec fn are_whole_pieces(cells: [Cell], scan: Grid) -> Bool {
  every cell in cells {
    scan.has(cell.x, cell.y) and every other: Cell {
      if scan.has(other.x, other.y)
          and (other.x - cell.x).abs() <= 1
          and (other.y - cell.y).abs() <= 1 {
        cells.has(other)
      }
    }
  }
}

// The rest are about positions in a grid's cells.

internal spec fn is_in_any(at: Int, groups: [List<Int>]) -> Bool {
  any group in groups { group.has(at) }
}

// Whether a position is neither filled nor marked.
internal spec fn is_free(grid: Grid, marks: Grid, at: Int) -> Bool {
  grid.cells.get(at) == false and marks.cells.get(at) == false
}

// Whether some positions are few enough, are all filled or all empty, and have none that's spared.
internal spec fn is_small_group(
  group: [Int],
  grid: Grid,
  are_filled: Bool,
  limit: Int,
  spared: Grid,
) -> Bool {
  0 < group.size <= limit and every at in group {
    grid.is_own(at) and grid.cells.get(at) == are_filled and spared.cells.get(at) == false
  }
}

// Whether each filled cell that touches one of a group is in it too.
internal spec fn is_closed(group: [Int], grid: Grid) -> Bool {
  every at in group { has_neighbors_of(group, grid, at) }
}

internal spec fn has_neighbors_of(group: [Int], grid: Grid, at: Int) -> Bool {
  every other in 0..grid.cells.size {
    if grid.cells[other] and topology.touches(at, other, grid.width + 2, true) { group.has(other) }
  }
}
