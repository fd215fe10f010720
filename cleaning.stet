// Cleans a scan of its specks, gaps and pinholes.

part proofs/reported_cells

import ./cleaning_rules {
  are_whole_pieces, is_closed, is_in_any, is_inside, is_listed, is_small_group,
  reports_every_change,
}
import ./floods { Floods }
import ./gaps { Bridger }
import ./grid { Cell, Grid }
import ./pinholes

pub data Cleaned { grid: Grid, report: CleaningReport }

// What cleaning changed. Cells are in reading order, and specks and pinholes are ordered by their
// first cells. A speck's cell that was filled again is listed in both places.
pub data CleaningReport {
  specks: List<List<Cell>> = [],
  bridges: List<Cell> = [],
  pinholes: List<List<Cell>> = [],
}

internal fn clean(
  scan: Grid,
  speck_limit: Int,
  gap_limit: Int,
  pinhole_limit: Int,
  pins: Grid,
  marks: Grid,
) -> Cleaned {
  claim reports_every_change(result, scan)
  claim every speck in result.report.specks {
    0 < speck.size <= speck_limit
      and are_whole_pieces(speck, scan)
      and every cell in speck { pins.cells.get(scan.position(cell.x, cell.y)) == false }
  }

  claim every hole in result.report.pinholes { 0 < hole.size <= pinhole_limit }
  claim if gap_limit == 0 { result.report.bridges.is_empty() }
  claim every at, is_filled in scan.cells {
    if (if is_filled { pins } else { marks }).cells.get(at) == true {
      result.grid.cells.get(at) == is_filled
    }
  }

  var grid = scan, floods = Floods.new(scan)
  specks = drop_specks(edit grid, speck_limit, pins, edit floods)
  (bridges, holes) = fill_gaps_and_pinholes(edit grid, gap_limit, pinhole_limit, marks, edit floods)
  report = CleaningReport {
    specks: groups_at(scan, specks),
    bridges: cells_at(scan, bridges),
    pinholes: groups_at(scan, holes),
  }

  prove every cell: Cell {
    grid.has(cell.x, cell.y)
      == ((scan.has(cell.x, cell.y) and not is_listed(cell, report.specks))
        or report.bridges.has(cell)
        or is_listed(cell, report.pinholes))
  }

  prove every i in 0..specks.size { are_whole_pieces(report.specks[i], scan) } by {
    closed_group_is_whole(report.specks[i], scan, specks[i])
  }

  Cleaned { grid, report }
}

fn drop_specks(edit grid: Grid, limit: Int, pins: Grid, edit floods: Floods) -> List<List<Int>> {
  claim every speck in result {
    is_small_group(speck, old grid, true, limit, pins) and is_closed(speck, old grid)
  }

  claim every at, is_filled in grid.cells {
    is_filled == ((old grid).cells[at] and not is_in_any(at, result))
  }

  var specks = List<List<Int>>()
  for at, is_filled in grid.cells {
    if is_filled and floods.small_group(grid, at, limit, pins) is some(speck) { specks.push(speck) }
  }

  for i, speck in specks {
    invariant every at, is_filled in grid.cells {
      is_filled == ((old grid).cells[at] and not is_in_any(at, specks[..i]))
    }

    grid.set_all(speck, false)
  }

  specks
}

// Returns the cells that bridged gaps, and the pinholes, both in reading order.
//
// Where marks block every other line between two pieces, a filled pinhole can be one end of a new
// gap. A second cleaning would bridge that, so this goes on until it finds nothing more.
fn fill_gaps_and_pinholes(
  edit grid: Grid,
  gap_limit: Int,
  pinhole_limit: Int,
  marks: Grid,
  edit floods: Floods,
) -> (List<Int>, List<List<Int>>) {
  claim is_mended(grid, old grid, result.0, result.1, pinhole_limit, marks)
  claim if gap_limit == 0 { result.0.is_empty() }

  var bridger = Bridger.new(gap_limit, marks), fresh = grid.filled_positions()
  var bridges = List<Int>(), holes = List<List<Int>>()
  while not fresh.is_empty() {
    decreases grid.cells.size - grid.area() + Int(not fresh.is_empty())

    new_bridges = bridger.bridge(edit grid, fresh)
    fresh.extend(new_bridges)
    new_holes = pinholes.fill(edit grid, fresh, pinhole_limit, marks, edit floods)
    fresh = new_holes.flat_map(hole => hole)
    bridges.append(new_bridges)
    holes.append(new_holes)
  }

  spec unsorted = holes
  bridges.sort()
  holes.sort_by_int(hole => hole[0])
  prove every at: Int { is_in_any(at, holes) == is_in_any(at, unsorted) }
  (bridges, holes)
}

// Whether a grid has gained just these bridges and holes, which have no marks.
spec fn is_mended(
  after: Grid,
  before: Grid,
  bridges: [Int],
  holes: [List<Int>],
  limit: Int,
  marks: Grid,
) -> Bool {
  after.width == before.width
    and after.height == before.height
    and (every at, is_filled in after.cells {
      is_filled == (before.cells.get(at) == true or bridges.has(at) or is_in_any(at, holes))
    })
    and (every at in bridges { before.is_own(at) and marks.cells.get(at) == false })
    and every hole in holes { is_small_group(hole, before, false, limit, marks) }
}

fn groups_at(grid: Grid, groups: [List<Int>]) -> List<List<Cell>> {
  proved require every group in groups {
    every at in group { grid.is_own(at) }
  }

  claim are_groups_at(result, grid, groups)

  groups.map(group => cells_at(grid, group))
}

fn cells_at(grid: Grid, positions: [Int]) -> List<Cell> {
  proved require every at in positions { grid.is_own(at) }
  claim are_cells_at(result, grid, positions)

  positions.map(at => grid.cell_at(at))
}
