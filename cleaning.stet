// Cleans a scan of its specks and gaps.

import ./floods { Floods }
import ./gaps { Bridger }
import ./grid { Cell, Grid }

pub data Cleaned { grid: Grid, report: CleaningReport }

// What cleaning changed. Cells are in reading order, and specks are ordered by their first cells.
pub data CleaningReport { specks: List<List<Cell>> = [], bridges: List<Cell> = [] }

internal fn clean(
  scan: Grid,
  speck_limit: Int,
  gap_limit: Int,
  pins: Grid,
  marks: Grid,
) -> Cleaned {
  specks = find_specks(scan, speck_limit, pins)
  var grid = scan
  for speck in specks {
    for at in speck { grid.clear(at) }
  }

  var bridger = Bridger.new(gap_limit, marks)
  fresh = grid.filled_positions()
  bridges = bridger.bridge(edit grid, fresh)
  report = CleaningReport {
    specks: specks.map(speck => cells_at(scan, speck)),
    bridges: cells_at(scan, bridges.sorted()),
  }

  Cleaned { grid, report }
}

fn find_specks(scan: Grid, limit: Int, pins: Grid) -> List<List<Int>> {
  var floods = Floods.new(scan), specks = List<List<Int>>()
  for at, is_filled in scan.cells {
    if is_filled and floods.small_group(scan, at, limit, pins) is some(speck) { specks.push(speck) }
  }

  specks
}

fn cells_at(grid: Grid, positions: [Int]) -> List<Cell> { positions.map(at => grid.cell_at(at)) }
