// Cleans a scan of its specks, gaps and pinholes.

import ./floods { Floods }
import ./gaps { Bridger }
import ./grid { Cell, Grid }
import ./pinholes

pub data Cleaned { grid: Grid, report: CleaningReport }

// What cleaning changed. Cells are in reading order, and specks and pinholes are ordered by their
// first cells. A speck's cell that was filled again is listed in both places.
pub data CleaningReport {
  specks: List<List<Cell>> = [],
  bridges: List<Cell> = [],
  pinholes: List<List<Cell>> = [],
}

internal fn clean(
  scan: Grid,
  speck_limit: Int,
  gap_limit: Int,
  pinhole_limit: Int,
  pins: Grid,
  marks: Grid,
) -> Cleaned {
  var floods = Floods.new(scan)
  specks = find_specks(scan, speck_limit, pins, edit floods)
  var grid = scan
  for speck in specks {
    for at in speck { grid.clear(at) }
  }

  // Where marks block every other line between two pieces, a filled pinhole can be one end of a new
  // gap. A second cleaning would bridge that, so this one goes on until it finds nothing more.
  var bridger = Bridger.new(gap_limit, marks), fresh = grid.filled_positions()
  var bridges = List<Int>(), filled_holes = List<List<Int>>()
  while not fresh.is_empty() {
    new_bridges = bridger.bridge(edit grid, fresh)
    fresh.extend(new_bridges)
    new_holes = pinholes.fill(edit grid, fresh, pinhole_limit, marks, edit floods)
    fresh = new_holes.flat_map(hole => hole)
    bridges.append(new_bridges)
    filled_holes.append(new_holes)
  }

  filled_holes.sort_by_int(hole => hole[0])
  report = CleaningReport {
    specks: specks.map(speck => cells_at(scan, speck)),
    bridges: cells_at(scan, bridges.sorted()),
    pinholes: filled_holes.map(hole => cells_at(scan, hole)),
  }

  Cleaned { grid, report }
}

fn find_specks(scan: Grid, limit: Int, pins: Grid, edit floods: Floods) -> List<List<Int>> {
  var specks = List<List<Int>>()
  for at, is_filled in scan.cells {
    if is_filled and floods.small_group(scan, at, limit, pins) is some(speck) { specks.push(speck) }
  }

  specks
}

fn cells_at(grid: Grid, positions: [Int]) -> List<Cell> { positions.map(at => grid.cell_at(at)) }
