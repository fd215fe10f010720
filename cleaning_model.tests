// A slow, plain version of cleaning, from the words of README.md.

import ./centerline { Cell, Cleaned, CleaningReport, Grid }
import ./model

// What `clean` is called with.
pub data Job { scan: Grid, speck_limit: Int = 0, pins: List<Cell> = [] }

pub fn clean(job: Job) -> Cleaned {
  var grid = job.scan
  specks = model.pieces(grid).filter(piece => {
    piece.size <= job.speck_limit and not piece.any(cell => job.pins.has(cell))
  })

  set_all(edit grid, specks.flat_map(speck => speck), false)
  Cleaned { grid, report: CleaningReport { specks: by_first_cells(specks) } }
}

fn set_all(edit grid: Grid, cells: [Cell], is_filled: Bool) {
  for cell in cells { grid.set(cell.x, cell.y, is_filled) }
}

fn in_reading_order(cells: [Cell]) -> List<Cell> { cells.sorted_by(cell => (cell.y, cell.x)) }

fn by_first_cells(groups: [List<Cell>]) -> List<List<Cell>> {
  groups.map(cells => in_reading_order(cells)).sorted_by(cells => (cells[0].y, cells[0].x))
}
