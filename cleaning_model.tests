// A slow, plain version of cleaning, from the words of README.md.

import ./centerline { Cell, Cleaned, CleaningReport, Grid }
import ./model

// What `clean` is called with.
pub data Job {
  scan: Grid,
  speck_limit: Int = 0,
  gap_limit: Int = 0,
  pinhole_limit: Int = 0,
  pins: List<Cell> = [],
  marks: List<Cell> = [],
}

pub fn clean(job: Job) -> Cleaned {
  var grid = job.scan
  specks = model.pieces(grid).filter(piece => {
    piece.size <= job.speck_limit and not piece.any(cell => job.pins.has(cell))
  })

  set_all(edit grid, specks.flat_map(speck => speck), false)
  var bridges = List<Cell>(), pinholes = List<List<Cell>>()
  loop {
    bridges.extend(bridge_gaps(edit grid, job))
    pinholes.extend(fill_pinholes(edit grid, job))
    if gap_cells(grid, job).is_empty() { break }
  }

  report = CleaningReport {
    specks: by_first_cells(specks),
    bridges: in_reading_order(bridges),
    pinholes: by_first_cells(pinholes),
  }

  Cleaned { grid, report }
}

fn bridge_gaps(edit grid: Grid, job: Job) -> List<Cell> {
  var bridges = List<Cell>()
  loop {
    gaps = gap_cells(grid, job)
    if gaps.is_empty() { return bridges }
    set_all(edit grid, gaps, true)
    bridges.extend(gaps)
  }
}

fn gap_cells(grid: Grid, job: Job) -> List<Cell> {
  pieces = model.pieces(grid)
  var gaps = Set<Cell>()
  for i, piece in pieces {
    for b in pieces[..i].flat_map(other => other) {
      for a in piece {
        if max((a.x - b.x).abs(), (a.y - b.y).abs()) - 1 > job.gap_limit { continue }
        line = cells_between(a, b)
        if line.all(cell => not grid.is_filled(cell.x, cell.y) and not job.marks.has(cell)) {
          gaps.extend(line)
        }
      }
    }
  }

  gaps.keys()
}

// A line passes through the inside of a cell if the cell has a corner on each side of it.
pub fn cells_between(a: Cell, b: Cell) -> List<Cell> {
  var cells = List<Cell>()
  for y in min(a.y, b.y)..=max(a.y, b.y) {
    for x in min(a.x, b.x)..=max(a.x, b.x) {
      // Corners are in half cells, from a's center.
      sides = [(-1, -1), (-1, 1), (1, -1), (1, 1)].map(((right, below)) => {
        ((2 * (x - a.x) + right) * (b.y - a.y) - (2 * (y - a.y) + below) * (b.x - a.x)).sign()
      })

      if sides.has(-1) and sides.has(1) { cells.push(Cell { x, y }) }
    }
  }

  cells.filter(cell => cell != a and cell != b)
}

fn fill_pinholes(edit grid: Grid, job: Job) -> List<List<Cell>> {
  pinholes = model.holes(grid).filter(hole => {
    hole.size <= job.pinhole_limit
      and not hole.any(cell => job.marks.has(cell))
      and not has_piece_inside(grid, hole)
  })

  set_all(edit grid, pinholes.flat_map(hole => hole), true)
  pinholes
}

// A hole touches the piece that's around it, and any others that it touches are inside it.
fn has_piece_inside(grid: Grid, hole: [Cell]) -> Bool {
  touched = Set.of(hole.flat_map(model.around))
  model.pieces(grid).count(piece => piece.any(cell => touched.has(cell))) > 1
}

fn set_all(edit grid: Grid, cells: [Cell], is_filled: Bool) {
  for cell in cells { grid.set(cell.x, cell.y, is_filled) }
}

fn in_reading_order(cells: [Cell]) -> List<Cell> { cells.sorted_by(cell => (cell.y, cell.x)) }

fn by_first_cells(groups: [List<Cell>]) -> List<List<Cell>> {
  groups.map(cells => in_reading_order(cells)).sorted_by(cells => (cells[0].y, cells[0].x))
}
