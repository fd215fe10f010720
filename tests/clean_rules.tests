// Cleans generated scans, and checks the answers against a plain version and NOTES.md's rules.

import centerline { Cell, Cleaned, CleaningReport, Grid }
import random
import ../cleaning_model { Job }
import ../model
import ../samples

fn clean(job: Job) -> Cleaned {
  centerline.clean(job.scan, job.speck_limit, job.gap_limit, job.pinhole_limit, job.pins, job.marks)
}

fn is_speck(cleaned: Cleaned, piece: [Cell]) -> Bool {
  cleaned.report.specks.any(speck => Set.of(speck) == Set.of(piece))
}

fn expect_cleaning_keeps_rules(job: Job) {
  cleaned = clean(job)
  expect cleaned == cleaning_model.clean(job)

  // A piece is either dropped, or is all in one piece of the result.
  pieces = model.pieces(cleaned.grid).map(piece => Set.of(piece))
  for piece in model.pieces(job.scan) {
    expect is_speck(cleaned, piece) or pieces.any(whole => whole.has_all(Set.of(piece)))
  }

  // A speck may be filled again, but only where the report says so.
  refilled = cleaned.report.bridges + cleaned.report.pinholes.flat_map(hole => hole)
  for cell in cleaned.report.specks.flat_map(speck => speck) {
    expect cleaned.grid.is_filled(cell.x, cell.y) == refilled.has(cell)
  }

  // Without bridges, no piece is joined to another, and no hole is made.
  if job.gap_limit == 0 {
    kept = model.pieces(job.scan).filter(piece => not is_speck(cleaned, piece))
    expect pieces.all(whole => kept.count(piece => whole.has(piece[0])) == 1)
    old_holes = Set.of(model.holes(job.scan).flat_map(hole => hole))
    expect model.holes(cleaned.grid).all(hole => hole.any(cell => old_holes.has(cell)))
    expect model.holes(cleaned.grid).size <= model.holes(job.scan).size
  }

  expect job.pins.all(pin => cleaned.grid.is_filled(pin.x, pin.y))
  expect not job.marks.any(mark => cleaned.grid.is_filled(mark.x, mark.y))
  expect clean(Job { ..job, scan: cleaned.grid })
    == Cleaned { grid: cleaned.grid, report: CleaningReport {} }
}

fn empty_cells(grid: Grid) -> List<Cell> {
  model.cells_where(grid, false)
    .filter(cell => 0 <= cell.x < grid.width and 0 <= cell.y < grid.height)
}

// Static of any density, with limits that are off, small or as large as can be.
fn dirty_job(seed: u64) -> Job {
  var rng = random.new(seed)
  (width, height, percent) = (rng.below(15), rng.below(15), 2 + rng.below(75))
  scan = Grid.filled_by(width, height, (_, _) => rng.below(100) < percent)
  limits = [0, 0, 1, 1, 2, 3, 5, Int.max_value()]
  mark_percent = [0, 0, 5, 30, 60][rng.below(5)]
  Job {
    scan,
    speck_limit: limits[rng.below(limits.size)],
    gap_limit: limits[rng.below(limits.size)],
    pinhole_limit: limits[rng.below(limits.size)],
    pins: samples.pins_in(scan, seed),
    marks: empty_cells(scan).filter(_ => rng.below(100) < mark_percent),
  }
}

test "cleaning keeps its rules on any scan" (seed: u64) {
  expect_cleaning_keeps_rules(dirty_job(seed))
}

test "cleaning keeps its rules on a scan that has pieces in holes" (seed: u64) {
  var job = dirty_job(seed)
  (width, height) = (job.scan.width, job.scan.height)
  job.scan = Grid.filled_by(width, height, (x, y) => {
    depth = min(min(x, width - 1 - x), min(y, height - 1 - y))
    depth == 0 or (depth > 1 and job.scan.is_filled(x, y))
  })

  job.pins = samples.pins_in(job.scan, seed)
  job.marks.retain(mark => not job.scan.is_filled(mark.x, mark.y))
  expect_cleaning_keeps_rules(job)
}

test "a piece is joined to nothing if each empty cell around it is marked" (seed: u64) {
  job = Job { ..dirty_job(seed), speck_limit: 0 }
  for piece in model.pieces(job.scan) {
    around = Set.of(piece.flat_map(model.around))
    marks = job.marks + empty_cells(job.scan).filter(cell => around.has(cell))
    expect model.pieces(clean(Job { ..job, marks }).grid).any(kept => Set.of(kept) == Set.of(piece))
  }
}

test "cleaning keeps its rules on every grid of 4 by 3" {
  (speck_limit, gap_limit) = (each(0, 1), each(0, 1))
  for bits in 0..1 << 12 {
    expect_cleaning_keeps_rules(Job {
      scan: samples.numbered(4, 3, bits),
      speck_limit,
      gap_limit,
      pinhole_limit: 2,
    })
  }
}

test "two lone cells are bridged by the line between them, at any slant" {
  (a, b) = (Cell { x: 8, y: 0 }, Cell { x: each(0..=16), y: each(0..=8) })
  scan = Grid.filled_by(17, 9, (x, y) => [a, b].has(Cell { x, y }))
  between = max((a.x - b.x).abs(), b.y) - 1
  if between < 1 { return }
  expect clean(Job { scan, gap_limit: between }).report.bridges
    == cleaning_model.cells_between(a, b)
  expect clean(Job { scan, gap_limit: between - 1 }).grid == scan
}

// A diamond, and then a chain of pieces down the diagonal. Each is only in sight of the pinhole
// before it, and the bridge to it closes a notch in it, which is the next pinhole. All other empty
// cells are marked.
fn chain_job(links: Int) -> Job {
  var filled = Set.of([(1, 0), (0, 1), (2, 1), (1, 2)]), open = Set.of([(1, 1)])
  for link in 0..links {
    (x, y) = (1 + 4 * link, 1 + 3 * link)
    filled.extend([(x + 4, y + 2), (x + 5, y + 3), (x + 4, y + 4)])
    open.extend([(x + 1, y + 1), (x + 2, y + 2), (x + 3, y + 3), (x + 4, y + 3)])
  }

  scan = Grid.filled_by(4 * links + 3, 3 * links + 3, (x, y) => filled.has((x, y)))
  marks = empty_cells(scan).filter(cell => not open.has((cell.x, cell.y)))
  Job { scan, gap_limit: 3, pinhole_limit: 1, marks }
}

test "bridges and pinholes go on for as long as each leads to the other" {
  job = chain_job(5)
  expect_cleaning_keeps_rules(job)
  expect model.pieces(clean(job).grid).size == 1 and clean(job).report.pinholes.size == 6
}

test "cleaning keeps its rules on a chain of bridges and pinholes with a few cells changed" (
  seed: u64,
) {
  var rng = random.new(seed), job = chain_job(3)
  for _ in 0..rng.below(4) {
    job.scan.set(rng.below(job.scan.width), rng.below(job.scan.height), true)
  }

  job.marks.retain(mark => not job.scan.is_filled(mark.x, mark.y) and rng.below(20) > 0)
  expect_cleaning_keeps_rules(Job {
    ..job,
    gap_limit: 2 + rng.below(4),
    pinhole_limit: 1 + rng.below(3),
  })
}
