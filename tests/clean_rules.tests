// Cleans generated scans, and checks the answers against a plain version and NOTES.md's rules.

import centerline { Cell, Cleaned, CleaningReport, Grid }
import random
import ../cleaning_model { Job }
import ../model
import ../samples

fn clean(job: Job) -> Cleaned {
  centerline.clean(job.scan, job.speck_limit, job.gap_limit, job.pinhole_limit, job.pins, job.marks)
}

fn is_speck(cleaned: Cleaned, piece: [Cell]) -> Bool {
  cleaned.report.specks.any(speck => Set.of(speck) == Set.of(piece))
}

fn expect_rules_hold(job: Job) {
  cleaned = clean(job)
  expect cleaned == cleaning_model.clean(job)

  // A piece is either dropped, or is all in one piece of the result.
  pieces = model.pieces(cleaned.grid).map(piece => Set.of(piece))
  for piece in model.pieces(job.scan) {
    expect is_speck(cleaned, piece) or pieces.any(whole => whole.has_all(Set.of(piece)))
  }

  // A speck may be filled again, but only where the report says so.
  refilled = cleaned.report.bridges + cleaned.report.pinholes.flat_map(hole => hole)
  for cell in cleaned.report.specks.flat_map(speck => speck) {
    expect cleaned.grid.is_filled(cell.x, cell.y) == refilled.has(cell)
  }

  // Without bridges, no piece is joined to another, and no hole is made.
  if job.gap_limit == 0 {
    kept = model.pieces(job.scan).filter(piece => not is_speck(cleaned, piece))
    expect pieces.all(whole => kept.count(piece => whole.has(piece[0])) == 1)
    old_holes = Set.of(model.holes(job.scan).flat_map(hole => hole))
    expect model.holes(cleaned.grid).all(hole => hole.any(cell => old_holes.has(cell)))
    expect model.holes(cleaned.grid).size <= model.holes(job.scan).size
  }

  expect job.pins.all(pin => cleaned.grid.is_filled(pin.x, pin.y))
  expect not job.marks.any(mark => cleaned.grid.is_filled(mark.x, mark.y))
  expect clean(Job { ..job, scan: cleaned.grid })
    == Cleaned { grid: cleaned.grid, report: CleaningReport {} }
}

// Static of any density, with limits that are off, small or as large as can be.
fn dirty_job(seed: u64) -> Job {
  var rng = random.new(seed)
  (width, height, percent) = (rng.below(15), rng.below(15), 2 + rng.below(75))
  scan = Grid.filled_by(width, height, (_, _) => rng.below(100) < percent)
  limits = [0, 0, 1, 1, 2, 3, 5, Int.max_value()]
  mark_percent = [0, 0, 5, 30, 60][rng.below(5)]
  marks =
    model.cells_where(scan, false).filter(cell => 0 <= cell.x < width and 0 <= cell.y < height)
  Job {
    scan,
    speck_limit: limits[rng.below(limits.size)],
    gap_limit: limits[rng.below(limits.size)],
    pinhole_limit: limits[rng.below(limits.size)],
    pins: samples.pins_in(scan, seed),
    marks: marks.filter(_ => rng.below(100) < mark_percent),
  }
}

test "cleaning keeps its rules on any scan" (seed: u64) { expect_rules_hold(dirty_job(seed)) }

test "cleaning keeps its rules on a scan that has pieces in holes" (seed: u64) {
  var job = dirty_job(seed)
  (width, height) = (job.scan.width, job.scan.height)
  job.scan = Grid.filled_by(width, height, (x, y) => {
    depth = min(min(x, width - 1 - x), min(y, height - 1 - y))
    depth == 0 or (depth > 1 and job.scan.is_filled(x, y))
  })

  job.pins = samples.pins_in(job.scan, seed)
  job.marks.retain(mark => not job.scan.is_filled(mark.x, mark.y))
  expect_rules_hold(job)
}

test "cleaning keeps its rules on every grid of 4 by 3" {
  (speck_limit, gap_limit) = (each(0, 1), each(0, 1))
  for bits in 0..1 << 12 {
    expect_rules_hold(Job {
      scan: samples.numbered(4, 3, bits),
      speck_limit,
      gap_limit,
      pinhole_limit: 2,
    })
  }
}

test "two lone cells are bridged by the line between them, at any slant" {
  (a, b) = (Cell { x: 8, y: 0 }, Cell { x: each(0..=16), y: each(0..=8) })
  scan = Grid.filled_by(17, 9, (x, y) => [a, b].has(Cell { x, y }))
  between = max((a.x - b.x).abs(), b.y) - 1
  if between < 1 { return }
  expect clean(Job { scan, gap_limit: between }).report.bridges
    == cleaning_model.cells_between(a, b)
  expect clean(Job { scan, gap_limit: between - 1 }).grid == scan
}
