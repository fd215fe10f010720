// Cleans generated scans, and checks the answers against a plain version and NOTES.md's rules.

import centerline { Cell, Cleaned, CleaningReport, Grid }
import random
import ../cleaning_model { Job }
import ../model
import ../samples

fn clean(job: Job) -> Cleaned {
  centerline.clean(job.scan, job.speck_limit, job.gap_limit, job.pins, job.marks)
}

fn expect_rules_hold(job: Job) {
  cleaned = clean(job)
  expect cleaned == cleaning_model.clean(job)

  // A piece is either dropped, or is all in one piece of the result.
  pieces = model.pieces(cleaned.grid).map(piece => Set.of(piece))
  for piece in model.pieces(job.scan) {
    is_dropped = cleaned.report.specks.any(speck => Set.of(speck) == Set.of(piece))
    expect is_dropped or pieces.any(whole => whole.has_all(Set.of(piece)))
  }

  // A speck may be filled again, but only where the report says so.
  for cell in cleaned.report.specks.flat_map(speck => speck) {
    expect cleaned.grid.is_filled(cell.x, cell.y) == cleaned.report.bridges.has(cell)
  }

  expect job.pins.all(pin => cleaned.grid.is_filled(pin.x, pin.y))
  expect not job.marks.any(mark => cleaned.grid.is_filled(mark.x, mark.y))
  expect clean(Job { ..job, scan: cleaned.grid })
    == Cleaned { grid: cleaned.grid, report: CleaningReport {} }
}

// Static of any density, with limits that are off, small or as large as can be.
fn dirty_job(seed: u64) -> Job {
  var rng = random.new(seed)
  (width, height, percent) = (rng.below(15), rng.below(15), 2 + rng.below(75))
  scan = Grid.filled_by(width, height, (_, _) => rng.below(100) < percent)
  limits = [0, 0, 1, 1, 2, 3, 5, Int.max_value()]
  mark_percent = [0, 0, 5, 30, 60][rng.below(5)]
  marks =
    model.cells_where(scan, false).filter(cell => 0 <= cell.x < width and 0 <= cell.y < height)
  Job {
    scan,
    speck_limit: limits[rng.below(limits.size)],
    gap_limit: limits[rng.below(limits.size)],
    pins: samples.pins_in(scan, seed),
    marks: marks.filter(_ => rng.below(100) < mark_percent),
  }
}

test "cleaning keeps its rules on any scan" (seed: u64) { expect_rules_hold(dirty_job(seed)) }

test "two lone cells are bridged by the line between them, at any slant" {
  (a, b) = (Cell { x: 8, y: 0 }, Cell { x: each(0..=16), y: each(0..=8) })
  scan = Grid.filled_by(17, 9, (x, y) => [a, b].has(Cell { x, y }))
  between = max((a.x - b.x).abs(), b.y) - 1
  if between < 1 { return }
  expect clean(Job { scan, gap_limit: between }).report.bridges
    == cleaning_model.cells_between(a, b)
  expect clean(Job { scan, gap_limit: between - 1 }).grid == scan
}
