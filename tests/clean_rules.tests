// Cleans generated scans, and checks the answers against a plain version and NOTES.md's rules.

import centerline { Cell, Cleaned, CleaningReport, Grid }
import random
import ../cleaning_model { Job }
import ../model
import ../samples

fn clean(job: Job) -> Cleaned { centerline.clean(job.scan, job.speck_limit, job.pins) }

fn expect_rules_hold(job: Job) {
  cleaned = clean(job)
  expect cleaned == cleaning_model.clean(job)

  // A piece is either dropped, or is all in one piece of the result.
  pieces = model.pieces(cleaned.grid).map(piece => Set.of(piece))
  for piece in model.pieces(job.scan) {
    is_dropped = cleaned.report.specks.any(speck => Set.of(speck) == Set.of(piece))
    expect is_dropped != pieces.any(whole => whole.has_all(Set.of(piece)))
  }

  expect job.pins.all(pin => cleaned.grid.is_filled(pin.x, pin.y))
  expect clean(Job { ..job, scan: cleaned.grid })
    == Cleaned { grid: cleaned.grid, report: CleaningReport {} }
}

// Static of any density, with limits that are off, small or as large as can be.
fn dirty_job(seed: u64) -> Job {
  var rng = random.new(seed)
  (width, height, percent) = (rng.below(15), rng.below(15), 2 + rng.below(75))
  scan = Grid.filled_by(width, height, (_, _) => rng.below(100) < percent)
  limits = [0, 0, 1, 1, 2, 3, 5, Int.max_value()]
  Job { scan, speck_limit: limits[rng.below(limits.size)], pins: samples.pins_in(scan, seed) }
}

test "cleaning keeps its rules on any scan" (seed: u64) { expect_rules_hold(dirty_job(seed)) }
