// Cleans scans of 4096 by 4096 cells, in the forms that would show a slow algorithm.

import centerline { Cell, Cleaned, Grid }
import random

const side = 4096

data TooSlow { scan: Text }
data WrongResult { scan: Text }

fn timed_clean(
  name: Str,
  scan: Grid,
  speck_limit: Int,
  gap_limit: Int,
  marks: [Cell] = [],
) -> Cleaned {
  start = Clock.monotonic()
  cleaned = centerline.clean(scan, speck_limit, gap_limit, pinhole_limit: 20, marks: marks)
  time = Clock.monotonic() - start
  Console.print("{name}: cleaned in {time}")
  if time > 1m { fail TooSlow { scan: name } }
  cleaned
}

// A river with a tributary, 0.4% of the cells flipped, and a road across each of its three
// branches.
fn check_river() {
  var rng = random.new(1)
  scan = Grid.filled_by(side, side, (x, y) => {
    is_river = 2000 <= y < 2100 or (y < 2000 and 2000 <= x < 2060)
    is_road = 1000 <= x < 1005 or 3000 <= x < 3005 or 1000 <= y < 1005
    (is_river and not is_road) != (rng.below(250) == 0)
  })

  line = centerline.find(timed_clean("river", scan, speck_limit: 8, gap_limit: 5).grid)
  if line.branches.size != 3 or line.nodes.size != 4 { fail WrongResult { scan: "river" } }
}

// This density has the most pairs of cells to look between.
fn check_static() {
  var rng = random.new(1)
  scan = Grid.filled_by(side, side, (_, _) => rng.below(100) < 30)
  once = timed_clean("static", scan, speck_limit: 0, gap_limit: 5).grid
  twice = timed_clean("cleaned static", once, speck_limit: 0, gap_limit: 5).grid
  if once == scan or twice != once { fail WrongResult { scan: "static" } }
}

// The chain of tests/clean_rules.tests, where each of a thousand links takes a round of its own.
fn check_chain() {
  links = 1000
  var scan = Grid.new(side, side), open = Grid.new(side, side)
  scan.set(0, 1, true)
  for link in 0..=links {
    (x, y) = (1 + 4 * link, 1 + 3 * link)
    for (dx, dy) in [(0, -1), (1, 0), (0, 1)] { scan.set(x + dx, y + dy, true) }
    for step in 0..4 { open.set(x + step, y + step, true) }
  }

  var marks = List<Cell>()
  for y in 0..side {
    for x in 0..side {
      if not (scan.is_filled(x, y) or open.is_filled(x, y)) { marks.push(Cell { x, y }) }
    }
  }

  report = timed_clean("chain", scan, speck_limit: 0, gap_limit: 3, marks: marks).report
  if report.bridges.size != 3 * links or report.pinholes.size != links + 1 {
    fail WrongResult { scan: "chain" }
  }
}

fn main() {
  check_river()
  check_static()
  check_chain()
}
