// A slow, plain search for slender runs, from the words of README.md.

import ./centerline { Cell, Centerline, Point }

// The end of a run that's being followed, with its length and its greatest width so far.
data Run { end: Point, before_end: Cell, length: F64, width: F64 }

// Whether a line has a slender run that keeps to some of its cells, which include no loop. The line
// has a point for each cell.
pub fn has_slender_run(line: Centerline, cells: Set<Cell>, ratio: F64) -> Bool {
  var links = Map<Cell, List<Point>>(), runs = List<Run>()
  for branch in line.branches {
    for i in 1..branch.points.size {
      (a, b) = (branch.points[i - 1], branch.points[i])
      if not (cells.has(a.cell()) and cells.has(b.cell())) { continue }
      for (end, next) in [(a, b), (b, a)] {
        links.get_or_insert(end.cell(), []).push(next)
        runs.push(Run { end, before_end: end.cell(), length: 0.0, width: end.width() })
      }
    }
  }

  while runs.pop() is some(run) {
    // A length that's exactly the limit is enough, however the sums here were rounded.
    if run.length > 10.0 * run.width * ratio - 1e-9 { return true }
    for next in links.get(run.end.cell()) else panic("each end has a link") {
      if next.cell() == run.before_end { continue }
      runs.push(Run {
        end: next,
        before_end: run.end.cell(),
        length: run.length + F64(next.x - run.end.x).hypot(F64(next.y - run.end.y)),
        width: max(run.width, next.width()),
      })
    }
  }

  false
}
