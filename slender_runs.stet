// Keeps pruning from taking a run of line that's long for its own width.
//
// Each such run gets an anchor, which is a cell that can't be cut. They're found once, before
// anything is pruned, or a run could go a piece at a time: first its hook, and then the rest.

import ./dead_ends { DeadEnd }
import ./graph { Centerline, Point }
import ./grid { Grid }
import ./lengths { Steps }
import ./neighborhood { neighbors }

// How many of its greatest widths long a slender run is, at a ratio of 1.
const least_widths = 10.0

internal type Anchors { grid: Grid }

// A way along the line, with the greatest width on it.
data Run { steps: Steps = Steps {}, width: F64 }

fn Run.plus(self, other: Run) -> Run {
  Run { steps: @steps.plus(other.steps), width: max(@width, other.width) }
}

fn Run.is_slender(self, ratio: F64) -> Bool {
  not lengths.is_under(@steps.length(), ratio, least_widths * @width)
}

// Walks in along the dead ends. Wherever a step completes a slender run, this anchors the cell that
// the step leaves, and starts afresh. So all that's beyond the first anchor may still be cut.
internal fn Anchors.of(line: Centerline, ratio: F64) -> Anchors {
  var grid = Grid.new(line.grid.width, line.grid.height)

  // For each node, the runs that have reached it. A run may come up one twig and go down another.
  var arrived = List.filled(line.nodes.size, List<Run>())
  for dead_end in dead_ends.find(line) {
    points = dead_end.inward_points(line)
    var runs = replace(edit arrived[dead_end.outer], [])
    for i in 1..points.size {
      (from, to) = (points[i - 1], points[i])
      step = Run { steps: Steps.between(from, to), width: to.width() }
      runs.push(Run { width: from.width() })
      for edit run in runs { run = run.plus(step) }
      keep_best(edit runs)

      others = if i + 1 == points.size { arrived[dead_end.base][..] } else { [] }
      if runs.any(
        run => run.is_slender(ratio) or others.any(other => run.plus(other).is_slender(ratio))
      ) {
        grid.set(from.x, from.y, true)
        runs.clear()
      }
    }

    edit gathered = arrived[dead_end.base]
    gathered.append(runs)
    gathered.sort_by(run => -run.steps.length())
    keep_best(edit gathered)
  }

  Anchors { grid }
}

// Of runs that are sorted longest first, keeps those that are narrower than all before them.
fn keep_best(edit runs: List<Run>) {
  var narrowest = F64.infinity()
  runs.retain(run => {
    is_best = run.width < narrowest
    narrowest = min(narrowest, run.width)
    is_best
  })
}

internal fn Anchors.has(self, point: Point) -> Bool { @grid.is_filled(point.x, point.y) }

// For each dead end, by its outer node, whether there's an anchor on it or on one of its twigs.
// Each twig has to come before what it hangs from.
internal fn Anchors.anchored_nodes(self, all: [DeadEnd], line: Centerline) -> List<Bool> {
  var is_anchored = List.filled(line.nodes.size, false)
  for dead_end in all {
    if is_anchored[dead_end.outer] or @lie_on(dead_end, line) {
      is_anchored[dead_end.outer] = true
      is_anchored[dead_end.base] = true
    }
  }

  is_anchored
}

// A dead end's base doesn't count, since it isn't cut with it.
fn Anchors.lie_on(self, dead_end: DeadEnd, line: Centerline) -> Bool {
  base = line.nodes[dead_end.base].point.cell()
  line.branches[dead_end.branch].points.any(point => @has(point) and point.cell() != base)
}

// Thinning takes the corner that a whisker hung from. If that was an anchor, the cells that now cut
// the corner take its place.
internal fn Anchors.move_onto(edit self, lines: Grid) {
  lost = @grid.filled_positions().filter(at => not lines.cells[at])
  @grid.set_all(lost, false)
  for at in lost {
    @grid.set_all(neighbors(at, lines.stride()).filter(next => lines.cells[next]), true)
  }
}
