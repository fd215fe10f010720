// Keeps pruning from taking a run of line that's long for its own width.
//
// Each such run gets an anchor, which is a cell that can't be cut. They're found once, before
// anything is pruned, or a run could go a piece at a time: first its hook, and then the rest.

import ./dead_ends { DeadEnd }
import ./graph { Centerline, Point }
import ./grid { Grid }
import ./lengths { Steps }
import ./neighborhood { neighbors }

// How many of its greatest widths long a slender run is, at a ratio of 1.
const least_widths = 10.0

internal type Anchors { grid: Grid }

// Walks in along the dead ends. Wherever a step completes a slender run, this anchors the cell that
// the step leaves, and starts afresh. So all that's beyond the first anchor may still be cut.
internal fn Anchors.of(line: Centerline, ratio: F64) -> Anchors {
  var grid = Grid.new(line.grid.width, line.grid.height)
  var runs_at_node = List.filled(line.nodes.size, Runs {})
  for dead_end in dead_ends.find(line) {
    points = dead_end.inward_points(line)
    var runs = replace(edit runs_at_node[dead_end.outer], Runs {})
    edit at_base = runs_at_node[dead_end.base]
    for i in 1..points.size {
      runs.step(points[i - 1], points[i])
      is_at_base = i + 1 == points.size
      if runs.has_slender(ratio) or (is_at_base and runs.has_slender_with(at_base, ratio)) {
        grid.set(points[i - 1].x, points[i - 1].y, true)
        runs.clear()
      }
    }

    at_base.merge(runs)
  }

  Anchors { grid }
}

internal fn Anchors.has(self, point: Point) -> Bool { @grid.is_filled(point.x, point.y) }

// For each dead end, by its outer node, whether there's an anchor on it or on one of its twigs.
// Each twig has to come before what it hangs from.
internal fn Anchors.anchored_nodes(self, all: [DeadEnd], line: Centerline) -> List<Bool> {
  var is_anchored = List.filled(line.nodes.size, false)
  for dead_end in all {
    if is_anchored[dead_end.outer] or @lie_on(dead_end, line) {
      is_anchored[dead_end.outer] = true
      is_anchored[dead_end.base] = true
    }
  }

  is_anchored
}

// A dead end's base doesn't count, since it isn't cut with it.
fn Anchors.lie_on(self, dead_end: DeadEnd, line: Centerline) -> Bool {
  base = line.nodes[dead_end.base].point.cell()
  line.branches[dead_end.branch].points.any(point => @has(point) and point.cell() != base)
}

// Thinning takes the corner that a whisker hung from. If that was an anchor, the cells that now cut
// the corner take its place.
internal fn Anchors.move_onto(edit self, lines: Grid) {
  lost = @grid.filled_positions().filter(at => not lines.cells[at])
  @grid.set_all(lost, false)
  for at in lost {
    @grid.set_all(neighbors(at, lines.stride()).filter(next => lines.cells[next]), true)
  }
}

// A way along the line, with the greatest width on it.
data Run { steps: Steps = Steps {}, width: F64 }

fn Run.plus(self, other: Run) -> Run {
  Run { steps: @steps.plus(other.steps), width: max(@width, other.width) }
}

fn Run.is_slender(self, ratio: F64) -> Bool {
  not lengths.is_under(@steps.length(), ratio, least_widths * @width)
}

// The runs that end at one point, and could yet be the first to become slender.
type Runs { longest_first: List<Run> = [] }

// Starts a run at the point where these end, and takes them all on to one of its neighbors.
fn Runs.step(edit self, from: Point, to: Point) {
  @longest_first.push(Run { width: from.width() })
  step = Run { steps: Steps.between(from, to), width: to.width() }
  for edit run in @longest_first { run = run.plus(step) }
  @keep_best()
}

// Adds those that came to the same point by another branch.
fn Runs.merge(edit self, take others: Runs) {
  @longest_first.append(others.longest_first)
  @longest_first.sort_by(run => -run.steps.length())
  @keep_best()
}

fn Runs.clear(edit self) { @longest_first.clear() }

// Drops each run that's neither longer nor narrower than another. Both end at the same point, so
// they can only go on in the same ways, and the other is slender wherever the dropped one would be.
// That leaves at most one run for each width.
fn Runs.keep_best(edit self) {
  var narrowest = F64.infinity()
  @longest_first.retain(run => {
    is_best = run.width < narrowest
    narrowest = min(narrowest, run.width)
    is_best
  })
}

fn Runs.has_slender(self, ratio: F64) -> Bool { @longest_first.any(run => run.is_slender(ratio)) }

// Whether a slender run comes up to a junction as one of these, and goes down another twig there.
fn Runs.has_slender_with(self, others: Runs, ratio: F64) -> Bool {
  @longest_first.any(run => others.longest_first.any(other => run.plus(other).is_slender(ratio)))
}
