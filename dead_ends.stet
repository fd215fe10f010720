// Finds the branches that lead nowhere: to no loop and to no pin.

import ./graph { Centerline, Point }
import ./lengths { Steps }

// A branch that hangs from the node `base`. Beyond its other node, `outer`, there are only more
// dead ends. Its reach is the steps of the way from its base to the farthest tip.
internal data DeadEnd {
  branch: Int,
  base: Int,
  outer: Int,
  reach: Steps,

  // The middle branch of a piece with no loop or pin leads out to tips in both directions. This is
  // its reach from `outer`.
  reach_back: Steps? = none,
}

internal fn DeadEnd.turned_around(self) -> DeadEnd? {
  DeadEnd {
    branch: @branch,
    base: @outer,
    outer: @base,
    reach: try @reach_back,
    reach_back: @reach,
  }
}

internal fn DeadEnd.inward_points(self, line: Centerline) -> List<Point> {
  branch = line.branches[@branch]
  if branch.from == @outer { branch.points } else { branch.points.reversed() }
}

// Returns the dead ends by rising reach, so each comes before the one that it hangs from. Of
// equal ones, that whose farthest tip is first in reading order comes last, as if it were longer.
//
// This walks in from all the tips at one speed. In a piece with no loop or pin, where every branch
// is a dead end both ways, they therefore all hang toward the middle of its longest path.
internal fn find(line: Centerline) -> List<DeadEnd> {
  var walk = Walk {
    line,
    awaited: line.nodes.map(node => node.branches.size),
    is_entered: List.filled(line.branches.size, false),
  }

  for index, node in line.nodes {
    walk.go_on_from(index, tip: line.grid.position_of(node.point.x, node.point.y), walked: Steps {})
  }

  var found = List<DeadEnd>(), farthest_tip = List.filled(line.nodes.size, Steps {})
  while walk.under_way.pop(arrives_sooner) is some(arrival) {
    decreases walk.ways_left()

    Arrival { branch, base, outer, tip, steps } = arrival
    walk.awaited[base] -= 1
    is_middle = walk.awaited[base] == 0 and not line.nodes[base].is_pinned
    reach_back: Steps? = if is_middle {
      farthest_tip[base].plus(Steps.along(line.branches[branch]))
    } else {
      none
    }

    found.push(DeadEnd { branch, base, outer, reach: steps, reach_back })
    farthest_tip[base] = steps
    walk.go_on_from(base, tip, steps)
  }

  found
}

// A dead end that the walk is coming along. `tip` is the position of its farthest tip, so tips
// compare in reading order, and `steps` lead from there to its base.
type Arrival { branch: Int, base: Int, outer: Int, tip: Int, steps: Steps }

type Walk {
  line: read Centerline,

  // For each node, how many of its branches the walk hasn't arrived by.
  awaited: List<Int>,
  is_entered: List<Bool>,
  under_way: Heap<Arrival> = Heap(),
}

spec fn Walk.ways_left(self) -> Int {
  @is_entered.count(is_entered => not is_entered) + @under_way.size
}

// Leaves a node if it has just one way left, unless the walk is already coming along that way.
fn Walk.go_on_from(edit self, outer: Int, tip: Int, walked: Steps) {
  claim @ways_left() == (old self).ways_left()

  node = @line.nodes[outer]
  if node.is_pinned or @awaited[outer] != 1 { return }
  branch = node.branches.first_where(branch => not @is_entered[branch]) else return
  @is_entered[branch] = true

  way = @line.branches[branch]
  base = if way.from == outer { way.to } else { way.from }
  steps = walked.plus(Steps.along(way))
  @under_way.push(Arrival { branch, base, outer, tip, steps }, arrives_sooner)
}

// No two that are under way share a tip, so this leaves no tie to the heap. It would settle one by
// what else it holds, which includes other pieces.
fn arrives_sooner(a: Arrival, b: Arrival) -> Bool {
  (a_reach, b_reach) = (a.steps.length(), b.steps.length())
  if a_reach == b_reach { a.tip > b.tip } else { a_reach < b_reach }
}
