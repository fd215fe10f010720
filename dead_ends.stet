// Finds the branches that lead nowhere: to no loop and to no pin.

import ./tracing { Centerline }

// A branch that hangs from the node `base`. Beyond its other node, `outer`, there are only more
// dead ends. Its reach is the length of the way from its base to the farthest tip.
internal data DeadEnd {
  branch: Int,
  base: Int,
  outer: Int,
  reach: F64,

  // The middle branch of a piece with no loop or pin leads out to tips in both directions. This is
  // its reach from `outer`.
  reach_back: F64? = none,
}

internal fn DeadEnd.turned_around(self) -> DeadEnd? {
  DeadEnd {
    branch: @branch,
    base: @outer,
    outer: @base,
    reach: try @reach_back,
    reach_back: @reach,
  }
}

// Returns the dead ends by rising reach, so each comes before the one that it hangs from.
//
// This walks in from all the tips at one speed. In a piece with no loop or pin, where every branch
// is a dead end both ways, they therefore all hang toward the middle of its longest path.
internal fn find(line: Centerline) -> List<DeadEnd> {
  var walk = Walk {
    line,
    awaited: line.nodes.map(node => node.branches.size),
    is_entered: List.filled(line.branches.size, false),
  }

  for node in 0..line.nodes.size { walk.go_on_from(node, 0.0) }

  var found = List<DeadEnd>(), farthest_tip = List.filled(line.nodes.size, 0.0)
  while walk.under_way.pop(arrives_sooner) is some(dead_end) {
    decreases walk.ways_left()

    base = dead_end.base
    walk.awaited[base] -= 1
    is_middle = walk.awaited[base] == 0 and not line.nodes[base].is_pinned
    reach_back: F64? = if is_middle {
      farthest_tip[base] + line.branches[dead_end.branch].length()
    } else {
      none
    }

    found.push(DeadEnd { ..dead_end, reach_back })
    farthest_tip[base] = dead_end.reach
    walk.go_on_from(base, dead_end.reach)
  }

  found
}

type Walk {
  line: read Centerline,

  // For each node, how many of its branches the walk hasn't arrived by.
  awaited: List<Int>,
  is_entered: List<Bool>,
  under_way: Heap<DeadEnd> = Heap(),
}

spec fn Walk.ways_left(self) -> Int {
  @is_entered.count(is_entered => not is_entered) + @under_way.size
}

// Leaves a node if it has just one way left, unless the walk is already coming along that way.
fn Walk.go_on_from(edit self, outer: Int, distance: F64) {
  claim @ways_left() == (old self).ways_left()

  node = @line.nodes[outer]
  if node.is_pinned or @awaited[outer] != 1 { return }
  branch = node.branches.first_where(branch => not @is_entered[branch]) else return
  @is_entered[branch] = true

  way = @line.branches[branch]
  base = if way.from == outer { way.to } else { way.from }
  @under_way.push(DeadEnd { branch, base, outer, reach: distance + way.length() }, arrives_sooner)
}

fn arrives_sooner(a: DeadEnd, b: DeadEnd) -> Bool { a.reach < b.reach }
