// What it means for a graph to draw a grid. Nothing here is ever run.

part proofs/graph_pieces

import ./graph { Branch, Centerline, Node, Point }
import ./grid { Grid }
import ./neighborhood { is_linked, link_count, offset }
import ./topology { has_groups, keeps_colors_apart, shows_color, shows_colors, touches }

// Whether the nodes and branches draw exactly the cells of the line's grid.
internal spec fn draws_its_grid(line: Centerline) -> Bool {
  opaque

  joins_its_nodes(line.grid, line.nodes, line.branches)
    and lists_its_branches(line.nodes, line.branches)
    and repeats_no_cell(line.grid, line.nodes, line.branches)
    and has_every_cell(line)
    and has_every_link(line)
}

// Whether the graph falls into exactly as many pieces as a grid's filled cells do.
internal spec fn has_pieces_of(line: Centerline, grid: Grid) -> Bool {
  every count: Int {
    has_pieces(line, count) == has_groups(grid.cells, grid.stride(), true, count)
  }
}

// Whether the nodes can be painted in `count` colors with no branch between two colors.
spec fn has_pieces(line: Centerline, count: Int) -> Bool {
  opaque

  any colors: List<Int> {
    paints_nodes(line, colors) and every color in 0..count { colors.has(color) }
  }
}

spec fn paints_nodes(line: Centerline, colors: [Int]) -> Bool {
  colors.size == line.nodes.size
    and every branch in line.branches { colors.get(branch.from) == colors.get(branch.to) }
}

// The position of a point's cell.
internal spec fn spot(grid: Grid, point: Point) -> Int {
  opaque

  grid.position(point.x, point.y)
}

// Each node is on a filled cell, and each branch runs from one node to another along links.
internal spec fn joins_its_nodes(grid: Grid, nodes: [Node], branches: [Branch]) -> Bool {
  (every node in nodes { is_on(grid, node.point) }) and every branch in branches {
    branch.points.size >= 2
      and is_polyline(grid, branch.points)
      and 0 <= branch.from < nodes.size
      and 0 <= branch.to < nodes.size
      and identical(branch.points[0], nodes[branch.from].point)
      and identical(branch.points[branch.points.size - 1], nodes[branch.to].point)
  }
}

internal spec fn is_on(grid: Grid, point: Point) -> Bool {
  opaque

  grid.has(point.x, point.y)
}

internal spec fn is_polyline(grid: Grid, points: [Point]) -> Bool {
  (every point in points { is_on(grid, point) }) and every i in 1..points.size {
    is_link(grid, spot(grid, points[i - 1]), spot(grid, points[i]))
  }
}

internal spec fn is_link(grid: Grid, a: Int, b: Int) -> Bool {
  opaque

  any direction in 0..8 {
    is_linked(grid, a, direction) and b == a + offset(grid, direction)
  }
}

// A node lists a branch once for each of the branch's ends that's there, and lists nothing else.
internal spec fn lists_its_branches(nodes: [Node], branches: [Branch]) -> Bool {
  every index, node in nodes {
    every b: Int {
      node.branches.count_of(b)
        == if 0 <= b < branches.size {
          Int(branches[b].from == index) + Int(branches[b].to == index)
        } else {
          0
        }
    }
  }
}

// No two nodes or inner points of branches are on the same cell.
spec fn repeats_no_cell(grid: Grid, nodes: [Node], branches: [Branch]) -> Bool {
  (every a in 0..nodes.size {
    every b in 0..a { spot(grid, nodes[a].point) != spot(grid, nodes[b].point) }
  })
    and (every node in nodes {
      every branch in branches { not passes(grid, branch.points, spot(grid, node.point)) }
    })
    and share_no_cell(grid, branches)
}

internal spec fn share_no_cell(grid: Grid, branches: [Branch]) -> Bool {
  (every branch in branches { never_returns(grid, branch.points) })
    and every a in 0..branches.size {
      every b in 0..a { are_apart(grid, branches[a].points, branches[b].points) }
    }
}

internal spec fn never_returns(grid: Grid, points: [Point]) -> Bool {
  every i in 1..points.size - 1 {
    every j in 1..i { spot(grid, points[i]) != spot(grid, points[j]) }
  }
}

internal spec fn are_apart(grid: Grid, a: [Point], b: [Point]) -> Bool {
  every i in 1..a.size - 1 { not passes(grid, b, spot(grid, a[i])) }
}

// Whether one of a polyline's inner points is at a cell.
internal spec fn passes(grid: Grid, points: [Point], at: Int) -> Bool {
  any i in 1..points.size - 1 { spot(grid, points[i]) == at }
}

// Each filled cell is a node, or an inner point of a branch.
spec fn has_every_cell(line: Centerline) -> Bool {
  every at, is_filled in line.grid.cells {
    if is_filled {
      (any node in line.nodes { spot(line.grid, node.point) == at })
        or any branch in line.branches { passes(line.grid, branch.points, at) }
    }
  }
}

// Each link is a step of some branch, and a node has as many branches as its cell has links.
internal spec fn has_every_link(line: Centerline) -> Bool {
  (every at in 0..line.grid.cells.size {
    every direction in 0..8 {
      if is_linked(line.grid, at, direction) {
        is_drawn(line.grid, line.branches, at, at + offset(line.grid, direction))
      }
    }
  })
    and every node in line.nodes {
      node.branches.size == link_count(line.grid, spot(line.grid, node.point))
    }
}

internal spec fn is_drawn(grid: Grid, branches: [Branch], a: Int, b: Int) -> Bool {
  opaque

  any branch in branches { has_step(grid, branch.points, a, b) }
}

internal spec fn has_step(grid: Grid, points: [Point], a: Int, b: Int) -> Bool {
  opaque

  any i in 1..points.size {
    (spot(grid, points[i - 1]) == a and spot(grid, points[i]) == b)
      or (spot(grid, points[i - 1]) == b and spot(grid, points[i]) == a)
  }
}

// Whether each point's clearance is the root of its cell's entry in `squares`.
internal spec fn takes_clearances_from(line: Centerline, squares: [Int]) -> Bool {
  (every node in line.nodes { is_measured(line.grid, squares, node.point) })
    and every branch in line.branches {
      every point in branch.points { is_measured(line.grid, squares, point) }
    }
}

internal spec fn is_measured(grid: Grid, squares: [Int], point: Point) -> Bool {
  opaque

  squares.get(spot(grid, point)) is some(square) and is_root(point.clearance, square)
}

internal spec fn is_root(root: F64, square: Int) -> Bool {
  opaque

  claim if result { Int.min_value() <= square <= Int.max_value() }

  Int.min_value() <= square <= Int.max_value() and identical(root, F64(square).sqrt())
}

// Whether each filled cell of `pins` that's on the line is a pinned node, and no other node is one.
internal spec fn marks_pins(line: Centerline, pins: Grid) -> Bool {
  (every node in line.nodes {
    pins.cells.get(spot(line.grid, node.point)) == node.is_pinned
  })
    and every at, is_filled in line.grid.cells {
      if is_filled and pins.cells.get(at) == true {
        any node in line.nodes { spot(line.grid, node.point) == at }
      }
    }
}
