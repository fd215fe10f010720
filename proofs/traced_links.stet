// Why following each link once gives a graph that draws the grid.

part of tracing

// One cell's links.

spec fn tally(links: u8) -> Int {
  opaque

  claim result >= 0 and (result == 0) == (links == 0)

  links.count_ones()
}

spec fn are_links_of(links: u8, lines: Grid, at: Int) -> Bool {
  tally(links) == link_count(lines, at) and every direction in 0..8 {
    has_link(links, direction) == is_linked(lines, at, direction)
  }
}

spec fn lacks_just(after: u8, before: u8, direction: Int) -> Bool {
  tally(after) == tally(before) - 1 and every other in 0..8 {
    has_link(after, other) == (has_link(before, other) and other != direction)
  }
}

proof fn links_are_counted(links: u8, lines: Grid, at: Int) {
  require every direction in 0..8 {
    has_link(links, direction) == around(lines.cells, lines.stride(), at).is_linked(direction)
  }

  claim if lines.cells.get(at) == true { are_links_of(links, lines, at) }
}

proof fn empty_cell_has_no_links(lines: Grid, at: Int) {
  require lines.cells.get(at) != true
  claim are_links_of(0, lines, at)
}

proof fn link_goes_both_ways(lines: Grid, at: Int, direction: Int) {
  require 0 <= direction < 8, is_linked(lines, at, direction)

  spec next = at + offset(lines, direction)
  claim lines.cells.get(at) == true and lines.cells.get(next) == true and next != at
  claim is_linked(lines, next, 7 - direction) and next + offset(lines, 7 - direction) == at
}

// The links that are left.

spec fn left_at(links_left: [u8], at: Int) -> Int { tally(links_left.get(at) else 0) }

spec fn total_left(links_left: [u8]) -> Int {
  claim result >= 0

  links_left.sum(links => tally(links))
}

spec fn is_left(links_left: [u8], at: Int, direction: Int) -> Bool {
  0 <= at < links_left.size and has_link(links_left[at], direction)
}

// Each link that's left is one of the grid's, and is left at its other end too.
spec fn are_paired(lines: Grid, links_left: [u8]) -> Bool {
  opaque

  claim if result { links_left.size == lines.cells.size }

  links_left.size == lines.cells.size and every at in 0..links_left.size {
    every direction in 0..8 {
      if has_link(links_left[at], direction) {
        is_linked(lines, at, direction)
          and is_left(links_left, at + offset(lines, direction), 7 - direction)
      }
    }
  }
}

proof fn all_links_are_paired(lines: Grid, links_left: [u8]) {
  require links_left.size == lines.cells.size
  require every at, links in links_left { are_links_of(links, lines, at) }
  claim are_paired(lines, links_left)
  claim every at, is_filled in lines.cells { is_filled or links_left[at] == 0 }
}

proof fn linked_cell_is_filled(lines: Grid, links_left: [u8], at: Int) {
  require are_paired(lines, links_left), 0 <= at < links_left.size, links_left[at] != 0
  claim lines.cells[at]
}

spec fn uses_one_link(lines: Grid, before: [u8], after: [u8], a: Int, b: Int) -> Bool {
  every at in 0..before.size {
    every direction in 0..8 {
      if has_link(before[at], direction) and not is_left(after, at, direction) {
        (at == a and at + offset(lines, direction) == b)
          or (at == b and at + offset(lines, direction) == a)
      }
    }
  }
}

// Each link that has been used up is a step of the polyline.
spec fn uses_links(lines: Grid, before: [u8], after: [u8], points: [Point]) -> Bool {
  every at in 0..before.size {
    every direction in 0..8 {
      if has_link(before[at], direction) and not is_left(after, at, direction) {
        has_step(lines, points, at, at + offset(lines, direction))
      }
    }
  }
}

proof fn step_uses_link(
  lines: Grid,
  first: [u8],
  before: [u8],
  after: [u8],
  points: [Point],
  longer: [Point],
) {
  require points.size > 0, longer.size == points.size + 1
  require every i, point in points { identical(longer[i], point) }
  require uses_links(lines, first, before, points)

  spec a = spot(lines, points[points.size - 1])
  spec b = spot(lines, longer[points.size])

  require uses_one_link(lines, before, after, a, b)

  claim uses_links(lines, first, after, longer)

  // A longer polyline still has every step that it had.
  prove every at in 0..first.size {
    every direction in 0..8 {
      if has_step(lines, points, at, at + offset(lines, direction)) {
        has_step(lines, longer, at, at + offset(lines, direction))
      }
    }
  }
}

// The tracer's state.

spec fn Tracer.has_index(self) -> Bool {
  (every index, node in @nodes {
    is_on(@lines, node.point)
      and is_measured(@lines, @squared_clearances, node.point)
      and @node_at.get(spot(@lines, node.point)) == index
  })
    and every at: Int {
      if @node_at.get(at) is some(index) {
        0 <= index < @nodes.size
          and spot(@lines, @nodes[index].point) == at
          and @lines.cells.get(at) == true
      }
    }
}

// A cell that isn't a node has two links, and a branch uses both of them or neither.
spec fn Tracer.has_links_in_order(self) -> Bool {
  are_paired(@lines, @links_left) and every at, is_filled in @lines.cells {
    if not @node_at.has(at) {
      (left_at(@links_left, at) == 0 or left_at(@links_left, at) == 2)
        and (not is_filled or link_count(@lines, at) == 2)
    }
  }
}

spec fn Tracer.are_measured(self, points: [Point]) -> Bool {
  every point in points { is_measured(@lines, @squared_clearances, point) }
}

spec fn Tracer.has_passed(self, points: [Point]) -> Bool {
  every i in 1..points.size - 1 {
    not @node_at.has(spot(@lines, points[i])) and left_at(@links_left, spot(@lines, points[i])) == 0
  }
}

// Each of the grid's links is either left or drawn.
spec fn Tracer.loses_no_link(self) -> Bool {
  every at in 0..@lines.cells.size {
    every direction in 0..8 {
      if is_linked(@lines, at, direction) and not is_left(@links_left, at, direction) {
        is_drawn(@lines, @branches, at, at + offset(@lines, direction))
      }
    }
  }
}

spec fn Tracer.counts_links(self) -> Bool {
  every node in @nodes {
    node.branches.size + left_at(@links_left, spot(@lines, node.point))
      == link_count(@lines, spot(@lines, node.point))
  }
}

// What holds between one branch and the next.
spec fn Tracer.is_sound(self) -> Bool {
  @has_index()
    and @has_links_in_order()
    and @loses_no_link()
    and @counts_links()
    and joins_its_nodes(@lines, @nodes, @branches)
    and lists_its_branches(@nodes, @branches)
    and share_no_cell(@lines, @branches)
    and every branch in @branches { @are_measured(branch.points) and @has_passed(branch.points) }
}

spec fn Tracer.has_pins(self, pins: Grid) -> Bool {
  (every node in @nodes { pins.cells.get(spot(@lines, node.point)) == node.is_pinned })
    and every at, is_filled in @lines.cells {
      if is_filled and pins.cells.get(at) != false { @node_at.has(at) }
    }
}

spec fn Tracer.has_nodes_of(self, earlier: Tracer) -> Bool {
  @nodes.size == earlier.nodes.size and every i, node in earlier.nodes {
    identical(@nodes[i].point, node.point) and @nodes[i].is_pinned == node.is_pinned
  }
}

// What following one branch does to the links.
spec fn Tracer.has_walked(self, earlier: Tracer, branch: Branch) -> Bool {
  points = branch.points
  if points.size < 2 { return false }
  (start, end) = (spot(@lines, points[0]), spot(@lines, points[points.size - 1]))
  @node_at.get(start) == branch.from
    and @node_at.get(end) == branch.to
    and is_polyline(@lines, points)
    and @are_measured(points)
    and never_returns(@lines, points)
    and @has_passed(points)
    and (every i in 1..points.size - 1 {
      left_at(earlier.links_left, spot(@lines, points[i])) == 2
    })
    and are_paired(@lines, @links_left)
    and uses_links(@lines, earlier.links_left, @links_left, points)
    and every at in 0..@links_left.size {
      if @node_at.has(at) {
        left_at(@links_left, at)
          == left_at(earlier.links_left, at) - Int(at == start) - Int(at == end)
      } else {
        left_at(@links_left, at) == 0 or left_at(@links_left, at) == left_at(earlier.links_left, at)
      }
    }
}

proof fn one_point_per_cell(lines: Grid, squares: [Int], a: Point, b: Point) {
  require is_on(lines, a), is_on(lines, b), spot(lines, a) == spot(lines, b)
  require is_measured(lines, squares, a), is_measured(lines, squares, b)
  claim identical(a, b)
}

proof fn new_branch_keeps_sound(before: Tracer, walked: Tracer, after: Tracer, branch: Branch) {
  require before.is_sound(), walked.has_walked(before, branch)
  require identical(walked, Tracer { ..before, links_left: walked.links_left })
  require identical(after, Tracer { ..walked, nodes: after.nodes, branches: after.branches })
  require after.has_nodes_of(walked), identical(after.branches, walked.branches + [branch])
  require lists_its_branches(after.nodes, after.branches)
  require every i, node in walked.nodes {
    after.nodes[i].branches.size == node.branches.size + Int(branch.from == i) + Int(branch.to == i)
  }

  claim after.is_sound()

  spec lines = before.lines
  spec last = branch.points[branch.points.size - 1]
  prove after.has_index()
  prove after.has_links_in_order()
  one_point_per_cell(
    lines,
    before.squared_clearances,
    branch.points[0],
    before.nodes[branch.from].point,
  )
  one_point_per_cell(lines, before.squared_clearances, last, before.nodes[branch.to].point)
  prove joins_its_nodes(lines, after.nodes, after.branches)
  prove after.counts_links()
  drawing_only_adds(lines, before.branches, branch)
  prove after.loses_no_link()
  prove every earlier in before.branches { are_apart(lines, branch.points, earlier.points) }
  prove share_no_cell(lines, after.branches)
}

proof fn drawing_only_adds(lines: Grid, branches: [Branch], branch: Branch) {
  claim every at in 0..lines.cells.size {
    every direction in 0..8 {
      if is_drawn(lines, branches, at, at + offset(lines, direction))
          or has_step(lines, branch.points, at, at + offset(lines, direction)) {
        is_drawn(lines, branches + [branch], at, at + offset(lines, direction))
      }
    }
  }
}

proof fn finished_graph_is_right(tracer: Tracer, pins: Grid) {
  require tracer.is_sound(), tracer.has_pins(pins), every links in tracer.links_left { links == 0 }

  spec line = Centerline { grid: tracer.lines, nodes: tracer.nodes, branches: tracer.branches }
  claim draws_its_grid(line) and marks_pins(line, pins)
  claim takes_clearances_from(line, tracer.squared_clearances)

  spec lines = tracer.lines
  prove has_every_link(line)

  // A cell that isn't a node has links, and the branch that drew one of them passes it.
  prove every at in 0..lines.cells.size {
    if lines.cells[at] and not tracer.node_at.has(at) {
      any branch in line.branches { passes(lines, branch.points, at) }
    }
  } by {
    prove any direction in 0..8 {
      is_drawn(lines, line.branches, at, at + offset(lines, direction))
    }
  }
}
