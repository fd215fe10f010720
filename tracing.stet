// Reads a thinned grid as a graph.

part proofs/traced_links

import ./graph { Branch, Centerline, Node, Point }
import ./graph_rules {
  are_apart, draws_its_grid, has_every_link, has_step, is_drawn, is_link, is_measured, is_on,
  is_polyline, joins_its_nodes, lists_its_branches, marks_pins, never_returns, passes,
  share_no_cell, spot, takes_clearances_from,
}
import ./grid { Grid }
import ./neighborhood { Neighborhood, around, has_link, is_linked, link_count, neighbors, offset }

// Makes a node of each pin, and of each cell that hasn't exactly two links, and follows the links
// between them.
internal fn trace(take lines: Grid, pins: Grid, squared_clearances: [Int]) -> Centerline {
  claim identical(result.grid, old lines)
  claim draws_its_grid(result) and marks_pins(result, pins)
  claim takes_clearances_from(result, squared_clearances)

  var tracer = Tracer { lines, squared_clearances, links_left: List.filled(lines.cells.size, 0) }
  tracer.find_nodes(pins)
  tracer.follow_all(pins)
  proof finished_graph_is_right(tracer, pins)
  Tracer { nodes, branches, .. } = take tracer
  Centerline { grid: lines, nodes, branches }
}

type Tracer {
  lines: read Grid,
  squared_clearances: [Int],

  // For each cell, the links that no branch has followed yet.
  links_left: List<u8>,
  node_at: Map<Int, Int> = Map(),
  nodes: List<Node> = [],
  branches: List<Branch> = [],
}

// Notes each cell's links, and adds all the nodes but those of plain rings.
fn Tracer.find_nodes(edit self, pins: Grid) {
  proved require @links_left.size == @lines.cells.size and every links in @links_left { links == 0 }
  proved require @node_at.is_empty() and @nodes.is_empty() and @branches.is_empty()
  claim @is_sound() and @has_pins(pins)

  for at in 0..@lines.cells.size {
    invariant every cell: Int {
      @node_at.has(cell)
        == (0 <= cell < at
          and @lines.cells[cell]
          and (link_count(@lines, cell) != 2 or pins.cells.get(cell) != false))
    }

    invariant every node in @nodes {
      node.branches.is_empty() and pins.cells.get(spot(@lines, node.point)) == node.is_pinned
    }

    if not @lines.cells[at] {
      proof empty_cell_has_no_links(@lines, at)
      continue
    }

    links = links_at(@lines, at)
    @links_left[at] = links
    if links.count_ones() != 2 or pins.cells[at] { @add_node(at, pins.cells[at]) }
  }

  proof all_links_are_paired(@lines, @links_left)
}

fn links_at(lines: Grid, at: Int) -> u8 {
  claim if lines.cells[at] {
    are_links_of(result, lines, at) and result.count_ones() == tally(result)
  }

  links = Neighborhood.of(lines, at).links()
  proof links_are_counted(links, lines, at)
  links
}

// Follows every link.
fn Tracer.follow_all(edit self, pins: Grid) {
  proved require @is_sound() and @has_pins(pins)
  claim @is_sound() and @has_pins(pins)
  claim every links in @links_left { links == 0 }

  for node in 0..@nodes.size {
    invariant every cell, index in @node_at { index >= node or @links_left.get(cell) == 0 }

    @follow_branches(node)
  }

  // Any link that's left is in a ring with no node on it.
  for at in 0..@lines.cells.size {
    invariant @is_sound() and @has_pins(pins)
    invariant every cell in 0..@links_left.size {
      if cell < at or @node_at.has(cell) { @links_left[cell] == 0 }
    }

    if @links_left[at] != 0 {
      @start_ring(at, pins)
      @follow_branches(@nodes.size - 1)
    }
  }
}

fn Tracer.start_ring(edit self, at: Int, pins: Grid) {
  proved require @is_sound() and @has_pins(pins)
  proved require 0 <= at < @links_left.size and @links_left[at] != 0 and not @node_at.has(at)
  claim @is_sound() and @has_pins(pins)
  claim @nodes.size > 0 and spot(@lines, @nodes[@nodes.size - 1].point) == at
  claim every cell: Int {
    @node_at.has(cell) == (cell == at or (old self).node_at.has(cell))
  }

  proof linked_cell_is_filled(@lines, @links_left, at)
  @add_node(at, is_pinned: false)
}

fn Tracer.point_at(self, at: Int) -> Point {
  proved require @lines.cells.get(at) == true
  claim is_on(@lines, result) and spot(@lines, result) == at
  claim is_measured(@lines, @squared_clearances, result)

  cell = @lines.cell_at(at)
  Point { x: cell.x, y: cell.y, clearance: F64(@squared_clearances[at]).sqrt() }
}

fn Tracer.add_node(edit self, at: Int, is_pinned: Bool) {
  proved require @has_index() and @lines.cells.get(at) == true and not @node_at.has(at)
  claim @has_index()
  claim every cell: Int {
    @node_at.has(cell) == (cell == at or (old self).node_at.has(cell))
  }

  claim @nodes.size == (old self).nodes.size + 1
  claim every i, node in (old self).nodes { identical(@nodes[i], node) }
  claim @nodes.last() is some(node)
    and spot(@lines, node.point) == at
    and node.is_pinned == is_pinned
    and node.branches.is_empty()

  @node_at[at] = @nodes.size
  @nodes.push(Node { point: @point_at(at), is_pinned, branches: [] })
}

// Adds each branch that leaves a node and hasn't been followed from its other end.
fn Tracer.follow_branches(edit self, from: Int) {
  proved require @is_sound() and 0 <= from < @nodes.size
  claim @is_sound() and @has_nodes_of(old self)
  claim @links_left.get(spot(@lines, @nodes[from].point)) == 0
  claim every cell, links in (old self).links_left {
    if links == 0 { @links_left[cell] == 0 }
  }

  start = @lines.position_of(@nodes[from].point.x, @nodes[from].point.y)
  prove start == spot(@lines, @nodes[from].point)
  while @links_left[start] != 0 {
    decreases left_at(@links_left, start)
    invariant every cell, links in (old self).links_left {
      if links == 0 { @links_left[cell] == 0 }
    }

    spec before = self
    branch = @follow_branch(from, start)
    spec walked = self
    @add_branch(branch)
    proof new_branch_keeps_sound(before, walked, self, @branches[@branches.size - 1])
  }
}

// Uses up the links from a node to the next one, and returns them as a branch.
fn Tracer.follow_branch(edit self, from: Int, start: Int) -> Branch {
  proved require @has_index() and @has_links_in_order() and @node_at.get(start) == from
  proved require 0 <= start < @links_left.size and @links_left[start] != 0
  claim result.from == from and @has_walked(old self, result)

  var at = start, points: List<Point> = [@point_at(start)]
  loop {
    decreases total_left(@links_left)
    invariant points.size > 0 and spot(@lines, points[0]) == start
    invariant spot(@lines, points[points.size - 1]) == at and 0 <= at < @links_left.size
    invariant is_polyline(@lines, points) and @are_measured(points)
    invariant are_paired(@lines, @links_left)
    invariant uses_links(@lines, (old self).links_left, @links_left, points)

    // Each cell on the way had both its links, so no branch has been there, and nor has this one.
    invariant every i in 1..points.size {
      not @node_at.has(spot(@lines, points[i]))
        and left_at((old self).links_left, spot(@lines, points[i])) == 2
        and left_at(@links_left, spot(@lines, points[i])) == Int(i == points.size - 1)
    }

    invariant every i in 1..points.size {
      every j in 1..i { spot(@lines, points[i]) != spot(@lines, points[j]) }
    }

    invariant every cell in 0..@links_left.size {
      if @node_at.has(cell) {
        left_at(@links_left, cell)
          == left_at((old self).links_left, cell) - Int(cell == start and points.size > 1)
      } else {
        cell == at
          or left_at(@links_left, cell) == 0
          or left_at(@links_left, cell) == left_at((old self).links_left, cell)
      }
    }

    spec links_before = @links_left
    spec points_before = points
    at = @follow_link(at)
    points.push(@point_at(at))
    proof step_uses_link(
      @lines,
      (old self).links_left,
      links_before,
      @links_left,
      points_before,
      points,
    )
    if @node_at.get(at) is some(to) { return Branch { from, to, points } }
  }
}

// Uses up one of a cell's links, and returns the cell that it leads to.
fn Tracer.follow_link(edit self, at: Int) -> Int {
  proved require are_paired(@lines, @links_left) and left_at(@links_left, at) > 0
  claim are_paired(@lines, @links_left) and is_link(@lines, at, result)
  claim @lines.cells.get(result) == true and result != at
  claim total_left(@links_left) < total_left((old self).links_left)
  claim uses_one_link(@lines, (old self).links_left, @links_left, at, result)
  claim every cell: Int {
    left_at(@links_left, cell)
      == left_at((old self).links_left, cell) - Int(cell == at or cell == result)
  }

  direction = @links_left[at].trailing_zeros()
  next = neighbors(at, @lines.stride())[direction]
  prove next == at + offset(@lines, direction)
  proof link_goes_both_ways(@lines, at, direction)
  @links_left[at] = without_link(@links_left[at], direction)
  @links_left[next] = without_link(@links_left[next], 7 - direction)
  next
}

fn without_link(links: u8, direction: Int) -> u8 {
  proved require 0 <= direction < 8 and has_link(links, direction)
  claim lacks_just(result, links, direction)

  links & ~(u8(1) << direction)
}

fn Tracer.add_branch(edit self, take branch: Branch) {
  claim @has_nodes_of(old self) and identical(@branches, (old self).branches + [old branch])
  claim every i, node in (old self).nodes {
    @nodes[i].branches.size
      == node.branches.size + Int((old branch).from == i) + Int((old branch).to == i)
  }

  claim if lists_its_branches((old self).nodes, (old self).branches) {
    lists_its_branches(@nodes, @branches)
  }

  @nodes[branch.from].branches.push(@branches.size)
  @nodes[branch.to].branches.push(@branches.size)
  @branches.push(branch)
}
