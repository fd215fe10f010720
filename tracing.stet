// Reads a thinned grid as a graph.

import ./grid { Cell, Grid }
import ./neighborhood { Neighborhood, neighbors }

// The same lines twice: as cells in a grid of the shape's size, and as a graph. Each filled cell is
// either one node, or an inner point of one branch.
pub data Centerline { grid: Grid, nodes: List<Node>, branches: List<Branch> }

// A cell of the centerline. Its clearance is the distance from its center to the center of the
// nearest cell that's empty in the shape, so it's at least 1.
pub data Point { x: Int, y: Int, clearance: F64 }

// A place where branches meet or stop. `branches` has their positions in the Centerline's list, and
// has a branch twice if both of its ends are here.
pub data Node { point: Point, is_pinned: Bool, branches: List<Int> }

// A waypoint is a pin in the middle of a line, or the first cell of a ring that has no other node.
pub type NodeKind = dot | end | waypoint | junction

// A polyline between two nodes, given by their positions in the Centerline's list. It has a point
// for each cell on the way, including both nodes' cells.
pub data Branch { from: Int, to: Int, points: List<Point> }

pub fn Point.cell(self) -> Cell { Cell { x: @x, y: @y } }

// How many cells wide the shape is here. An empty cell's edge is half a cell nearer than its
// center.
pub fn Point.width(self) -> F64 { 2.0 * @clearance - 1.0 }

fn Point.is_diagonal_to(self, other: Point) -> Bool { @x != other.x and @y != other.y }

// The distance to a neighboring point.
internal fn Point.step_to(self, other: Point) -> F64 {
  if @is_diagonal_to(other) { 2.0.sqrt() } else { 1.0 }
}

pub fn Node.kind(self) -> NodeKind {
  match @branches.size {
    0 => :dot
    1 => :end
    2 => :waypoint
    else => :junction
  }
}

internal fn Node.is_loose_end(self) -> Bool { @kind() == :end and not @is_pinned }

// The length of the polyline, in which a diagonal step counts as the square root of 2.
pub fn Branch.length(self) -> F64 {
  var diagonal_steps = 0
  for i in 1..@points.size {
    diagonal_steps += Int(@points[i].is_diagonal_to(@points[i - 1]))
  }

  F64(@points.size - 1 - diagonal_steps) + F64(diagonal_steps) * 2.0.sqrt()
}

// Makes a node of each pin, and of each cell that hasn't exactly two links, and follows the links
// between them.
internal fn trace(take lines: Grid, pins: Grid, squared_clearances: [Int]) -> Centerline {
  claim identical(result.grid, old lines)

  var tracer = Tracer { lines, squared_clearances, links_left: List.filled(lines.cells.size, 0) }
  for at, is_filled in lines.cells {
    if not is_filled { continue }
    links = Neighborhood.of(lines, at).links()
    tracer.links_left[at] = links
    if links.count_ones() != 2 or pins.cells[at] { tracer.add_node(at, pins.cells[at]) }
  }

  for node in 0..tracer.nodes.size { tracer.follow_branches(node) }

  // Any link that's left is in a ring with no node on it.
  for at in 0..lines.cells.size {
    if tracer.links_left[at] != 0 {
      tracer.add_node(at, is_pinned: false)
      tracer.follow_branches(tracer.nodes.size - 1)
    }
  }

  Tracer { nodes, branches, .. } = take tracer
  Centerline { grid: lines, nodes, branches }
}

type Tracer {
  lines: read Grid,
  squared_clearances: [Int],

  // For each cell, the links that no branch has followed yet.
  links_left: List<u8>,
  node_at: Map<Int, Int> = Map(),
  nodes: List<Node> = [],
  branches: List<Branch> = [],
}

fn Tracer.point_at(self, at: Int) -> Point {
  cell = @lines.cell_at(at)
  Point { x: cell.x, y: cell.y, clearance: F64(@squared_clearances[at]).sqrt() }
}

fn Tracer.add_node(edit self, at: Int, is_pinned: Bool) {
  @node_at[at] = @nodes.size
  @nodes.push(Node { point: @point_at(at), is_pinned, branches: [] })
}

// Adds each branch that leaves a node and hasn't been followed from its other end.
fn Tracer.follow_branches(edit self, from: Int) {
  start = @lines.index_of(@nodes[from].point.x, @nodes[from].point.y)
  while @links_left[start] != 0 {
    var at = start, points: List<Point> = [@point_at(start)]
    loop {
      at = @follow_link(at)
      points.push(@point_at(at))
      if @node_at.get(at) is some(to) {
        @add_branch(Branch { from, to, points })
        break
      }
    }
  }
}

// Uses up one of a cell's links, and returns the cell that it leads to.
fn Tracer.follow_link(edit self, at: Int) -> Int {
  direction = @links_left[at].trailing_zeros()
  next = neighbors(at, @lines.stride())[direction]
  @links_left[at] &= ~(u8(1) << direction)
  @links_left[next] &= ~(u8(1) << (7 - direction))
  next
}

fn Tracer.add_branch(edit self, take branch: Branch) {
  @nodes[branch.from].branches.push(@branches.size)
  @nodes[branch.to].branches.push(@branches.size)
  @branches.push(branch)
}
