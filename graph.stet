// The centerline that `find` returns: its nodes, its branches and their points.

import ./grid { Cell, Grid }
import ./lengths { Steps }

// The same lines twice: as cells in a grid of the shape's size, and as a graph. Each filled cell is
// either one node, or an inner point of one branch, unless a tolerance dropped that point.
pub data Centerline { grid: Grid, nodes: List<Node>, branches: List<Branch> }

// A cell of the centerline. Its clearance is the distance from its center to the center of the
// nearest cell that's empty in the shape, so it's at least 1.
pub data Point { x: Int, y: Int, clearance: F64 }

// A place where branches meet or stop. `branches` has their indexes in the Centerline's list, and
// has a branch twice if both of its ends are here.
pub data Node { point: Point, is_pinned: Bool, branches: List<Int> }

// A waypoint is a pin in the middle of a line, or the first cell of a ring that has no other node.
pub type NodeKind = dot | end | waypoint | junction

// A polyline between two nodes, given by their indexes in the Centerline's list. It has both
// nodes' points, and one for each cell on the way that a tolerance didn't drop.
pub data Branch { from: Int, to: Int, points: List<Point> }

pub fn Point.cell(self) -> Cell { Cell { x: @x, y: @y } }

// How many cells wide the shape is here. An empty cell's edge is half a cell nearer than its
// center.
pub fn Point.width(self) -> F64 { 2.0 * @clearance - 1.0 }

pub fn Node.kind(self) -> NodeKind {
  match @branches.size {
    0 => :dot
    1 => :end
    2 => :waypoint
    else => :junction
  }
}

internal fn Node.is_loose_end(self) -> Bool { @kind() == :end and not @is_pinned }

// The sum of the straight distances from each point to the next.
pub fn Branch.length(self) -> F64 {
  // Runs along a row, a column or a diagonal are counted in steps, so that rounding doesn't make
  // their length depend on how many points they have.
  var steps = Steps {}, slanted = 0.0
  for i in 1..@points.size {
    columns = (@points[i].x - @points[i - 1].x).abs()
    rows = (@points[i].y - @points[i - 1].y).abs()
    if columns == rows {
      steps.diagonal += rows
    } else if columns == 0 or rows == 0 {
      steps.straight += columns + rows
    } else {
      slanted += F64(columns).hypot(F64(rows))
    }
  }

  steps.length() + slanted
}
