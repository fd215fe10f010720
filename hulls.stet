// The convex hulls of a branch's stretches.
//
// The point of a stretch that's farthest from a segment is a corner of its hull, even when reading
// order settles a tie. A winding line is split at each of its turns, and looking at all its points
// every time would take minutes.

import ./segments { Segment }
import ./tracing { Point }

const block_size = 32

// A binary tree, in which each entry has the positions of one hull's corners. The second half of
// the list is for the whole blocks of points, and any other entry i joins entries 2i and 2i + 1.
internal type Hulls { tree: List<List<Int>> }

internal fn Hulls.of(points: [Point]) -> Hulls {
  blocks = points.size / block_size
  var tree = List.filled(2 * blocks, List<Int>())
  for block in 0..blocks {
    tree[blocks + block] = corners(points, List.filled_by(block_size, i => block * block_size + i))
  }

  for i in reverse 1..blocks { tree[i] = corners(points, tree[2 * i] + tree[2 * i + 1]) }

  Hulls { tree }
}

// Returns some of the positions in `start..end`, which include all the corners of their hull.
internal fn Hulls.outer_points(self, start: Size, end: Size) -> List<Int> {
  (first_block, end_block) = (start.ceil_div(block_size), end / block_size)
  if first_block >= end_block { return List.filled_by(end - start, i => start + i) }

  var found = List<Int>()
  for i in start..first_block * block_size { found.push(i) }
  for i in end_block * block_size..end { found.push(i) }

  var low = @tree.size / 2 + first_block, high = @tree.size / 2 + end_block
  while low < high {
    if low % 2 == 1 { found.extend(@tree[low]) }
    if high % 2 == 1 { found.extend(@tree[high - 1]) }
    (low, high) = ((low + 1) / 2, high / 2)
  }

  found
}

// Returns those of two or more positions whose points are the corners of their hull, by Andrew's
// monotone chain.
fn corners(points: [Point], positions: [Int]) -> List<Int> {
  downward = positions.sorted_by(i => (points[i].y, points[i].x))
  one_side(points, downward) + one_side(points, downward.reversed())
}

// Leaves out the last corner, which is the first of the other side.
fn one_side(points: [Point], positions: [Int]) -> List<Int> {
  var side = List<Int>()
  for next in positions {
    while side is [.., a, b] and not turns_left(points[a], points[b], points[next]) {
      _ = side.pop()
    }

    side.push(next)
  }

  _ = side.pop()
  side
}

fn turns_left(a: Point, b: Point, c: Point) -> Bool {
  Segment { from: a.cell(), to: b.cell() }.across(c.cell()) > 0
}
