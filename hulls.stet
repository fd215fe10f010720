// The convex hulls of a branch's stretches.
//
// The point of a stretch that's farthest from a segment is a corner of its hull, even when reading
// order settles a tie. A winding line is split at each of its turns, and looking at all its points
// every time would take minutes.

import ./graph { Point }
import ./segments { Segment }

const shortest_span = 32

// The span doubles from each level to the next.
internal type Hulls { levels: List<Level> }

// For each whole stretch of `span` points, where in that stretch its hull's corners are.
type Level { span: Size, corners: List<List<Int>> }
  claim every hull in @corners {
    every i in hull { 0 <= i < @span }
  }

internal fn Hulls.of(points: [Point]) -> Hulls {
  var levels = List<Level>(), span = shortest_span
  while span <= points.size {
    invariant if levels.last() is some(halves) { span == 2 * halves.span }

    var level = Level { span, corners: [] }
    for stretch in 0..points.size / span {
      candidates = levels.last()?.corners_of_pair(stretch) else List.filled_by(span, i => i)
      level.corners.push(corners(points[stretch * span..], candidates))
    }

    levels.push(level)
    span *= 2
  }

  Hulls { levels }
}

// Returns some of the indexes in `start..end`, which include all the corners of their hull.
internal fn Hulls.outer_points(self, start: Size, end: Size) -> List<Int> {
  claim every i in result { start <= i < end }

  // This works in from both ends, by single points and then by longer and longer stretches.
  var found = List<Int>(), low = min(start.round_up(shortest_span), end)
  var high = max(end - end % shortest_span, low)
  for i in start..low { found.push(i) }
  for i in high..end { found.push(i) }
  for level in @levels {
    invariant start <= low or low == end
    invariant low <= high <= end

    if high - low >= level.span and low / level.span % 2 == 1 {
      level.add_corners(low, edit found)
      low += level.span
    }

    if high - low >= level.span and high / level.span % 2 == 1 {
      high -= level.span
      level.add_corners(high, edit found)
    }
  }

  found
}

// The corners of both halves of a stretch of the next level.
fn Level.corners_of_pair(self, pair: Int) -> List<Int> {
  claim every i in result { 0 <= i < 2 * @span }

  @corners[2 * pair] + @corners[2 * pair + 1].map(i => @span + i)
}

fn Level.add_corners(self, start: Int, edit found: List<Int>) {
  claim every i in found { (old found).has(i) or start <= i < start + @span }

  for i in @corners[start / @span] { found.push(start + i) }
}

// Returns those of two or more indexes whose points are the corners of their hull, by Andrew's
// monotone chain.
fn corners(points: [Point], indexes: [Int]) -> List<Int> {
  claim every i in result { indexes.has(i) }

  downward = indexes.sorted_by(i => (points[i].y, points[i].x))
  one_side(points, downward) + one_side(points, downward.reversed())
}

// Leaves out the last corner, which is the first of the other side.
fn one_side(points: [Point], indexes: [Int]) -> List<Int> {
  claim every i in result { indexes.has(i) }

  var side = List<Int>()
  for next in indexes {
    while side is [.., a, b] and not turns_left(points[a], points[b], points[next]) {
      _ = side.pop()
    }

    side.push(next)
  }

  _ = side.pop()
  side
}

fn turns_left(a: Point, b: Point, c: Point) -> Bool {
  Segment { from: a.cell(), to: b.cell() }.across(c.cell()) > 0
}
