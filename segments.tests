import ./cleaning_model
import ./graph { Point }
import ./samples { solid }
import ./simplifying_model

fn from_origin(x: Int, y: Int) -> Segment {
  Segment { from: Cell { x: 0, y: 0 }, to: Cell { x, y } }
}

test "a cell beside a segment is measured straight across" {
  expect from_origin(4, 3).distance_to(Cell { x: 1, y: 0 }) == 0.6
}

test "a cell beyond an end is measured from that end" {
  length = each(0..20)
  expect from_origin(length, length).distance_to(Cell { x: -3, y: 0 }) == 3.0
  expect from_origin(length, length).distance_to(Cell { x: length, y: length + 3 }) == 3.0
}

test "cells beside a segment and beyond it can be exactly as remote" {
  segment = from_origin(3, 3)
  expect segment.remoteness(Cell { x: 2, y: 0 }) == segment.remoteness(Cell { x: 4, y: 4 })
}

test "a long segment's remoteness doesn't overflow" {
  segment = from_origin(10_000_000, 1)
  expect segment.remoteness(Cell { x: 20_000_000, y: 0 })
    > segment.remoteness(Cell { x: 20_000_000, y: 1 })
}

test "a segment's cells are those whose insides it passes through" {
  (from, to) = (Cell { x: 7, y: 7 }, Cell { x: each(0..15), y: each(0..15) })
  cells = Segment { from, to }.cells_within(solid(15, 15))
  expect cells.map(found => Set.of(found))
    == Set.of(cleaning_model.cells_between(from, to) + [from, to])
}

test "two segments meet just if they have a place in common that isn't an end of both" {
  points = List.filled_by(16, i => Point { x: i % 4, y: i / 4, clearance: 1.0 })
  pairs: List<List<Point>> =
    points.flat_map(a => points.filter(b => b != a).map(b => List.filled_by(2, i => [a, b][i])))
  for a in pairs {
    for b in pairs {
      (one, other) = (
        Segment { from: a[0].cell(), to: a[1].cell() },
        Segment { from: b[0].cell(), to: b[1].cell() },
      )
      expect one.meets(other) == not simplifying_model.false_meetings([a, b]).is_empty()
    }
  }
}
