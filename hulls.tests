import random

test "a long zigzag has few outer points" {
  points = List.filled_by(4096, x => Point { x, y: x % 2, clearance: 1.0 })
  expect Hulls.of(points).outer_points(0, 4096).sorted() == [0, 1, 4094, 4095]
}

test "a stretch's outer points have the first of its farthest from any segment" (seed: u64) {
  var rng = random.new(seed)
  width = 1 + rng.below(30)
  var points =
    List.filled_by(1 + rng.below(700), i => Point { x: i % width, y: i / width, clearance: 1.0 })
  if rng.below(2) == 0 { rng.shuffle(edit points) }
  hulls = Hulls.of(points)
  for _ in 0..20 {
    start = rng.below(points.size)
    stretch = List.filled_by(1 + rng.below(points.size - start), i => start + i)
    outer = hulls.outer_points(start, start + stretch.size)
    expect outer.all(i => stretch.has(i))

    (from, to) = (points[rng.below(points.size)].cell(), points[rng.below(points.size)].cell())
    ranks = points.map(point => (Segment { from, to }.remoteness(point.cell()), -point.y, -point.x))
    expect outer.max_by(i => ranks[i]) == stretch.max_by(i => ranks[i])
  }
}
