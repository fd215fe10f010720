import ./samples { solid }

fn points_at(places: [(Int, Int)], left: Int, top: Int, is_mirrored: Bool) -> List<Point> {
  places.map(((x, y)) => {
    Point { x: left + if is_mirrored { 1 - x } else { x }, y: top + y, clearance: 1.0 }
  })
}

test "segments that cross at a corner are found, even where it's the corner of a tile" {
  (left, top, is_mirrored) = (each(2..7), each(2..7), each(false, true))
  shape = solid(10, 10)
  var drawing = Drawing.new(shape)
  drawing.draw(0, points_at([(1, 0), (0, 1)], left, top, is_mirrored), 0, 1)
  drawing.draw(1, points_at([(0, 0), (0, 2), (1, 1)], left, top, is_mirrored), 0, 2)

  // Only the one that strays from its points has any to keep.
  expect drawing.erase_crowded().map(chord => chord.branch) == [1]
  expect drawing.erase_crowded() == []
}
