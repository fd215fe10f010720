import ./exact_ties { ties }
import ./graph { Branch, Node }
import ./samples { solid }

// Returns the columns that are cut from a level line with these clearances and two loose ends.
fn columns_cut(clearances: [F64], ratio: F64) -> List<Int> {
  points = List.filled_by(clearances.size, x => Point { x, y: 0, clearance: clearances[x] })
  line = Centerline {
    grid: solid(points.size, 1),
    nodes: [points[0], points[points.size - 1]].map(point => {
      Node { point, is_pinned: false, branches: [0] }
    }),
    branches: [Branch { from: 0, to: 1, points }],
  }

  points_to_cut(line, ratio, Anchors.of(line, ratio)).map(point => point.x)
}

test "an end is a hook just if it loses over half a cell of clearance for each cell of length" {
  expect columns_cut([1.0, 1.5, 2.0, 2.5, 3.0, 3.0], 1.0) == []
  expect columns_cut([1.0, 1.5, 2.0, 2.5, 3.01, 3.0], 1.0) == [0, 1, 2, 3]
}

test "a hook stops where the line becomes a taper" {
  expect columns_cut([1.0, 2.0, 3.0, 3.5, 4.0, 4.0], 1.0) == [0, 1]
}

test "a hook of exactly the least length stays" {
  clearances = [1.0, 1.0, 2.0, 3.0, 4.5, 4.5, 4.6]
  expect columns_cut(clearances, 0.5) == []
  expect columns_cut(clearances, 0.501) == [0, 1, 2, 3]
}

test "a hook of exactly the least length stays at any ratio of a few decimal places" {
  // A longer end would rise too slowly to be a hook.
  for tie in ties().filter(tie => tie.length < tie.width - 1) {
    clearances = List.filled_by(tie.length + 1, x => {
      1.0 + (tie.clearance() - 1.0) * F64(x) / F64(tie.length)
    })

    expect columns_cut(clearances, tie.ratio) == []
    expect columns_cut(clearances, tie.ratio + 1e-9).size == tie.length
  }
}

test "hooks at both ends go from their tips inward, and leave the cell between them" {
  expect columns_cut([1.0, 2.0, 3.0, 2.0, 1.0], 1.0) == [0, 1, 4, 3]
}
