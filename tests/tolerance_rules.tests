// What has to hold at any tolerance, on generated shapes.

import centerline { Cell, Grid, Point, find }
import ../model
import ../samples { Sample }
import ../simplifying_model { Fraction, squared_distance_to_segment }

// These are in tenths of a cell, so that the model has them exactly. Points are often just so far
// away. The last is more than any shape's size.
const tolerances = [1, 5, 6, 10, 12, 20, 30, 10_000]

fn expect_tolerance_keeps_rules(shape: Grid, pins: [Cell], ratio: F64) {
  whole = find(shape, pins, ratio)
  for tenths in tolerances {
    line = find(shape, pins, ratio, F64(tenths) / 10.0)
    expect line.grid == whole.grid and line.nodes == whole.nodes
    expect line.branches.map(branch => (branch.from, branch.to))
      == whole.branches.map(branch => (branch.from, branch.to))

    squared_tolerance = Fraction { top: tenths * tenths, bottom: 100 }
    expect line.branches.map(branch => branch.points) == simplifying_model.simplified_together(
      whole.branches.map(branch => branch.points),
      shape,
      squared_tolerance,
    )
    for index, branch in line.branches {
      points = whole.branches[index].points
      expect_only_near_points_dropped(branch.points, points, squared_tolerance)
      expect (branch.length() - length_of(branch.points)).abs() < 1e-9
      expect simplifying_model.empty_cells_inside(shape, points + branch.points.reversed()) == []
      for i in 1..branch.points.size {
        expect simplifying_model.lies_in(
          shape,
          branch.points[i - 1].cell(),
          branch.points[i].cell(),
        )
      }
    }
  }
}

fn expect_only_near_points_dropped(kept: [Point], points: [Point], squared_tolerance: Fraction) {
  expect kept.first() == points.first() and kept.last() == points.last()
  var next = 1
  for point in points[1..] {
    if point == kept[next] {
      next += 1
    } else {
      square = squared_distance_to_segment(point.cell(), kept[next - 1].cell(), kept[next].cell())
      expect not square.exceeds(squared_tolerance)
    }
  }

  expect next == kept.size
}

fn length_of(points: [Point]) -> F64 {
  List
    .filled_by(points.size - 1, i => model.squared_distance(points[i].cell(), points[i + 1].cell()))
    .sum(square => F64(square).sqrt())
}

test "a tolerance keeps its rules on any shape" (sample: Sample, seed: u64, is_pruned: Bool) {
  shape = sample.grid()
  expect_tolerance_keeps_rules(
    shape,
    samples.pins_in(shape, seed),
    if is_pruned { 1.0 } else { 0.0 },
  )
}

test "a tolerance keeps its rules on a long tree" (seed: u64) {
  expect_tolerance_keeps_rules(samples.tree(seed), [], 1.0)
}

// Few of these have segments that would meet, so this always tries enough to have several.
test "a tolerance keeps its rules where lines run close together" {
  (shape, pins) = samples.crowd(u64(each(0..600)))
  expect_tolerance_keeps_rules(shape, pins, 1.0)
}

test "a tolerance keeps its rules on every grid of 4 by 3" {
  for bits in 0..1 << 12 {
    expect_tolerance_keeps_rules(samples.numbered(4, 3, bits), [], 0.0)
  }
}
