import centerline { Cell, Centerline, Grid, WhiskerRatio, find, thin }
import random
import ../model
import ../notation { ends, ways }
import ../samples { Sample, Stroke }
import ../slender_model { has_slender_run }

fn bar_with_spur(spur: Int) -> Grid {
  Grid.filled_by(41, 19, (x, y) => y >= 12 or (x == 20 and y >= 12 - spur))
}

test "a spur goes if it's shorter than the bar is wide, and stays if it's longer" {
  expect ends(find(bar_with_spur(2), whisker_ratio: 0.0)).has(Cell { x: 20, y: 10 })
  expect ends(find(bar_with_spur(2))) == [Cell { x: 3, y: 15 }, Cell { x: 37, y: 15 }]
  expect ends(find(bar_with_spur(6))).has(Cell { x: 20, y: 6 })
  expect ends(find(bar_with_spur(6), whisker_ratio: 2.0)).size == 2
}

test "the default ratio is 1" (sample: Sample) {
  expect find(sample.grid()) == find(sample.grid(), whisker_ratio: 1.0)
}

test "a ratio can't be negative or NaN" { expect WhiskerRatio.of(each(-0.001, 0.0 / 0.0)) is none }

test "a whisker that leads to a pin stays, wherever on it the pin is" {
  pin = Cell { x: 20, y: each(10, 11, 12) }
  expect ends(find(bar_with_spur(2), [pin])).has(Cell { x: 20, y: 10 })
}

test "a whisker goes even if its tip has a fork that's long for the thin place it's in" {
  shape = Grid.filled_by(61, 24, (x, y) => y >= 3 or (x - 30).abs() == 2 - y)
  expect ends(find(shape, whisker_ratio: 0.0)).size == 4
  expect ends(find(shape)).size == 2
}

test "of the short twigs at a line's end, the longest stays" {
  lines = Grid.parse("""
    .........#.......
    ......#..#.......
    .......#.#.......
    ........#........
    ........#........
    ........#........
    ########.########
    """)

  expect ends(find(lines, whisker_ratio: 5.0))
    == [Cell { x: 9, y: 0 }, Cell { x: 0, y: 6 }, Cell { x: 16, y: 6 }]
}

test "an infinite ratio takes all from a loop but the ways to pins" {
  lines = Grid.parse("""
    .#.......#.
    #.#.....#..
    .#.#####...
    ........#..
    .........##
    """)

  expect find(lines, whisker_ratio: F64.infinity()).branches.size == 1
  expect ends(find(lines, [Cell { x: 9, y: 0 }], F64.infinity())) == [Cell { x: 9, y: 0 }]
}

test "an infinite ratio leaves a tree's longest path" {
  lines = Grid.parse("""
    ...#......#....
    ...#......#....
    ...#......#....
    ##.#.####.#.###
    ..#.#....#.#...
    """)

  line = find(lines, whisker_ratio: F64.infinity())
  expect line.branches.size == 1 and ends(line) == [Cell { x: 0, y: 3 }, Cell { x: 14, y: 3 }]
}

// Returns the branches that are left when unpinned ends are taken away for as long as there are
// any.
fn essential_branches(line: Centerline) -> List<Int> {
  var left = List.filled_by(line.branches.size, branch => branch)
  loop {
    loose = line.nodes.first_where(node => {
      not node.is_pinned and node.branches.count(branch => left.has(branch)) == 1
    }) else return left

    left.retain(branch => not loose.branches.has(branch))
  }
}

// Whether a cell is in a filled square of four.
fn is_in_clump(grid: Grid, cell: Cell) -> Bool {
  [(-1, -1), (-1, 1), (1, -1), (1, 1)].any(((dx, dy)) => {
    grid.is_filled(cell.x + dx, cell.y)
      and grid.is_filled(cell.x, cell.y + dy)
      and grid.is_filled(cell.x + dx, cell.y + dy)
  })
}

test "a clump at a junction is thinned once the whisker that it held is gone" {
  lines = Grid.parse("""
    ..##.#.#.#.
    .#..#.#.#.#
    #.##.###.#.
    #..#.###...
    .##.#.#.##.
    """)

  pins = [Cell { x: 2, y: 2 }, Cell { x: 7, y: 2 }, Cell { x: 6, y: 4 }]
  expect_pruning_keeps_rules(lines, pins, 3.0)
  expect thin(lines, pins).is_filled(6, 2) and not find(lines, pins, 3.0).grid.is_filled(6, 2)
}

// The cells of `whole` that `line` has lost, or has in its dead ends within a distance of a cell.
fn loose_cells_near(whole: Centerline, line: Centerline, near: Cell, distance: F64) -> Set<Cell> {
  var cells = Set.of(
    model.cells_where(whole.grid, true).filter(cell => not line.grid.is_filled(cell.x, cell.y))
  )
  essential = essential_branches(line)
  for index, branch in line.branches {
    if essential.has(index) { continue }
    for point in branch.points {
      if F64(model.squared_distance(point.cell(), near)).sqrt() < distance + 1e-9 {
        cells.add(point.cell())
      }
    }
  }

  cells
}

fn expect_pruning_keeps_rules(shape: Grid, pins: [Cell], ratio: F64) {
  whole = find(shape, pins, 0.0)
  line = find(shape, pins, ratio)
  expect whole.grid == thin(shape, pins)
  expect model.topology(line.grid) == model.topology(shape)
  expect pins.all(pin => line.grid.is_filled(pin.x, pin.y))
  expect model.cells_where(line.grid, true).all(cell => whole.grid.is_filled(cell.x, cell.y))

  // Loops and the ways to pins lose cells only at a junction, which may be a solid clump.
  for index in essential_branches(whole) {
    points = whole.branches[index].points
    for point in points[1..points.size - 1] {
      expect line.grid.is_filled(point.x, point.y) or is_in_clump(whole.grid, point.cell())
    }
  }

  // No whisker is left, unless it or a shorter one at its junction stays for a slender run.
  for branch in line.branches {
    (from, to) = (line.nodes[branch.from], line.nodes[branch.to])
    for (tip, base) in [(from, to), (to, from)] {
      if tip.kind() == :end and not tip.is_pinned and base.kind() == :junction {
        expect branch.length() >= ratio * base.point.width()
          or has_slender_run(
            whole,
            loose_cells_near(whole, line, base.point.cell(), branch.length()),
            ratio,
          )
      }
    }
  }

  // The result is a thinned grid, and is its own centerline.
  expect thin(line.grid, pins) == line.grid
  expect find(line.grid, pins, ratio).grid == line.grid
}

test "pruning keeps its rules on any shape" (sample: Sample, seed: u64) {
  shape = sample.grid()
  expect_pruning_keeps_rules(
    shape,
    samples.pins_in(shape, seed),
    each(0.5, 1.0, 3.0, F64.infinity()),
  )
}

test "a ribbon with ragged edges becomes one line, which isn't eaten from its ends" (seed: u64) {
  expect_one_line_in_ribbon(seed, each(1.5, 10.0))
}

test "a line that runs out to a ragged corner has no fork there" {
  expect_one_line_in_ribbon(each(2, 5897102615609788909), 1.5)
}

fn expect_one_line_in_ribbon(seed: u64, ratio: F64) {
  var rng = random.new(seed)
  tops = List.filled_by(100, _ => rng.below(3))
  bottoms = List.filled_by(100, _ => 14 + rng.below(3))
  line = find(Grid.filled_by(100, 17, (x, y) => tops[x] <= y <= bottoms[x]), [], ratio)
  expect line.branches.size == 1

  // The unpruned line stops half a width from each end, and a whisker that's longer than its last
  // stretch may replace that. A whisker's length is at most 12, on a diagonal.
  expect ends(line).any(end => end.x <= 20) and ends(line).any(end => end.x >= 79)
}

test "a star keeps each of its long arms, at any angle" (turn: u8) {
  arm_count = each(3, 4, 5)
  arms = List.filled_by(arm_count, arm => {
    angle = F64(Int(turn) + 360 * arm / arm_count).to_radians()
    Stroke {
      from: (25.0, 25.0),
      to: (25.0 + 20.0 * angle.cos(), 25.0 + 20.0 * angle.sin()),
      radius: 3.0,
    }
  })

  tips = ends(find(Grid.filled_by(51, 51, (x, y) => arms.any(arm => arm.covers(x, y)))))
  expect tips.size == arm_count
  expect arms.all(
    arm => tips.any(tip => (F64(tip.x) - arm.to.0).hypot(F64(tip.y) - arm.to.1) <= 4.0)
  )
}

test "a flat-ended crossbar of nearly four widths goes whole, unless the ratio is lower" {
  cross = Grid.filled_by(57, 121, (x, y) => 21 <= x <= 35 or 53 <= y <= 67)
  expect ways(find(cross)) == ["(28, 7) to (28, 113)"]
  expect ways(find(cross, whisker_ratio: 0.9)) == [
    "(28, 7) to (28, 60)",
    "(7, 60) to (28, 60)",
    "(28, 60) to (49, 60)",
    "(28, 60) to (28, 113)",
  ]
}

// A bar with five side branches, which are as thick as it is and stick out by `length`.
fn comb(thickness: Size, length: Size) -> Grid {
  Grid.filled_by(200, thickness + length, (x, y) => {
    y < thickness or (30 <= x < 180 and x % 30 < thickness)
  })
}

test "a comb keeps all of its long teeth, however far they are from its ends" {
  (thickness, length) = (each(1, 3, 7), each(37, 150))
  tips = ends(find(comb(thickness, length), whisker_ratio: each(0.5, 1.0, 3.0)))
  expect tips.size == 7 and tips.count(tip => tip.y >= length) == 5
}

// Returns the cells of `whole` that can't be reached from `kept` in so many steps along it.
fn cells_beyond(whole: Grid, kept: Grid, steps: Int) -> List<Cell> {
  var front = model.cells_where(kept, true), far = Set.of(model.cells_where(whole, true))
  for _ in 0..=steps {
    front.retain(cell => far.swap_remove(cell))
    front = front.flat_map(model.around)
  }

  far.keys()
}

test "nothing that's pruned from a long tree is far from the line that's left" (seed: u64) {
  expect_little_is_pruned(samples.tree(seed))
}

// The shape repeats itself, and has spurs of about one width. So whatever one round of pruning does
// to its end, the next can do to the new end.
test "nothing that's pruned from a string of beads with spurs is far from the line that's left" (
  seed: u64,
) {
  var rng = random.new(seed)
  radius = 14 + rng.below(8)
  spacing = radius * (160 + rng.below(30)) / 100
  expect_little_is_pruned(samples.beads(radius, spacing, radius + rng.below(radius / 2)))
}

fn expect_little_is_pruned(shape: Grid) {
  whole = find(shape, whisker_ratio: 0.0)
  widest = whole.branches.flat_map(branch => branch.points.map(point => point.width())).max()
    else panic("it has a line")

  // A whisker is under `ratio` widths long, after the loss of a hook that's under one width long.
  for ratio in [0.5, 1.0, 3.0] {
    steps = ((ratio + 1.0) * widest).ceil().to_int() else panic("a width is finite")
    expect cells_beyond(whole.grid, find(shape, [], ratio).grid, steps) == []
  }
}

test "a string of beads with a spur at each neck keeps its line from end to end" {
  line = find(samples.beads(16, 27, 23))
  columns = model.cells_where(line.grid, true).map(cell => cell.x)

  // The outer beads' middles are at 13 and 202. Each end may lose a hook and a whisker, which are
  // under 31 cells each.
  expect List.filled_by(66, i => i + 75).filter(x => not columns.has(x)) == []
}

test "a shape that's the same at both ends loses the short fork at both" {
  // Each tip is 19.2 cells from the middle of a disk that's 23 wide.
  shape = Grid.filled_by(41, 25, (x, y) => {
    (dx, dy) = ((x - 20).abs(), (y - 12).abs())
    dx * dx + dy * dy <= 144 or (dx <= 18 and dy == max(dx - 15, 0))
  })

  expect ends(find(shape, whisker_ratio: 0.0)).size == 4
  expect find(shape).nodes.count(node => node.kind() == :junction) == 0
}
