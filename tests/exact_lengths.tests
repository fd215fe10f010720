// A dead end that's exactly as long as its limit isn't short.

import centerline { Cell, Grid, find }
import ../notation { ends, ways }

test "by default, a spur stays from the moment that it's one width long" {
  // The junction is 19 rows into the bar, where the width is 39.2. So the branch is 39 or 40 long.
  // The spur is 3 wide, so that it isn't slender.
  spur = each(21, 22)
  shape = Grid.filled_by(201, 70, (x, y) => y >= 29 or (99 <= x <= 101 and y >= 29 - spur))
  whole = find(shape, whisker_ratio: 0.0)
  junction = whole.nodes.first_where(node => node.kind() == :junction) else panic("it has a spur")
  expect junction.point.y == 48
  expect ends(find(shape)).size == if spur == 22 { 3 } else { 2 }
}

test "a branch of exactly the least length stays" {
  lines = Grid.parse("#.......#\n.#.....#.\n..##.##..\n....#....\n....#....\n....#....")
  expect find(lines, whisker_ratio: 2.0).grid == lines
  expect ends(find(lines, whisker_ratio: 2.01)).size == 2
}

test "a branch of exactly the least length stays at a ratio that an F64 can't hold" {
  // The stem is 55 long, and the bar is 25 wide.
  shape = Grid.filled_by(201, 73, (x, y) => y >= 48 or 100 <= x <= 108)
  expect ways(find(shape, whisker_ratio: 2.2))
    == ["(104, 4) to (104, 59)", "(104, 59) to (12, 60)", "(104, 59) to (188, 60)"]
  expect ways(find(shape, whisker_ratio: 2.21)) == ["(12, 60) to (188, 60)"]
}

test "a stretch of exactly the least length isn't short, even from partway along a branch" {
  shape = Grid.parse("""
    #........
    .#.......
    ..#......
    ...#####.
    ...#####.
    ...#####.
    ...#####.
    ...#####.
    .....####
    .....#...
    """)

  pins = [Cell { x: 0, y: 0 }]
  expect find(shape, pins) == find(shape, pins, 0.99)
  expect "{find(shape, pins).grid}" == """
    #........
    .#.......
    ..#......
    ...#.....
    ....#....
    .....#...
    .....#...
    ......#..
    ......###
    .....#...
    """
}

test "a stretch of exactly the least length keeps its twig after any number of diagonal steps" {
  // Just above the fork, the shape is 3 wide, and it's 3 straight steps to the farthest tip.
  lead = each(1..=40)
  head = Grid.parse("""
    #####.
    #####.
    #####.
    #####.
    #####.
    ..####
    ..#...
    """)

  shape = Grid.filled_by(lead + 6, lead + 7, (x, y) => {
    (x == y and x < lead) or head.is_filled(x - lead, y - lead)
  })

  pins = [Cell { x: 0, y: 0 }]
  expect find(shape, pins).grid.is_filled(lead + 2, lead + 6)
  expect find(shape, pins) == find(shape, pins, 0.99)
  expect not find(shape, pins, 1.01).grid.is_filled(lead + 2, lead + 6)
}
