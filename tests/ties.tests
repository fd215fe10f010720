// Which whiskers stay, when they're exactly as long and can't all go.

import centerline { Cell, Grid, find }

const letter_t = """
  #######
  #######
  #######
  ..###..
  ..###..
  ..###..
  ..###..
  ..###..
  """

const left_turn = """
  .......
  .##....
  ...#...
  ...#...
  ...#...
  ...#...
  ...#...
  .......
  """

// Copies of a picture, one empty column apart.
fn row_of(copies: Int, picture: Str) -> Grid {
  one = Grid.parse(picture)
  pitch = one.width + 1
  Grid.filled_by(copies * pitch - 1, one.height, (x, y) => one.is_filled(x % pitch, y))
}

test "a T's line turns left, in each of its copies" {
  copies = each(1, 2, 20)
  line = find(row_of(copies, letter_t))
  expect "{line.grid}" == "{row_of(copies, left_turn)}"
  expect line.branches.size == copies
}

test "a pin on one T turns just that T's line" {
  expect "{find(row_of(2, letter_t), [Cell { x: 13, y: 1 }]).grid}" == """
    ...............
    .##.........##.
    ...#.......#...
    ...#.......#...
    ...#.......#...
    ...#.......#...
    ...#.......#...
    ...............
    """
}

test "a T's line turns left in the hole of a frame" {
  letter = Grid.parse(letter_t)
  shape = Grid.filled_by(11, 12, (x, y) => {
    x is 0 | 10 or y is 0 | 11 or letter.is_filled(x - 2, y - 2)
  })

  expect "{find(shape).grid}" == """
    .#########.
    #.........#
    #.........#
    #..##.....#
    #....#....#
    #....#....#
    #....#....#
    #....#....#
    #....#....#
    #.........#
    #.........#
    .#########.
    """
}

test "a plus keeps its top and left arms, in each of its copies" {
  plus = Grid.filled_by(9, 9, (x, y) => 3 <= x <= 5 or 3 <= y <= 5)
  top_and_left = """
    .........
    ....#....
    ....#....
    ....#....
    .###.....
    .........
    .........
    .........
    .........
    """

  copies = each(1, 4)
  expect "{find(row_of(copies, "{plus}")).grid}" == "{row_of(copies, top_and_left)}"
}

test "a T whose right arm is longer has no tie, and turns right" {
  shape = Grid.filled_by(8, 8, (x, y) => y < 3 or 2 <= x <= 4)
  expect "{find(shape).grid}" == """
    ........
    ....###.
    ...#....
    ...#....
    ...#....
    ...#....
    ...#....
    ........
    """
}

// The ends of the one line that's left when every dead end is a whisker.
fn last_ends(picture: Str) -> List<(Int, Int)> {
  line = find(Grid.parse(picture), whisker_ratio: F64.infinity())
  line.nodes.map(node => (node.point.x, node.point.y))
}

test "a tip in a higher row comes before one that's further left" {
  picture = """
    ....#.
    ...#..
    ..#...
    .#.#..
    #...#.
    .....#
    """

  expect last_ends(picture) == [(4, 0), (5, 5)]
}

test "of a whisker's farthest tips, the first counts" {
  picture = """
    #...#
    .#.#.
    #.#..
    ..#..
    ..#..
    ..#..
    """

  expect last_ends(picture) == [(0, 0), (2, 5)]
}

test "whiskers with the same steps are exactly as long, even if a twig splits one of them" {
  // As floats, (1 + √2) + √2 is less than 1 + 2√2.
  picture = """
    #...#
    #...#
    .#.#.
    #.#..
    ..#..
    ..#..
    ..#..
    ..#..
    """

  expect last_ends(picture) == [(0, 0), (2, 7)]
}
