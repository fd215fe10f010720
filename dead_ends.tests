import ./centerline
import ./grid { Cell, Grid }

// Each dead end's outer cell, its base cell and its reach, with the picture as its own centerline.
fn dead_ends_of(picture: Str, pins: [Cell] = []) -> List<Text> {
  line = centerline.find(Grid.parse(picture), pins, whisker_ratio: 0.0)
  expect line.grid == Grid.parse(picture)
  find(line).map(dead_end => {
    (outer, base) = (line.nodes[dead_end.outer].point, line.nodes[dead_end.base].point)
    "{outer.x},{outer.y} to {base.x},{base.y}: {dead_end.reach.length().to_fixed(1)}"
  })
}

const forked_tail = """
  .#.......
  #.#....#.
  .#.####..
  .......#.
  ........#
  """

test "a dead end reaches to its farthest tip, and a loop is no dead end" {
  expect dead_ends_of(forked_tail) == ["7,1 to 6,2: 1.4", "8,4 to 6,2: 2.8", "6,2 to 2,1: 7.2"]
}

test "no branch on the way to a pin is a dead end" {
  expect dead_ends_of(forked_tail, [Cell { x: 7, y: 1 }]) == ["8,4 to 6,2: 2.8"]
}

test "a tree hangs toward its middle" {
  picture = """
    #..............
    .#.............
    ..#########.###
    .#.........#...
    #..........#...
    """

  expect dead_ends_of(picture).last() == "2,2 to 11,3: 12.2"
}
