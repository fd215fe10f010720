// Short ways for a test to write down its input, and to read a line.

import ./centerline { Cell, Centerline, Grid }

pub fn cells(places: [(Int, Int)]) -> List<Cell> { places.map(((x, y)) => Cell { x, y }) }

// Reads a picture whose rows are parted by slashes.
pub fn picture(rows: Str) -> Grid { Grid.parse(rows.replace("/", "\n")) }

pub fn ends(line: Centerline) -> List<Cell> {
  line.nodes.filter(node => node.kind() == :end).map(node => node.point.cell())
}

// Says where each of a line's branches starts and stops.
pub fn ways(line: Centerline) -> List<Text> {
  line.branches.map(branch => {
    (from, to) = (line.nodes[branch.from].point, line.nodes[branch.to].point)
    "({from.x}, {from.y}) to ({to.x}, {to.y})"
  })
}
