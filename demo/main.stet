// Finds the centerline of a river that flows around an island, and prints it with its widths.

import centerline { Cell, Centerline, Grid, Node }

const river_picture: Str = embed "river.txt"

fn main() {
  river = Grid.parse(river_picture)

  // Without a pin at the mouth, the line would stop half a width from the edge.
  line = centerline.find(river, pins: [Cell { x: 0, y: 10 }])

  Console.print("# is the centerline, O is a node, and x is a whisker that was pruned.")
  print_picture(river, line)
  for branch in line.branches {
    mean_width = branch.points.sum(point => point.width()) / F64(branch.points.size)
    ends = "{label(line.nodes[branch.from])} to {label(line.nodes[branch.to])}"
    Console.print("{ends}: {branch.length().to_fixed(1)} long, {mean_width.to_fixed(1)} wide")
  }
}

fn label(node: Node) -> Text { "{node.kind().name} ({node.point.x}, {node.point.y})" }

fn print_picture(shape: Grid, line: Centerline) {
  unpruned = centerline.thin(shape)
  nodes = Set.of(line.nodes.map(node => node.point.cell()))
  for y in 0..shape.height {
    var row = ""
    for x in 0..shape.width {
      row.push(
        if nodes.has(Cell { x, y }) {
          'O'
        } else if line.grid.is_filled(x, y) {
          '#'
        } else if unpruned.is_filled(x, y) {
          'x'
        } else if shape.is_filled(x, y) {
          '.'
        } else {
          ' '
        }
      )
    }

    Console.print(row.trim_end())
  }
}
