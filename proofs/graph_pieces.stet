// Why a graph that draws a grid has the grid's pieces: a painting of either gives one of the other.

part of graph_rules

// From the cells to the nodes.

proof fn point_is_filled(grid: Grid, point: Point) {
  require is_on(grid, point)
  claim grid.cells.get(spot(grid, point)) == true
}

proof fn polyline_has_one_color(grid: Grid, colors: [Int], points: [Point], i: Int) {
  require keeps_colors_apart(grid.cells, grid.stride(), true, colors)
  require is_polyline(grid, points), 0 <= i < points.size
  decreases i
  claim colors.get(spot(grid, points[i])) == colors.get(spot(grid, points[0]))

  if i > 0 {
    polyline_has_one_color(grid, colors, points, i - 1)
    prove touches(spot(grid, points[i - 1]), spot(grid, points[i]), grid.stride(), true)
  }
}

proof fn cell_colors_paint_nodes(line: Centerline, colors: List<Int>, count: Int) {
  spec grid = line.grid

  require draws_its_grid(line), keeps_colors_apart(grid.cells, grid.stride(), true, colors)
  require shows_colors(grid.cells, true, colors, count)

  claim has_pieces(line, count)

  // Each node takes its cell's color.
  spec painted = line.nodes.map(node => colors.get(spot(grid, node.point)) else 0)
  prove every branch in line.branches {
    every i in 0..branch.points.size {
      (colors.get(spot(grid, branch.points[i])) else 0) == painted[branch.from]
    }
  } by {
    polyline_has_one_color(grid, colors, branch.points, i)
  }
}

// From the nodes to the cells.

// The node that's at a cell, or else the first node of the branch that passes it.
spec fn node_of(line: Centerline, at: Int) -> Int {
  opaque

  if line.nodes.find_where(node => spot(line.grid, node.point) == at) is some(index) {
    return index
  }

  index = line.branches.find_where(branch => passes(line.grid, branch.points, at)) else return -1
  line.branches[index].from
}

proof fn branch_has_one_color(line: Centerline, colors: [Int], index: Int, i: Int) {
  require draws_its_grid(line), paints_nodes(line, colors), 0 <= index < line.branches.size

  spec branch = line.branches[index]

  require 0 <= i < branch.points.size

  spec at = spot(line.grid, branch.points[i])
  claim colors.get(node_of(line, at)) == colors.get(branch.from)

  if 0 < i < branch.points.size - 1 {
    prove every other in 0..index { not passes(line.grid, line.branches[other].points, at) }
  }
}

spec fn follows_links(grid: Grid, colors: [Int]) -> Bool {
  colors.size == grid.cells.size and every at in 0..colors.size {
    every direction in 0..8 {
      if is_linked(grid, at, direction) { colors.get(at + offset(grid, direction)) == colors[at] }
    }
  }
}

proof fn link_has_one_color(grid: Grid, colors: [Int], at: Int, direction: Int) {
  require follows_links(grid, colors), 0 <= direction < 8
  claim if is_linked(grid, at, direction) {
    colors.get(at + offset(grid, direction)) == colors.get(at)
  }
}

proof fn cell_below_shares_color(grid: Grid, colors: [Int], at: Int) {
  require follows_links(grid, colors)

  spec below = at + grid.stride()
  claim if grid.cells.get(at) == true and grid.cells.get(below) == true {
    colors[at] == colors[below]
  }
}

// The top of a filled square has no link, but is joined by way of its bottom.
proof fn next_cell_shares_color(grid: Grid, colors: [Int], at: Int) {
  require follows_links(grid, colors)
  decreases max(0, grid.cells.size - at)
  claim if grid.cells.get(at) == true and grid.cells.get(at + 1) == true {
    colors[at] == colors[at + 1]
  }

  if grid.cells.get(at) == true {
    // Each top cell has the color of the one below it, where the same argument applies.
    cell_below_shares_color(grid, colors, at)
    next_cell_shares_color(grid, colors, at + grid.stride())
  }
}

// A diagonal with no link has two straight steps around it.
proof fn touching_cells_share_color(grid: Grid, colors: [Int], a: Int, b: Int) {
  require follows_links(grid, colors), grid.cells.get(a) == true, grid.cells.get(b) == true
  require touches(a, b, grid.stride(), true)
  claim colors[a] == colors[b]

  spec at = min(a, b)
  link_has_one_color(grid, colors, at, 5)
  link_has_one_color(grid, colors, at, 7)
  cell_below_shares_color(grid, colors, at - 1)
  cell_below_shares_color(grid, colors, at)
  next_cell_shares_color(grid, colors, at - 1)
  next_cell_shares_color(grid, colors, at)
}

proof fn drawn_link_has_one_color(line: Centerline, colors: [Int], painted: [Int], a: Int, b: Int) {
  require every branch in line.branches {
    every i in 0..branch.points.size {
      painted.get(spot(line.grid, branch.points[i])) == colors.get(branch.from)
    }
  }

  claim if is_drawn(line.grid, line.branches, a, b) { painted.get(a) == painted.get(b) }
}

proof fn node_colors_paint_cells(line: Centerline, colors: List<Int>, count: Int) {
  spec grid = line.grid

  require draws_its_grid(line), paints_nodes(line, colors)
  require every color in 0..count { colors.has(color) }

  claim has_groups(grid.cells, grid.stride(), true, count)

  // Each cell takes the color of its node or its branch.
  spec painted = range_list(0, grid.cells.size).map(at => colors.get(node_of(line, at)) else 0)
  prove every index in 0..line.branches.size {
    every i in 0..line.branches[index].points.size {
      painted.get(spot(grid, line.branches[index].points[i])) == colors[line.branches[index].from]
    }
  } by {
    branch_has_one_color(line, colors, index, i)
  }

  prove every at in 0..painted.size {
    every direction in 0..8 {
      if is_linked(grid, at, direction) { painted.get(at + offset(grid, direction)) == painted[at] }
    }
  } by {
    drawn_link_has_one_color(line, colors, painted, at, at + offset(grid, direction))
  }

  prove every a in 0..painted.size {
    every b in 0..painted.size {
      if grid.cells[a] and grid.cells[b] and touches(a, b, grid.stride(), true) {
        painted[a] == painted[b]
      }
    }
  } by {
    touching_cells_share_color(grid, painted, a, b)
  }

  prove every index in 0..colors.size { shows_color(grid.cells, true, painted, colors[index]) } by {
    point_is_filled(grid, line.nodes[index].point)
  }

  painting_shows_groups(grid, painted, count)
}

proof fn painting_shows_groups(grid: Grid, colors: List<Int>, count: Int) {
  require keeps_colors_apart(grid.cells, grid.stride(), true, colors)
  require shows_colors(grid.cells, true, colors, count)
  claim has_groups(grid.cells, grid.stride(), true, count)
}

internal proof fn graph_has_its_grids_pieces(line: Centerline) {
  spec grid = line.grid

  require draws_its_grid(line)

  claim has_pieces_of(line, grid)

  prove every count: Int {
    every colors: List<Int> {
      if keeps_colors_apart(grid.cells, grid.stride(), true, colors)
          and shows_colors(grid.cells, true, colors, count) {
        has_pieces(line, count)
      }
    }
  } by {
    cell_colors_paint_nodes(line, colors, count)
  }

  prove every count: Int {
    every colors: List<Int> {
      if paints_nodes(line, colors) and (every color in 0..count { colors.has(color) }) {
        has_groups(grid.cells, grid.stride(), true, count)
      }
    }
  } by {
    node_colors_paint_cells(line, colors, count)
  }
}
