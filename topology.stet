// The one way to empty a cell of a shape, and what that's proved to keep.

part proofs/simple_cells

import ./grid { Grid }
import ./neighborhood { Neighborhood, around }

// Empties a filled cell if that splits no piece, erases none, and neither makes nor opens a hole.
// Returns whether it did.
internal fn remove_if_simple(edit grid: Grid, at: Int) -> Bool {
  claim result == ((old grid).cells[at] and around((old grid).cells, grid.stride(), at).is_simple())
  claim grid.cells
    == if result { (old grid).cells.with_item_at(at, false) } else { (old grid).cells }
  claim is_reduction(grid, old grid)
  claim grid.area() == (old grid).area() - Int(result)

  if not (grid.cells[at] and Neighborhood.of(grid, at).is_simple()) { return false }
  grid.clear(at)
  proof removal_keeps_topology(old grid, grid, at)
  proof removal_keeps_groups(old grid, grid, at)
  true
}

// Whether `lines` lies within `shape`, and has the same pieces and holes.
internal spec fn is_reduction(lines: Grid, shape: Grid) -> Bool {
  lines.width == shape.width
    and lines.height == shape.height
    and lines.cells.size == shape.cells.size
    and (every at in 0..lines.cells.size {
      if lines.cells[at] { shape.cells[at] }
    })
    and has_same_pieces_and_holes(lines, shape)
    and keeps_groups(lines.cells, shape.cells, shape.stride(), true)
    and keeps_groups(lines.cells, shape.cells, shape.stride(), false)
}

// Whether each cell that `lines` has lost from `whole` was on no loop, and wasn't the only way
// between two cells that are left.
internal spec fn lacks_only_dead_ends(lines: Grid, whole: Grid) -> Bool {
  lines.cells.size == whole.cells.size and every at, was_filled in whole.cells {
    if was_filled and not lines.cells[at] {
      not is_on_loop(whole, at) and not is_only_way(whole, at, lines)
    }
  }
}

// A cell of a loop lies between two holes, or between a hole and the outside.
spec fn is_on_loop(grid: Grid, at: Int) -> Bool {
  any a in 0..grid.cells.size {
    any b in 0..grid.cells.size {
      not grid.cells[a]
        and not grid.cells[b]
        and touches(at, a, grid.stride(), false)
        and touches(at, b, grid.stride(), false)
        and not are_joined(grid.cells, grid.stride(), false, a, b)
    }
  }
}

// Whether, without the cell at `at`, two of the cells of `kept` would come apart in `grid`.
spec fn is_only_way(grid: Grid, at: Int, kept: Grid) -> Bool {
  0 <= at < grid.cells.size and any a in 0..kept.cells.size {
    any b in 0..kept.cells.size {
      kept.cells[a]
        and kept.cells[b]
        and are_joined(grid.cells, grid.stride(), true, a, b)
        and not are_joined(grid.cells.with_item_at(at, false), grid.stride(), true, a, b)
    }
  }
}

// Whether cells that are filled in both grids, or empty in both, are joined in one just if they are
// in the other.
spec fn keeps_groups(after: [Bool], before: [Bool], stride: Int, are_filled: Bool) -> Bool {
  after.size == before.size and every a in 0..after.size {
    every b in 0..after.size {
      if after[a] == are_filled
          and before[a] == are_filled
          and after[b] == are_filled
          and before[b] == are_filled {
        are_joined(after, stride, are_filled, a, b) == are_joined(before, stride, are_filled, a, b)
      }
    }
  }
}

// Two cells are in one group if no painting can give them different colors.
spec fn are_joined(cells: [Bool], stride: Int, are_filled: Bool, a: Int, b: Int) -> Bool {
  opaque

  every colors: List<Int> {
    if keeps_colors_apart(cells, stride, are_filled, colors) { colors.get(a) == colors.get(b) }
  }
}

// Whether each cell that's filled in both `shape` and `pins` is still filled in `lines`.
internal spec fn keeps_pins(lines: Grid, shape: Grid, pins: Grid) -> Bool {
  every at in 0..shape.cells.size {
    if shape.cells[at] and pins.cells.get(at) == true { lines.cells.get(at) == true }
  }
}

// The groups of filled cells are a grid's pieces. Those of empty cells are its holes, and one more
// for the outside, which is the group that has the frame.
internal spec fn has_same_pieces_and_holes(a: Grid, b: Grid) -> Bool {
  every count: Int {
    has_groups(a.cells, a.stride(), true, count) == has_groups(b.cells, b.stride(), true, count)
      and has_groups(a.cells, a.stride(), false, count)
        == has_groups(b.cells, b.stride(), false, count)
  }
}

// Whether the filled cells, or the empty ones, make at least `count` groups. They do if they can be
// painted in that many colors with no two colors touching.
internal spec fn has_groups(cells: [Bool], stride: Int, are_filled: Bool, count: Int) -> Bool {
  opaque

  any colors: List<Int> {
    keeps_colors_apart(cells, stride, are_filled, colors)
      and shows_colors(cells, are_filled, colors, count)
  }
}

internal spec fn keeps_colors_apart(
  cells: [Bool],
  stride: Int,
  are_filled: Bool,
  colors: [Int],
) -> Bool {
  colors.size == cells.size and every a in 0..cells.size {
    every b in 0..cells.size {
      if cells[a] == are_filled and cells[b] == are_filled and touches(a, b, stride, are_filled) {
        colors[a] == colors[b]
      }
    }
  }
}

internal spec fn shows_colors(cells: [Bool], are_filled: Bool, colors: [Int], count: Int) -> Bool {
  every color in 0..count { shows_color(cells, are_filled, colors, color) }
}

internal spec fn shows_color(cells: [Bool], are_filled: Bool, colors: [Int], color: Int) -> Bool {
  colors.size == cells.size
    and any at in 0..cells.size { cells[at] == are_filled and colors[at] == color }
}

// Cells touch along a side, and filled ones at a corner too.
internal spec fn touches(a: Int, b: Int, stride: Int, are_filled: Bool) -> Bool {
  gap = (a - b).abs()
  gap == 1 or gap == stride or (are_filled and (gap == stride - 1 or gap == stride + 1))
}
