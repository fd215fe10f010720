// Why emptying a simple cell keeps the number of pieces and holes.

part of topology

spec fn is_inside(cells: [Bool], stride: Int, at: Int) -> Bool {
  stride >= 2 and stride < at < cells.size - stride - 1
}

// One of the cells that touch `at` and are filled, or are empty.
spec fn mate(cells: [Bool], stride: Int, are_filled: Bool, at: Int) -> Int {
  if cells.get(at - stride) == are_filled { return at - stride }
  if cells.get(at + stride) == are_filled { return at + stride }
  if cells.get(at - 1) == are_filled { return at - 1 }
  if cells.get(at + 1) == are_filled { return at + 1 }
  if cells.get(at - stride - 1) == are_filled { return at - stride - 1 }
  if cells.get(at - stride + 1) == are_filled { return at - stride + 1 }
  if cells.get(at + stride - 1) == are_filled { return at + stride - 1 }
  at + stride + 1
}

// A simple cell's filled neighbors are joined around it, and so are its empty ones.
proof fn mates_share_a_color(
  cells: [Bool],
  stride: Int,
  are_filled: Bool,
  at: Int,
  colors: [Int],
  other: Int,
) {
  require is_inside(cells, stride, at), around(cells, stride, at).is_simple()
  require keeps_colors_apart(cells, stride, are_filled, colors)
  require 0 <= other < cells.size,
    cells[other] == are_filled,
    touches(at, other, stride, are_filled)
  claim colors[other] == colors[mate(cells, stride, are_filled, at)]
}

// A simple cell that joins the filled cells, or the empty ones, can take its mates' color.
proof fn mates_color_fits(cells: [Bool], stride: Int, are_filled: Bool, at: Int, colors: [Int]) {
  require is_inside(cells, stride, at),
    around(cells, stride, at).is_simple(),
    cells[at] != are_filled
  require keeps_colors_apart(cells, stride, are_filled, colors)

  spec color = colors[mate(cells, stride, are_filled, at)]
  claim keeps_colors_apart(
    cells.with_item_at(at, are_filled),
    stride,
    are_filled,
    colors.with_item_at(at, color),
  )

  // All the cells that it comes to touch have one color.
  prove every b in 0..cells.size {
    if cells[b] == are_filled and touches(at, b, stride, are_filled) { colors[b] == color }
  } by {
    // This is where it matters that the cell is simple.
    mates_share_a_color(cells, stride, are_filled, at, colors, b)
  }
}

// So any painting from before it joined gives one for after, and the other way around.
proof fn joining_keeps_groups(cells: [Bool], stride: Int, are_filled: Bool, at: Int, count: Int) {
  require is_inside(cells, stride, at),
    around(cells, stride, at).is_simple(),
    cells[at] != are_filled

  spec joined = cells.with_item_at(at, are_filled)
  claim has_groups(cells, stride, are_filled, count)
    == has_groups(joined, stride, are_filled, count)

  prove every colors: List<Int> {
    if keeps_colors_apart(cells, stride, are_filled, colors)
        and shows_colors(cells, are_filled, colors, count) {
      has_groups(joined, stride, are_filled, count)
    }
  } by {
    mates_color_fits(cells, stride, are_filled, at, colors)
  }
}

proof fn removal_keeps_topology(before: Grid, after: Grid, at: Int) {
  require is_inside(before.cells, before.stride(), at), before.cells[at]
  require around(before.cells, before.stride(), at).is_simple()
  require after.width == before.width, after.cells == before.cells.with_item_at(at, false)
  claim has_same_pieces_and_holes(before, after)

  spec stride = before.stride()

  // Seen backward, the cell joins the filled cells.
  prove every count: Int {
    has_groups(before.cells, stride, true, count) == has_groups(after.cells, stride, true, count)
  } by {
    joining_keeps_groups(after.cells, stride, true, at, count)
  }

  // Seen forward, it joins the empty ones.
  prove every count: Int {
    has_groups(before.cells, stride, false, count) == has_groups(after.cells, stride, false, count)
  } by {
    // The same lemma serves both directions.
    joining_keeps_groups(before.cells, stride, false, at, count)
  }
}

proof fn joining_joins_no_others(
  cells: [Bool],
  stride: Int,
  are_filled: Bool,
  at: Int,
  a: Int,
  b: Int,
) {
  require is_inside(cells, stride, at),
    around(cells, stride, at).is_simple(),
    cells[at] != are_filled
  require a != at, b != at

  spec joined = cells.with_item_at(at, are_filled)
  claim are_joined(cells, stride, are_filled, a, b) == are_joined(joined, stride, are_filled, a, b)

  prove every colors: List<Int> {
    if keeps_colors_apart(cells, stride, are_filled, colors)
        and are_joined(joined, stride, are_filled, a, b) {
      colors.get(a) == colors.get(b)
    }
  } by {
    mates_color_fits(cells, stride, are_filled, at, colors)
  }
}

proof fn removal_keeps_groups(before: Grid, after: Grid, at: Int) {
  require is_inside(before.cells, before.stride(), at), before.cells[at]
  require around(before.cells, before.stride(), at).is_simple()
  require after.width == before.width, after.cells == before.cells.with_item_at(at, false)

  spec stride = before.stride()
  claim keeps_groups(after.cells, before.cells, stride, true)
  claim keeps_groups(after.cells, before.cells, stride, false)

  prove every a in 0..after.cells.size {
    every b in 0..after.cells.size {
      if a != at and b != at {
        are_joined(after.cells, stride, true, a, b) == are_joined(before.cells, stride, true, a, b)
          and are_joined(after.cells, stride, false, a, b)
            == are_joined(before.cells, stride, false, a, b)
      }
    }
  } by {
    joining_joins_no_others(after.cells, stride, true, at, a, b)
    joining_joins_no_others(before.cells, stride, false, at, a, b)
  }
}

// Losing a cell of a loop would join two holes, and losing the only way would split a piece.
internal proof fn reduction_lacks_only_dead_ends(lines: Grid, whole: Grid) {
  require is_reduction(lines, whole)
  claim lacks_only_dead_ends(lines, whole)

  spec stride = whole.stride()
  spec size = whole.cells.size
  prove every at in 0..size {
    every a in 0..size {
      every b in 0..size {
        if not lines.cells[at]
            and not whole.cells[a]
            and not whole.cells[b]
            and touches(at, a, stride, false)
            and touches(at, b, stride, false) {
          are_joined(lines.cells, stride, false, a, b)
        }
      }
    }
  }

  prove every at in 0..size {
    every a in 0..size {
      every b in 0..size {
        if not lines.cells[at] and are_joined(lines.cells, stride, true, a, b) {
          are_joined(whole.cells.with_item_at(at, false), stride, true, a, b)
        }
      }
    }
  }
}
