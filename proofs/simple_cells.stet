// Why emptying a simple cell keeps the number of pieces and holes.

part of topology

spec fn is_inside(cells: [Bool], stride: Int, at: Int) -> Bool {
  stride >= 2 and stride < at < cells.size - stride - 1
}

// One of the cells that touch `at` and are filled, or are empty.
spec fn mate(cells: [Bool], stride: Int, are_filled: Bool, at: Int) -> Int {
  if cells.get(at - stride) == are_filled { return at - stride }
  if cells.get(at + stride) == are_filled { return at + stride }
  if cells.get(at - 1) == are_filled { return at - 1 }
  if cells.get(at + 1) == are_filled { return at + 1 }
  if cells.get(at - stride - 1) == are_filled { return at - stride - 1 }
  if cells.get(at - stride + 1) == are_filled { return at - stride + 1 }
  if cells.get(at + stride - 1) == are_filled { return at + stride - 1 }
  at + stride + 1
}

// A simple cell's filled neighbors are joined around it, and so are its empty ones.
proof fn mates_share_a_color(
  cells: [Bool],
  stride: Int,
  are_filled: Bool,
  at: Int,
  colors: [Int],
  other: Int,
) {
  require is_inside(cells, stride, at), around(cells, stride, at).is_simple()
  require keeps_colors_apart(cells, stride, are_filled, colors)
  require 0 <= other < cells.size,
    cells[other] == are_filled,
    touches(at, other, stride, are_filled)
  claim colors[other] == colors[mate(cells, stride, are_filled, at)]
}

// A simple cell that joins the filled cells, or the empty ones, takes its mates' color. So any
// painting from before it joined gives one for after, and the other way around.
proof fn joining_keeps_groups(cells: [Bool], stride: Int, are_filled: Bool, at: Int, count: Int) {
  require is_inside(cells, stride, at),
    around(cells, stride, at).is_simple(),
    cells[at] != are_filled

  spec joined = cells.with_item_at(at, are_filled)
  claim has_groups(cells, stride, are_filled, count)
    == has_groups(joined, stride, are_filled, count)

  spec other = mate(cells, stride, are_filled, at)
  prove every colors: List<Int> {
    if keeps_colors_apart(cells, stride, are_filled, colors)
        and shows_colors(cells, are_filled, colors, count) {
      has_groups(joined, stride, are_filled, count)
    }
  } by {
    spec extended = colors.with_item_at(at, colors[other])
    prove every b in 0..cells.size {
      if cells[b] == are_filled and touches(at, b, stride, are_filled) {
        colors[b] == colors[other]
      }
    } by {
      mates_share_a_color(cells, stride, are_filled, at, colors, b)
    }

    prove keeps_colors_apart(joined, stride, are_filled, extended)
  }
}

proof fn removal_keeps_topology(before: Grid, after: Grid, at: Int) {
  require is_inside(before.cells, before.stride(), at), before.cells[at]
  require around(before.cells, before.stride(), at).is_simple()
  require after.width == before.width, after.cells == before.cells.with_item_at(at, false)
  claim has_same_pieces_and_holes(before, after)

  spec stride = before.stride()
  prove after.cells.with_item_at(at, true) == before.cells
  prove around(after.cells, stride, at) == around(before.cells, stride, at)

  // Seen backward, the cell joins the filled cells.
  prove every count: Int {
    has_groups(before.cells, stride, true, count) == has_groups(after.cells, stride, true, count)
  } by {
    joining_keeps_groups(after.cells, stride, true, at, count)
  }

  // Seen forward, it joins the empty ones.
  prove every count: Int {
    has_groups(before.cells, stride, false, count) == has_groups(after.cells, stride, false, count)
  } by {
    joining_keeps_groups(before.cells, stride, false, at, count)
  }
}
