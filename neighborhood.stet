// What the eight cells around a filled cell say about it.
//
// Filled cells are joined if they share a side or a corner, and empty cells only if they share a
// side. With one rule for both, a piece and a hole could cross each other at a corner.

import ./grid { Grid }

// The positions of a cell's neighbors in reading order, so neighbor 7 - i is opposite neighbor i.
internal fn neighbors(at: Int, stride: Int) -> [Int; 8] {
  (above, below) = (at - stride, at + stride)
  [above - 1, above, above + 1, at - 1, at + 1, below - 1, below, below + 1]
}

// Whether one of `neighbors` touches the cell only at a corner.
internal fn is_corner(direction: Int) -> Bool { direction is 0 | 2 | 5 | 7 }

// Which of a cell's neighbors are filled, by compass direction. North is up.
internal data Neighborhood {
  n: Bool,
  ne: Bool,
  e: Bool,
  se: Bool,
  s: Bool,
  sw: Bool,
  w: Bool,
  nw: Bool,
}

internal fn Neighborhood.of(grid: Grid, at: Int) -> Neighborhood {
  claim result == around(grid.cells, grid.stride(), at)

  (above, below) = (at - grid.stride(), at + grid.stride())
  Neighborhood {
    n: grid.cells[above],
    ne: grid.cells[above + 1],
    e: grid.cells[at + 1],
    se: grid.cells[below + 1],
    s: grid.cells[below],
    sw: grid.cells[below - 1],
    w: grid.cells[at - 1],
    nw: grid.cells[above - 1],
  }
}

// The same for proofs, which need an answer at any position.
internal spec fn around(cells: [Bool], stride: Int, at: Int) -> Neighborhood {
  Neighborhood {
    n: cells.get(at - stride) == true,
    ne: cells.get(at - stride + 1) == true,
    e: cells.get(at + 1) == true,
    se: cells.get(at + stride + 1) == true,
    s: cells.get(at + stride) == true,
    sw: cells.get(at + stride - 1) == true,
    w: cells.get(at - 1) == true,
    nw: cells.get(at - stride - 1) == true,
  }
}

// Whether the cell can be emptied without changing the number of pieces or holes. That's so if a
// walk around it steps from an empty side onto filled cells exactly once (Yokoi's test).
internal fn Neighborhood.is_simple(self) -> Bool {
  steps_on(@n, @ne, @e) + steps_on(@e, @se, @s) + steps_on(@s, @sw, @w) + steps_on(@w, @nw, @n) == 1
}

fn steps_on(side: Bool, corner: Bool, next_side: Bool) -> Int {
  Int((not side) & (corner | next_side))
}

// Whether the cell is the last one of a line.
internal fn Neighborhood.is_tip(self) -> Bool {
  Int(@n) + Int(@ne) + Int(@e) + Int(@se) + Int(@s) + Int(@sw) + Int(@w) + Int(@nw) == 1
}

// Whether the cell only adds thickness: it holds nothing together, and doesn't end a line.
internal fn Neighborhood.is_spare(self) -> Bool { @is_simple() and not @is_tip() }

// Returns a bit for each of `neighbors` that a line is drawn to from this cell.
//
// Linking all that touch would make loops with no hole in them. So there's no diagonal link where
// two straight ones go around its corner, and none along the top of a filled square of four cells.
internal fn Neighborhood.links(self) -> u8 {
  claim every direction in 0..8 { has_link(result, direction) == @is_linked(direction) }

  is_drawn = [
    @nw and not (@n or @w),
    @n,
    @ne and not (@n or @e),
    @w and not (@s and @sw),
    @e and not (@s and @se),
    @sw and not (@s or @w),
    @s,
    @se and not (@s or @e),
  ]

  var bits: u8 = 0
  for direction in 0..8 { bits |= u8(is_drawn[direction]) << direction }
  bits
}

// The same for proofs.
internal spec fn Neighborhood.is_linked(self, direction: Int) -> Bool {
  match direction {
    0 => @nw and not @n and not @w
    1 => @n
    2 => @ne and not @n and not @e
    3 => @w and not (@s and @sw)
    4 => @e and not (@s and @se)
    5 => @sw and not @s and not @w
    6 => @s
    7 => @se and not @s and not @e
    else => false
  }
}

internal spec fn has_link(links: u8, direction: Int) -> Bool {
  opaque

  0 <= direction < 8 and ((links >> direction) & 1) == 1
}

internal spec fn is_linked(grid: Grid, at: Int, direction: Int) -> Bool {
  opaque

  grid.cells.get(at) == true and around(grid.cells, grid.stride(), at).is_linked(direction)
}

// How far it is in a grid's cells to each of `neighbors`.
internal spec fn offset(grid: Grid, direction: Int) -> Int {
  opaque

  stride = grid.width + 2
  match direction {
    0 => -stride - 1
    1 => -stride
    2 => -stride + 1
    3 => -1
    4 => 1
    5 => stride - 1
    6 => stride
    else => stride + 1
  }
}

internal spec fn link_count(grid: Grid, at: Int) -> Int {
  opaque

  Int(is_linked(grid, at, 0))
    + Int(is_linked(grid, at, 1))
    + Int(is_linked(grid, at, 2))
    + Int(is_linked(grid, at, 3))
    + Int(is_linked(grid, at, 4))
    + Int(is_linked(grid, at, 5))
    + Int(is_linked(grid, at, 6))
    + Int(is_linked(grid, at, 7))
}
