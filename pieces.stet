// Keeps track of which piece each filled cell is in, as a grid gains cells and its pieces merge.

import ./grid { Grid }
import ./neighborhood { neighbors }

// A union-find over a grid's cells. A piece is known by its first cell.
internal type Pieces {
  // For each cell that's been added, an earlier one of its piece, or itself if it's the first. The
  // others have 0, which is in the frame.
  parents: List<Int>,
}
  claim every at, parent in @parents { 0 <= parent <= at }

internal fn Pieces.new(grid: Grid) -> Pieces { Pieces { parents: List.filled(grid.cells.size, 0) } }

// Adds a filled cell, and merges the pieces that it touches.
internal fn Pieces.add(edit self, grid: Grid, at: Int) {
  @parents[at] = at
  var own = at
  for next in neighbors(at, grid.stride()) {
    if not @is_in_another(next, own) { continue }
    other = @piece_of(next)
    @parents[max(own, other)] = min(own, other)
    own = min(own, other)
  }
}

internal fn Pieces.piece_of(edit self, at: Int) -> Int {
  var first = at
  while @parents[first] < first {
    decreases first

    @parents[first] = @parents[@parents[first]]
    first = @parents[first]
  }

  @parents[at] = first
  first
}

// Whether a cell is in some other piece than `piece`.
internal fn Pieces.is_in_another(edit self, at: Int, piece: Int) -> Bool {
  // The first two tests settle most cells, and `&` saves a branch that static would make random.
  (@parents[at] != 0) & (@parents[at] != piece) and @piece_of(at) != piece
}
