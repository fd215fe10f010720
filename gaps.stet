// Bridges gaps: straight lines of empty cells between two pieces that are near each other.

import ./cleaning_rules { is_free }
import ./grid { Cell, Grid }
import ./neighborhood { neighbors }
import ./pieces { Pieces }
import ./segments { CellWalk, Segment }

internal type Bridger {
  limit: Int,
  marks: read Grid,
  pieces: Pieces,

  // Which cells have been found to be in a gap, so that none is listed twice.
  is_found: List<Bool>,
}

internal fn Bridger.new(limit: Int, marks: Grid) -> Bridger {
  Bridger {
    limit,
    marks,
    pieces: Pieces.new(marks),
    is_found: List.filled(marks.cells.size, false),
  }
}

// Fills all gaps at once, until there are none, and returns the cells that it filled. `fresh` has
// the grid's filled cells that this bridger hasn't seen yet.
//
// A gap between two older cells would have been filled already. So each round only looks from the
// cells that are new, and a long chain of rounds costs no more than one round of as many cells.
internal fn Bridger.bridge(edit self, edit grid: Grid, fresh: [Int]) -> List<Int> {
  claim every at in result { grid.is_own(at) and is_free(old grid, @marks, at) }
  claim every at, is_filled in grid.cells { is_filled == ((old grid).cells[at] or result.has(at)) }
  claim grid.area() >= (old grid).area()
  claim if @limit == 0 { result.is_empty() }

  var bridges = List<Int>()
  if @limit == 0 { return bridges }

  var round = @gaps_from(grid, fresh)
  while not round.is_empty() {
    decreases grid.cells.size - grid.area()

    grid.set_all(round, true)
    bridges.extend(round)
    round = @gaps_from(grid, round)
  }

  bridges
}

// Returns the cells of each gap that has a fresh cell at one end.
fn Bridger.gaps_from(edit self, grid: Grid, fresh: [Int]) -> List<Int> {
  claim every at in result { is_free(grid, @marks, at) }

  for at in fresh { @pieces.add(grid, at) }

  // The limit counts the rows or columns between two cells, and may be far larger than the grid.
  reach = min(@limit, max(grid.width, grid.height)) + 1
  var found = List<Int>(), gap = List<Int>()
  for at in fresh {
    // A gap starts at an empty neighbor.
    if neighbors(at, grid.stride()).all(next => grid.cells[next]) { continue }
    (from, piece) = (grid.cell_at(at), @pieces.piece_of(at))
    for y in max(from.y - reach, 0)..min(from.y + reach + 1, grid.height) {
      for x in max(from.x - reach, 0)..min(from.x + reach + 1, grid.width) {
        if not @pieces.is_in_another(grid.position_of(x, y), piece) { continue }
        list_gap(edit gap, grid, @marks, Segment { from, to: Cell { x, y } })
        for between in gap {
          if not replace(edit @is_found[between], true) { found.push(between) }
        }
      }
    }
  }

  found
}

// Sets `gap` to the cells that a line passes through between its ends, or to none at all if one of
// them is filled or marked.
fn list_gap(edit gap: List<Int>, grid: Grid, marks: Grid, line: Segment) {
  claim every at in gap { is_free(grid, marks, at) }

  gap.clear()
  var walk = CellWalk.along(line)
  loop {
    decreases walk.steps_left()
    invariant walk.is_on_its_segment()

    walk.step()
    if walk.is_at_end() { return }
    cell = walk.cell()
    at = grid.position_of(cell.x, cell.y)
    if grid.cells[at] or marks.cells[at] {
      gap.clear()
      return
    }

    gap.push(at)
  }
}
