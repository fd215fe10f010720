// Fills pinholes: small holes that have no mark, and no piece inside them.

import ./cleaning_rules { is_in_any, is_small_group }
import ./floods { Floods }
import ./grid { Grid }
import ./neighborhood { neighbors }

// Fills the pinholes that touch any of the cells in `near`, and returns them.
internal fn fill(
  edit grid: Grid,
  near: [Int],
  limit: Int,
  marks: Grid,
  edit floods: Floods,
) -> List<List<Int>> {
  claim every hole in result { is_small_group(hole, old grid, false, limit, marks) }
  claim every at, is_filled in grid.cells {
    is_filled == ((old grid).cells[at] or is_in_any(at, result))
  }

  claim grid.area() >= (old grid).area() + result.size

  var pinholes = List<List<Int>>()
  if limit == 0 { return pinholes }

  floods.forget()
  for at in near {
    invariant every hole in pinholes { is_small_group(hole, old grid, false, limit, marks) }

    for next in neighbors(at, grid.stride()) {
      if grid.cells[next] { continue }
      hole = floods.small_group(grid, next, limit, marks) else continue
      if surrounds_a_piece(grid, hole) { continue }
      grid.set_all(hole, true)
      pinholes.push(hole)
    }
  }

  pinholes
}

// By Euler's formula, a hole's cells, less its pairs that share a side, plus its squares of four,
// come to 1 less the number of pieces that it surrounds.
fn surrounds_a_piece(grid: Grid, hole: [Int]) -> Bool {
  var pairs = 0, squares = 0
  for at in hole {
    below = at + grid.stride()
    (goes_right, goes_down) = (not grid.cells[at + 1], not grid.cells[below])
    pairs += Int(goes_right) + Int(goes_down)
    squares += Int(goes_right and goes_down and not grid.cells[below + 1])
  }

  hole.size - pairs + squares < 1
}
