// Finds the small pieces and holes of a grid, without going through all of a large one each time.

import ./grid { Grid }
import ./neighborhood { neighbors }

// Floods are numbered from 1.
internal type Floods {
  // For each of a grid's cells, the last flood that reached it, or 0.
  last_at: List<Int>,
  count: Int = 0,

  // So many floods were of the grid as it used to be, and no longer count.
  forgotten: Int = 0,
}

internal fn Floods.new(grid: Grid) -> Floods { Floods { last_at: List.filled(grid.cells.size, 0) } }

// Call this when the grid's groups have changed.
internal fn Floods.forget(edit self) { @forgotten = @count }

// Returns the cells of the piece or the hole that `start` is in, in reading order. It returns none
// for the outside, if they're more than `limit`, if one of them is filled in `spared`, or if an
// earlier flood has been among them.
internal fn Floods.small_group(
  edit self,
  grid: Grid,
  start: Int,
  limit: Int,
  spared: Grid,
) -> List<Int>? {
  if @last_at[start] > @forgotten { return none }
  @count += 1
  @last_at[start] = @count

  is_piece = grid.cells[start]
  var group: List<Int> = [start], done = 0
  while done < group.size {
    at = group[done]
    if group.size > limit or spared.cells[at] or not grid.is_within_frame(at) { return none }
    for direction, next in neighbors(at, grid.stride()) {
      // Empty cells aren't joined at corners.
      if not is_piece and direction is 0 | 2 | 5 | 7 { continue }
      if grid.cells[next] != is_piece or @last_at[next] == @count { continue }

      // The flood that was here didn't reach all of the group, so it gave up on it.
      if @last_at[next] > @forgotten { return none }
      @last_at[next] = @count
      group.push(next)
    }

    done += 1
  }

  group.sort()
  group
}
