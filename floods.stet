// Finds the small pieces and holes of a grid, without going through all of a large one each time.

import ./cleaning_rules { has_neighbors_of, is_closed, is_small_group }
import ./grid { Grid }
import ./neighborhood { is_corner, neighbors }

// Floods are numbered from 1.
internal type Floods {
  // For each of a grid's cells, the last flood that reached it, or 0.
  last_at: List<Int>,
  count: Int = 0,

  // So many floods were of the grid as it used to be, and no longer count.
  forgotten: Int = 0,
}
  claim @count >= 0 and every flood in @last_at { flood <= @count }

internal fn Floods.new(grid: Grid) -> Floods { Floods { last_at: List.filled(grid.cells.size, 0) } }

// Call this when the grid's groups have changed.
internal fn Floods.forget(edit self) { @forgotten = @count }

// Returns the cells of the piece or the hole that `start` is in, in reading order. It returns none
// for the outside, if they're more than `limit`, if one of them is filled in `spared`, or if an
// earlier flood has been among them.
internal fn Floods.small_group(
  edit self,
  grid: Grid,
  start: Int,
  limit: Int,
  spared: Grid,
) -> List<Int>? {
  claim if result is some(found) {
    is_small_group(found, grid, grid.cells[start], limit, spared)
  }

  claim if result is some(found) and grid.cells[start] { is_closed(found, grid) }

  if @last_at[start] > @forgotten { return none }
  @count += 1
  @last_at[start] = @count

  is_piece = grid.cells[start]
  var group: List<Int> = [start], done = 0
  while done < group.size {
    decreases @unreached() + group.size - done
    invariant every cell, flood in @last_at {
      flood <= @count and (flood != @count or group.has(cell))
    }

    invariant done == 0 or done <= limit
    invariant every cell in group { grid.cells.get(cell) == is_piece }
    invariant every i in 0..done {
      grid.is_own(group[i])
        and spared.cells.get(group[i]) == false
        and (not is_piece or has_neighbors_of(group, grid, group[i]))
    }

    at = group[done]
    if group.size > limit or spared.cells[at] or not grid.is_within_frame(at) { return none }
    spec left = @unreached() + group.size
    for direction, next in neighbors(at, grid.stride()) {
      invariant @unreached() + group.size == left

      // Empty cells aren't joined at corners.
      if not is_piece and is_corner(direction) { continue }
      if grid.cells[next] != is_piece or @last_at[next] == @count { continue }

      // The flood that was here didn't reach all of the group, so it gave up on it.
      if @last_at[next] > @forgotten { return none }
      @last_at[next] = @count
      group.push(next)
    }

    done += 1
  }

  group.sort()
  group
}

spec fn Floods.unreached(self) -> Int { @last_at.size - @last_at.count_of(@count) }
