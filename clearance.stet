// How far each cell is from the edge of the shape.
//
// This is the exact Euclidean distance transform of Meijster, Roerdink and Hesselink, which takes
// linear time. Distances stay squared, so that they're whole numbers and ties are exact.

part proofs/nearest_cells

import ./grid { Cell, Grid }

// Returns the squared distance from each cell's center to that of the nearest empty cell, laid out
// as the grid's cells are.
internal fn squared_clearances(shape: Grid) -> List<Int> {
  claim are_squared_clearances(result, shape)

  stride = shape.stride()
  var distances = column_clearances(shape)
  spec columns = distances
  for y in -1..shape.height + 1 {
    invariant every at in (y + 1) * stride..distances.size { distances[at] == columns[at] }

    start = shape.position_of(-1, y)
    spec before = distances
    spread_along_row(edit distances[start..start + stride])
    proof row_is_finished(shape, columns, before, distances, y)
  }

  distances
}

internal spec fn are_squared_clearances(squares: [Int], shape: Grid) -> Bool {
  squares.size == shape.cells.size
    and every y in 0..shape.height { is_row_right(squares, shape, y) }
}

spec fn is_row_right(squares: [Int], shape: Grid, y: Int) -> Bool {
  every x in 0..shape.width {
    is_squared_clearance(shape, x, y, squares.get(shape.position(x, y)) else -1)
  }
}

// Whether some empty cell is at this squared distance from (x, y), and none is nearer. Cells
// outside the grid are empty too.
internal spec fn is_squared_clearance(shape: Grid, x: Int, y: Int, squared: Int) -> Bool {
  opaque

  (any empty: Cell {
    not shape.has(empty.x, empty.y) and square(x - empty.x) + square(y - empty.y) == squared
  })
    and every other: Cell {
      if not shape.has(other.x, other.y) { square(x - other.x) + square(y - other.y) >= squared }
    }
}

spec fn square(n: Int) -> Int { n * n }

// Returns the distance from each cell to the nearest empty cell in its own column.
fn column_clearances(shape: Grid) -> List<Int> {
  claim are_column_clearances(result, shape)

  stride = shape.stride()
  var distances = List.filled(shape.cells.size, 0)
  for at in stride..distances.size - stride {
    invariant every cell in 0..distances.size {
      distances[cell] >= 0
        and distances[cell]
          == if cell < at and shape.cells[cell] { distances[cell - stride] + 1 } else { 0 }
    }

    if shape.cells[at] { distances[at] = distances[at - stride] + 1 }
  }

  spec upward = distances
  for at in reverse stride..distances.size - stride {
    invariant every cell in 0..distances.size {
      distances[cell] >= 0
        and distances[cell]
          == if cell >= at and shape.cells[cell] {
            min(upward[cell], distances[cell + stride] + 1)
          } else {
            upward[cell]
          }
    }

    distances[at] = min(distances[at], distances[at + stride] + 1)
  }

  distances
}

// The empty cell of one column that's nearest to a row.
data Site { column: Int, rows_away: Int }

fn Site.squared_distance(self, x: Int) -> Int {
  claim result == @cost(x)

  (x - @column) * (x - @column) + @rows_away * @rows_away
}

// The part of a row that a site is nearest to. It lasts until the next stretch starts.
data Stretch { start: Int, site: Site }

// Replaces one row's distances within their columns by squared distances in any direction.
fn spread_along_row(edit row: [Int]) {
  claim row.size == (old row).size
  claim every x in 0..row.size { is_least_cost(old row, x, row[x]) }

  var stretches = List<Stretch>()
  for column, rows_away in row {
    // The stretches cover the row, and each has the nearest of the sites so far.
    invariant is_envelope(stretches, row, column, row.size)

    site = Site { column, rows_away }
    spec var covered = if column == 0 { 0 } else { row.size }
    while stretches.last() is some(last)
        and site.squared_distance(last.start) < last.site.squared_distance(last.start) {
      invariant 0 <= covered <= row.size and (column > 0 or stretches.is_empty())
      invariant if stretches.is_empty() { covered == 0 }

      // The new site is nearest wherever a stretch has been dropped.
      invariant is_nearest(site, row, column, covered, row.size)

      proof dropping_keeps_envelope(stretches, row, site, covered)
      spec covered = last.start
      _ = stretches.pop()
    }

    start = if stretches.last() is some(last) { first_nearer(site, last.site) } else { 0 }
    proof adding_keeps_envelope(stretches, row, site, covered, start)
    if start < row.size { stretches.push(Stretch { start, site }) }
  }

  var end = row.size
  for done, stretch in reverse stretches {
    invariant end == start_of(stretches, done, row.size)
    invariant every x in end..row.size { 0 <= x and is_least_cost(old row, x, row[x]) }

    for x in stretch.start..end { row[x] = stretch.site.squared_distance(x) }

    end = stretch.start
  }
}

// Returns the first x that's nearer to the right site than to the left one.
fn first_nearer(right: Site, left: Site) -> Int {
  proved require left.column < right.column
  claim every x: Int { (right.cost(x) < left.cost(x)) == (x >= result) }

  lead = right.squared_distance(0) - left.squared_distance(0)
  lead.floor_div(2 * (right.column - left.column)) + 1
}
