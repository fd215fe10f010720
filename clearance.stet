// How far each cell is from the edge of the shape.
//
// This is the exact Euclidean distance transform of Meijster, Roerdink and Hesselink, which takes
// linear time. Distances stay squared, so that they're whole numbers and ties are exact.

import ./grid { Grid }

// Returns the squared distance from each cell's center to that of the nearest empty cell, laid out
// as the grid's cells are.
internal fn squared_clearances(shape: Grid) -> List<Int> {
  stride = shape.stride()
  var distances = column_clearances(shape)
  for start in 0..distances.size by stride {
    spread_along_row(edit distances[start..start + stride])
  }

  distances
}

// Returns the distance from each cell to the nearest empty cell in its own column.
fn column_clearances(shape: Grid) -> List<Int> {
  stride = shape.stride()
  var distances = List.filled(shape.cells.size, 0)
  for at in stride..distances.size - stride {
    if shape.cells[at] { distances[at] = distances[at - stride] + 1 }
  }

  for at in reverse stride..distances.size - stride {
    distances[at] = min(distances[at], distances[at + stride] + 1)
  }

  distances
}

// The empty cell of one column that's nearest to a row.
data Site { column: Int, rows_away: Int }

fn Site.squared_distance(self, x: Int) -> Int {
  (x - @column) * (x - @column) + @rows_away * @rows_away
}

// The part of a row that a site is nearest to. It lasts until the next stretch starts.
data Stretch { start: Int, site: Site }

// Replaces one row's distances within their columns by squared distances in any direction.
fn spread_along_row(edit row: [Int]) {
  var stretches = List<Stretch>()
  for column, rows_away in row {
    site = Site { column, rows_away }
    while stretches.last() is some(last)
        and site.squared_distance(last.start) < last.site.squared_distance(last.start) {
      _ = stretches.pop()
    }

    start = if stretches.last() is some(last) { first_nearer(site, last.site) } else { 0 }
    if start < row.size { stretches.push(Stretch { start, site }) }
  }

  var end = row.size
  for stretch in reverse stretches {
    for x in stretch.start..end { row[x] = stretch.site.squared_distance(x) }
    end = stretch.start
  }
}

// Returns the first x that's nearer to the right site than to the left one.
fn first_nearer(right: Site, left: Site) -> Int {
  lead = right.squared_distance(0) - left.squared_distance(0)
  lead.floor_div(2 * (right.column - left.column)) + 1
}
