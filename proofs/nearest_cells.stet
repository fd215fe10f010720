// Why the nearest empty cell of each column, and then the best of those, is the nearest of all.

part of clearance

// Down a column.

// Each filled cell is one farther from an empty one than the better of the cells above and below.
spec fn are_column_clearances(distances: [Int], shape: Grid) -> Bool {
  stride = shape.width + 2
  distances.size == shape.cells.size and every at in 0..distances.size {
    distances[at] >= 0
      and distances[at]
        == if shape.cells[at] {
          1 + min(distances.get(at - stride) else 0, distances.get(at + stride) else 0)
        } else {
          0
        }
  }
}

spec fn is_framed(shape: Grid, x: Int, y: Int) -> Bool {
  -1 <= x <= shape.width and -1 <= y <= shape.height
}

spec fn rows_away(columns: [Int], shape: Grid, x: Int, y: Int) -> Int {
  opaque

  columns.get(shape.position(x, y)) else 0
}

proof fn none_in_column_is_nearer(shape: Grid, columns: [Int], x: Int, y: Int, other: Int) {
  require are_column_clearances(columns, shape), is_framed(shape, x, y), not shape.has(x, other)
  decreases (y - other).abs()
  claim 0 <= rows_away(columns, shape, x, y) <= (y - other).abs()

  if shape.has(x, y) {
    none_in_column_is_nearer(shape, columns, x, if other < y { y - 1 } else { y + 1 }, other)
  }
}

// The row of the nearest empty cell in a column, which is that distance up or down.
spec fn nearest_row(shape: Grid, columns: [Int], x: Int, y: Int) -> Int {
  rows = rows_away(columns, shape, x, y)
  if is_framed(shape, x, y - rows) and not shape.has(x, y - rows) { y - rows } else { y + rows }
}

proof fn nearest_row_is_empty(shape: Grid, columns: [Int], x: Int, y: Int) {
  require are_column_clearances(columns, shape), is_framed(shape, x, y)
  decreases max(0, rows_away(columns, shape, x, y))

  spec found = nearest_row(shape, columns, x, y)
  claim is_framed(shape, x, found) and not shape.has(x, found)

  if shape.has(x, y) {
    spec is_up = rows_away(columns, shape, x, y - 1) <= rows_away(columns, shape, x, y + 1)
    spec next = if is_up { y - 1 } else { y + 1 }
    nearest_row_is_empty(shape, columns, x, next)
    none_in_column_is_nearer(shape, columns, x, y, nearest_row(shape, columns, x, next))
  }
}

// Along a row.

spec fn cost(column: Int, rows: Int, x: Int) -> Int {
  opaque

  square(x - column) + square(rows)
}

spec fn Site.cost(self, x: Int) -> Int { cost(@column, @rows_away, x) }

// Whether `least` is the squared distance from x to the nearest of a row's sites.
spec fn is_least_cost(row: [Int], x: Int, least: Int) -> Bool {
  (any column in 0..row.size { cost(column, row[column], x) == least })
    and every column in 0..row.size { cost(column, row[column], x) >= least }
}

// Whether none of a row's first sites is nearer than this one, anywhere in start..end.
spec fn is_nearest(site: Site, row: [Int], sites: Int, start: Int, end: Int) -> Bool {
  every x in start..end {
    every column in 0..min(sites, row.size) { site.cost(x) <= cost(column, row[column], x) }
  }
}

spec fn start_of(stretches: [Stretch], i: Int, end: Int) -> Int {
  if 0 <= i < stretches.size { stretches[i].start } else { end }
}

// Whether the stretches divide up 0..end, and each has the nearest of a row's first sites.
spec fn is_envelope(stretches: [Stretch], row: [Int], sites: Int, end: Int) -> Bool {
  (stretches.is_empty() or stretches[0].start == 0) and every i, stretch in stretches {
    0 <= stretch.site.column < sites
      and row.get(stretch.site.column) == stretch.site.rows_away
      and 0 <= stretch.start < start_of(stretches, i + 1, end) <= end
      and (i == stretches.size - 1
        or start_of(stretches, i + 1, end) <= stretches[stretches.size - 1].start)
      and is_nearest(stretch.site, row, sites, stretch.start, start_of(stretches, i + 1, end))
  }
}

proof fn dropping_keeps_envelope(stretches: [Stretch], row: [Int], site: Site, end: Int) {
  require stretches.size > 0, is_envelope(stretches, row, site.column, end)
  require is_nearest(site, row, site.column, end, row.size)

  spec last = stretches[stretches.size - 1]

  require site.cost(last.start) < last.site.cost(last.start)

  claim is_envelope(stretches[..stretches.size - 1], row, site.column, last.start)
  claim is_nearest(site, row, site.column, last.start, row.size)

  // Going right, a site only gains on one that's to its left.
  prove every x in last.start..end { site.cost(x) < last.site.cost(x) }
}

proof fn adding_keeps_envelope(stretches: [Stretch], row: [Int], site: Site, end: Int, start: Int) {
  require 0 <= end <= row.size, row.get(site.column) == site.rows_away
  require is_envelope(stretches, row, site.column, end)
  require is_nearest(site, row, site.column, end, row.size)
  require if stretches.last() is some(last) {
    last.start < start
      and every x in 0..row.size { (site.cost(x) < last.site.cost(x)) == (x >= start) }
  } else {
    start == 0 and end == 0
  }

  claim if start < row.size {
    is_envelope(stretches + [Stretch { start, site }], row, site.column + 1, row.size)
  } else {
    is_envelope(stretches, row, site.column + 1, row.size)
  }
}

// Both together.

proof fn square_grows(a: Int, b: Int) {
  require a.abs() <= b.abs()
  claim square(a) <= square(b)
}

proof fn least_cost_is_clearance(
  shape: Grid,
  columns: [Int],
  row: [Int],
  x: Int,
  y: Int,
  least: Int,
) {
  require are_column_clearances(columns, shape), 0 <= x < shape.width, 0 <= y < shape.height
  require row.size == shape.width + 2, is_least_cost(row, x + 1, least)
  require every column in 0..row.size { row[column] == rows_away(columns, shape, column - 1, y) }
  claim is_squared_clearance(shape, x, y, least)

  prove every other: Cell {
    if not shape.has(other.x, other.y) { square(x - other.x) + square(y - other.y) >= least }
  } by {
    // A cell beyond the frame is no nearer than the frame is.
    spec near_x = max(-1, min(other.x, shape.width))
    none_in_column_is_nearer(shape, columns, near_x, y, other.y)
    square_grows(row[near_x + 1], y - other.y)
    square_grows(x - near_x, x - other.x)
  }

  prove every column in 0..row.size {
    if cost(column, row[column], x + 1) == least {
      any empty: Cell {
        not shape.has(empty.x, empty.y) and square(x - empty.x) + square(y - empty.y) == least
      }
    }
  } by {
    nearest_row_is_empty(shape, columns, column - 1, y)
  }
}

proof fn row_is_finished(shape: Grid, columns: [Int], before: [Int], after: [Int], y: Int) {
  spec start = (y + 1) * (shape.width + 2)
  spec end = start + shape.width + 2

  require are_column_clearances(columns, shape), -1 <= y <= shape.height
  require before.size == columns.size, after.size == columns.size, 0 <= start, end <= columns.size
  require every at in start..end { before[at] == columns[at] }
  require every at in 0..start { after[at] == before[at] }
  require every x in 0..shape.width + 2 { is_least_cost(before[start..end], x, after[start + x]) }
  require every done in 0..y { is_row_right(before, shape, done) }

  claim every done in 0..min(y + 1, shape.height) { is_row_right(after, shape, done) }

  if 0 <= y < shape.height {
    prove every x in 0..shape.width { is_squared_clearance(shape, x, y, after[start + x + 1]) } by {
      least_cost_is_clearance(shape, columns, before[start..end], x, y, after[start + (x + 1)])
    }
  }
}
