// A rectangle of filled and empty cells.
//
// Throughout the package, a cell's *position* is where it is in a grid's `cells`, and is often
// called `at`. A place in any other list is an *index*.

// x counts columns from the left and y counts rows from the top, both from 0.
pub data Cell { x: Int, y: Int }

// Everything outside a grid counts as empty.
pub type Grid {
  pub readonly width: Size,
  pub readonly height: Size,

  // The rows, one after another, inside a frame of empty cells. The frame gives each of the grid's
  // cells eight neighbors at fixed offsets, so that no loop has a special case for the edges.
  internal readonly cells: List<Bool>,
}
  claim @cells.size == (@width + 2) * (@height + 2)

  // The frame is empty. Without this, what's proved about `cells` might not hold of the picture.
  claim every at, is_filled in @cells {
    if is_filled {
      @width + 2 <= at < @cells.size - (@width + 2) and 1 <= at % (@width + 2) <= @width
    }
  }

Grid is Equal

// Why a text isn't a picture of a grid.
pub type PictureError = uneven_row(Int) | unknown_mark(Cell)

PictureError is Shown {
  fn text(self) -> Text {
    match self {
      :uneven_row(y) => "row {y} isn't as long as row 0"
      :unknown_mark(cell) => "the mark at ({cell.x}, {cell.y}) is neither # nor ."
    }
  }
}

// Makes a grid whose cells are all empty.
pub fn Grid.new(width: Size, height: Size) -> Grid {
  Grid { width, height, cells: List.filled((width + 2) * (height + 2), false) }
}

// Makes a grid by asking about each cell, row by row.
pub fn Grid.filled_by<E>(width: Size, height: Size, is_filled: fn(Int, Int) -> Bool fails E) -> Grid
    fails E {
  var grid = Grid.new(width, height)
  for y in 0..height {
    for x in 0..width { grid.set(x, y, is_filled(x, y)) }
  }

  grid
}

// Reads a picture that has a line for each row, with # for a filled cell and . for an empty one.
pub fn Grid.parse(picture: Str) -> Grid fails PictureError {
  rows = picture.lines()
  width = rows.first()?.size else 0
  for y, row in rows {
    if row.bytes.find_where(mark => mark is not '#' | '.') is some(x) {
      fail :unknown_mark(Cell { x, y })
    }

    if row.size != width { fail :uneven_row(y) }
  }

  Grid.filled_by(width, rows.size, (x, y) => rows[y][x] == '#')
}

// A grid prints as the picture that `parse` reads, with no newline after the last row.
Grid is Shown {
  fn text(self) -> Text {
    var picture = ""
    for y in 0..@height {
      if y > 0 { picture.push('\n') }
      for x in 0..@width {
        picture.push(if @is_filled(x, y) { '#' } else { '.' })
      }
    }

    picture
  }
}

pub fn Grid.is_filled(self, x: Int, y: Int) -> Bool {
  claim result == @has(x, y)

  0 <= x < @width and 0 <= y < @height and @cells[@position_of(x, y)]
}

// Fills or empties a cell, which has to be inside the grid.
pub fn Grid.set(edit self, x: Int, y: Int, is_filled: Bool) {
  require 0 <= x < @width, 0 <= y < @height

  @cells[@position_of(x, y)] = is_filled
}

// Whether a cell is inside the grid.
internal fn Grid.contains(self, cell: Cell) -> Bool {
  0 <= cell.x < @width and 0 <= cell.y < @height
}

// Returns a grid of this size in which just the given cells are filled, of those that are inside
// it.
internal fn Grid.with_just(self, cells: [Cell]) -> Grid {
  claim result.width == @width and result.height == @height
  claim every cell in cells { result.has(cell.x, cell.y) == @contains(cell) }
  claim every at, is_filled in result.cells {
    is_filled == any cell in cells { @contains(cell) and @position(cell.x, cell.y) == at }
  }

  var chosen = Grid.new(@width, @height)
  for cell in cells {
    if @contains(cell) { chosen.set(cell.x, cell.y, true) }
  }

  chosen
}

// Fills or empties the cells at some positions, which can't be in the frame.
internal fn Grid.set_all(edit self, positions: [Int], is_filled: Bool) {
  require positions.all(at => @is_within_frame(at))
  claim every at, cell in @cells {
    cell == if positions.has(at) { is_filled } else { (old @cells)[at] }
  }

  claim if is_filled {
    @area() >= (old self).area() + Int(positions.size > 0 and not (old @cells)[positions[0]])
  }

  for at in positions { @cells[at] = is_filled }
}

internal fn Grid.is_within_frame(self, at: Int) -> Bool {
  claim result == @is_own(at)

  @stride() <= at < @cells.size - @stride() and 1 <= at % @stride() <= @width
}

internal fn Grid.filled_positions(self) -> List<Int> {
  var positions = List<Int>()
  for at, is_filled in @cells {
    if is_filled { positions.push(at) }
  }

  positions
}

internal fn Grid.clear(edit self, at: Int) { @cells[at] = false }

// The distance in `cells` from a cell to the one below it.
internal fn Grid.stride(self) -> Int { @width + 2 }

internal fn Grid.position_of(self, x: Int, y: Int) -> Int { (y + 1) * @stride() + x + 1 }

// `position_of` and `is_filled` for proofs, whose numbers have no limit.
internal spec fn Grid.position(self, x: Int, y: Int) -> Int { (y + 1) * (@width + 2) + x + 1 }

internal spec fn Grid.has(self, x: Int, y: Int) -> Bool {
  0 <= x < @width and 0 <= y < @height and @cells.get(@position(x, y)) == true
}

// `is_within_frame` for proofs.
internal spec fn Grid.is_own(self, at: Int) -> Bool {
  @width + 2 <= at < @cells.size - (@width + 2) and 1 <= at % (@width + 2) <= @width
}

internal fn Grid.cell_at(self, at: Int) -> Cell {
  Cell { x: at % @stride() - 1, y: at / @stride() - 1 }
}

internal spec fn Grid.area(self) -> Int { @cells.count(is_filled => is_filled) }

internal proof fn one_cell_per_position(grid: Grid, a: Cell, b: Cell) {
  require grid.has(a.x, a.y), grid.has(b.x, b.y)
  claim (grid.position(a.x, a.y) == grid.position(b.x, b.y)) == (a == b)
}
