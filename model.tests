// Slow, plain versions of SPEC.md's terms. They use nothing of the package's but a Grid's cells.

import ./grid { Cell, Grid }

// The filled or the empty cells, out to one cell beyond each edge.
pub fn cells_where(grid: Grid, is_filled: Bool) -> List<Cell> {
  var cells = List<Cell>()
  for y in -1..=grid.height {
    for x in -1..=grid.width {
      if grid.is_filled(x, y) == is_filled { cells.push(Cell { x, y }) }
    }
  }

  cells
}

pub fn squared_distance(a: Cell, b: Cell) -> Int { (a.x - b.x).pow(2) + (a.y - b.y).pow(2) }

pub fn squared_distance_to_nearest(cell: Cell, others: [Cell]) -> Int {
  others.map(other => squared_distance(cell, other)).min() else panic("there are no cells")
}

pub data Topology { pieces: Int, holes: Int }

pub fn topology(grid: Grid) -> Topology {
  // One group of empty cells is the outside, which isn't a hole.
  Topology {
    pieces: pieces(grid).size,
    holes: groups_of(cells_where(grid, false), joins_corners: false).size - 1,
  }
}

pub fn pieces(grid: Grid) -> List<List<Cell>> {
  groups_of(cells_where(grid, true), joins_corners: true)
}

// The outside is the first group of empty cells, since it has the first one.
pub fn holes(grid: Grid) -> List<List<Cell>> {
  groups_of(cells_where(grid, false), joins_corners: false)[1..]
}

// Groups cells by flood fill.
fn groups_of(cells: [Cell], joins_corners: Bool) -> List<List<Cell>> {
  var unseen = Set.of(cells), groups = List<List<Cell>>()
  for first in cells {
    if not unseen.swap_remove(first) { continue }
    var flood: List<Cell> = [first], group = List<Cell>()
    while flood.pop() is some(cell) {
      group.push(cell)
      for next in around(cell) {
        is_joined = joins_corners or squared_distance(cell, next) == 1
        if is_joined and unseen.swap_remove(next) { flood.push(next) }
      }
    }

    groups.push(group)
  }

  groups
}

pub fn around(cell: Cell) -> List<Cell> {
  List
    .filled_by(9, i => Cell { x: cell.x + i % 3 - 1, y: cell.y + i / 3 - 1 })
    .filter(other => other != cell)
}

// Whether emptying a filled cell leaves as many pieces and holes among the nine cells around it.
pub fn is_simple(grid: Grid, cell: Cell) -> Bool {
  before = Grid.filled_by(3, 3, (x, y) => grid.is_filled(cell.x + x - 1, cell.y + y - 1))
  var after = copy before
  after.set(1, 1, false)
  topology(before) == topology(after)
}

pub fn is_tip(grid: Grid, cell: Cell) -> Bool {
  around(cell).count(other => grid.is_filled(other.x, other.y)) == 1
}
