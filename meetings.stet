// Finds the segments of a drawing that cross, touch or overlap, where their cells' lines don't.

import ./graph { Point }
import ./grid { Cell, Grid }
import ./segments { Segment }

// A segment is only compared with those that pass through the same tiles, of so many cells square.
const tile_side = 4

// A segment that stands for a branch's points from index `first` to `last`. It strays if it
// misses any of them.
internal data Chord { segment: Segment, branch: Int, first: Int, last: Int, strays: Bool }
  where first < last

internal type Drawing {
  shape: read Grid,

  // All that were ever drawn. The lists below have indexes in this one.
  chords: List<Chord> = [],

  // For each tile in reading order, the chords in it that haven't been erased.
  tiles: List<List<Int>>,

  // The chords that stray, and have been found to meet another.
  crowded: Set<Int> = Set(),
}

internal fn Drawing.new(shape: Grid) -> Drawing {
  count = shape.width.ceil_div(tile_side) * shape.height.ceil_div(tile_side)
  Drawing { shape, tiles: List.filled(count, []) }
}

// Draws a chord between two of a branch's points.
internal fn Drawing.draw(edit self, branch: Int, points: [Point], first: Int, last: Int) {
  segment = Segment { from: points[first].cell(), to: points[last].cell() }
  strays = points[first + 1..last].any(point => segment.across(point.cell()) != 0)
  @add(Chord { segment, branch, first, last, strays })
}

fn Drawing.add(edit self, chord: Chord) {
  index = @chords.size
  @chords.push(chord)
  for tile in @tiles_of(chord.segment) {
    for other_index in @tiles[tile] {
      other = @chords[other_index]
      if (chord.strays or other.strays) and chord.segment.meets(other.segment) {
        if chord.strays { @crowded.add(index) }
        if other.strays { @crowded.add(other_index) }
      }
    }

    @tiles[tile].push(index)
  }
}

// Erases the chords that stray and meet another, and returns them.
internal fn Drawing.erase_crowded(edit self) -> List<Chord> {
  crowded = replace(edit @crowded, Set())
  for index in crowded {
    for tile in @tiles_of(@chords[index].segment) { @tiles[tile].retain(other => other != index) }
  }

  crowded.map(index => @chords[index])
}

// Two segments that meet have a tile in common.
fn Drawing.tiles_of(self, segment: Segment) -> List<Int> {
  cells = segment.cells_within(@shape) else panic("a drawn segment lies in the shape")
  var tiles: List<Int> = [@tile_of(cells[0])]
  for i in 1..cells.size {
    // Two can cross at a corner without sharing a cell. Each then has the cells beside the other.
    for cell in [Cell { x: cells[i - 1].x, y: cells[i].y }, cells[i]] {
      tile = @tile_of(cell)
      if tiles.last() != tile { tiles.push(tile) }
    }
  }

  tiles
}

fn Drawing.tile_of(self, cell: Cell) -> Int {
  cell.y / tile_side * @shape.width.ceil_div(tile_side) + cell.x / tile_side
}
