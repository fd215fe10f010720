import centerline {
  Cell, Cleaned, CleaningLimit, CleaningReport, Grid, MisplacedMark, PinOutsideShape, clean, find,
}
import ../model { Topology }
import ../notation { cells, picture }
import ../samples { solid }

fn unchanged(grid: Grid) -> Cleaned { Cleaned { grid, report: CleaningReport {} } }

fn the_scan() -> Grid {
  Grid.parse("""
    #######..#
    #.###.#...
    ####.##...
    #######.#.
    .........#
    """)
}

expect clean(the_scan()) == unchanged(the_scan())
expect CleaningLimit.of(-1) is none

test "a piece is a speck if it has no more cells than the limit" {
  expect clean(the_scan(), speck_limit: 1).report.specks == [cells([(9, 0)])]

  cleaned = clean(the_scan(), speck_limit: 2)
  expect cleaned.report.specks == [cells([(9, 0)]), cells([(8, 3), (9, 4)])]
  expect cleaned.grid == picture("#######.../#.###.#.../####.##.../#######.../..........")
}

test "a pin on any of its cells keeps a piece" {
  cleaned = clean(the_scan(), speck_limit: 2, pins: cells([each((8, 3), (9, 4))]))
  expect cleaned.report.specks == [cells([(9, 0)])]
}

test "a piece in a speck's hole is judged separately" {
  ring = picture("#####/#...#/#.#.#/#...#/#####")
  expect clean(ring, speck_limit: 16, pins: cells([(2, 2)])).grid
    == picture("...../...../..#../...../.....")
}

test "the first pin that isn't filled in the cleaned grid fails the call" {
  pin = each(Cell { x: 1, y: 1 }, Cell { x: -1, y: 0 }, Cell { x: 0, y: Int.max_value() })
  pins = [Cell { x: 0, y: 0 }, pin, Cell { x: 7, y: 0 }]
  expect clean(the_scan(), pins: pins) fails PinOutsideShape { pin }
}

test "the first mark that's filled or outside the grid fails the call, before any pin does" {
  mark = each(Cell { x: 0, y: 0 }, Cell { x: 10, y: 0 }, Cell { x: 0, y: Int.min_value() })
  pins = if each(false, true) { cells([(1, 1)]) } else { [] }
  marks = [Cell { x: 7, y: 0 }, mark, Cell { x: 1, y: 0 }]
  expect clean(the_scan(), pins: pins, marks: marks) fails MisplacedMark { mark }
}

test "a mark on a speck fails the call, though the speck would go" {
  mark = Cell { x: 9, y: 0 }
  expect clean(the_scan(), speck_limit: 1, marks: [mark]) fails MisplacedMark { mark }
}

expect "{MisplacedMark { mark: Cell { x: 1, y: 2 } }}"
  == "the mark at (1, 2) isn't on an empty cell of the grid"

fn broken_bar() -> Grid { picture("####..####/####..####/####..####") }

fn bridged(rows: Str, bridges: [(Int, Int)]) -> Cleaned {
  Cleaned { grid: picture(rows), report: CleaningReport { bridges: cells(bridges) } }
}

test "a gap is bridged if it's no wider than the limit" {
  expect clean(broken_bar(), gap_limit: 1) == unchanged(broken_bar())
  expect clean(broken_bar(), gap_limit: each(2, Int.max_value()))
    == bridged("##########/##########/##########", [(4, 0), (5, 0), (4, 1), (5, 1), (4, 2), (5, 2)])
}

test "a bridge has the cells that its line passes through, and not those whose corners it touches" {
  expect clean(picture("##.../...##"), gap_limit: 1) == bridged("###../..###", [(2, 0), (2, 1)])
  expect clean(picture("#../.../..#"), gap_limit: 1) == bridged("#../.#./..#", [(1, 1)])
}

test "a bridge can bring another piece near enough" {
  expect clean(picture("#.../...#/..../.#.."), gap_limit: 1)
    == bridged("#.../.#.#/..#./.#..", [(1, 1), (2, 2)])
}

test "a bridge can join a dot that's beyond the limit of every piece, unless it's marked around" {
  scan = picture("#....#/.#..../....../....../....#./.....#")
  expect clean(scan, gap_limit: 2).grid == picture("#...##/.#.###/..###./...#../....#./.....#")
  expect clean(scan, gap_limit: 2, marks: cells([(4, 0), (4, 1), (5, 1)])).grid
    == picture("#....#/.#..../..#.../...#../....#./.....#")
}

test "a pin may be in a gap" {
  expect clean(picture("#.#"), gap_limit: 1, pins: cells([(1, 0)])) == bridged("###", [(1, 0)])
}

test "a speck goes before it can be bridged, and a bridge may fill it again" {
  cleaned = clean(picture("##.#.##"), speck_limit: 1, gap_limit: 3)
  expect cleaned.report
    == CleaningReport { specks: [cells([(3, 0)])], bridges: cells([(2, 0), (3, 0), (4, 0)]) }
}

test "a hole is a pinhole if it has no more cells than the limit" {
  expect clean(the_scan(), speck_limit: 1, pinhole_limit: 1) == Cleaned {
    grid: picture("#######.../#######.../#######.../#######.#./.........#"),
    report: CleaningReport {
      specks: [cells([(9, 0)])],
      pinholes: [cells([(1, 1)]), cells([(5, 1)]), cells([(4, 2)])],
    },
  }
}

test "a mark keeps its hole, and a pin may be in a pinhole" {
  pins = cells([(9, 0), (1, 1)])
  cleaned = clean(the_scan(), speck_limit: 2, pinhole_limit: 1, pins: pins, marks: cells([(5, 1)]))
  expect cleaned == Cleaned {
    grid: picture("#######..#/#####.#.../#######.../#######.../.........."),
    report: CleaningReport {
      specks: [cells([(8, 3), (9, 4)])],
      pinholes: [cells([(1, 1)]), cells([(4, 2)])],
    },
  }

  expect model.topology(find(cleaned.grid, pins).grid) == Topology { pieces: 2, holes: 1 }
}

test "a hole that has a piece inside stays, unless that's a speck" {
  frame = Grid.filled_by(7, 7, (x, y) => x is 0 | 6 or y is 0 | 6)
  var scan = copy frame
  scan.set(3, 3, true)
  expect clean(scan, pinhole_limit: 25) == unchanged(scan)

  specks: List<List<Cell>> = [cells([(3, 3)])]
  expect clean(scan, speck_limit: 1, pinhole_limit: 24)
    == Cleaned { grid: frame, report: CleaningReport { specks } }

  inside = List.filled_by(25, i => Cell { x: 1 + i % 5, y: 1 + i / 5 })
  expect clean(scan, speck_limit: 1, pinhole_limit: 25)
    == Cleaned { grid: solid(7, 7), report: CleaningReport { specks, pinholes: [inside] } }
}

test "a mark in a gap stays as a hole" {
  expect clean(broken_bar(), gap_limit: 2, pinhole_limit: 1, marks: cells([(4, 1)]))
    == bridged("##########/####.#####/##########", [(4, 0), (5, 0), (5, 1), (4, 2), (5, 2)])
}

test "a C stays open" {
  letter = picture("##.##/#...#/#####")
  expect clean(letter, gap_limit: 3, pinhole_limit: 9) == unchanged(letter)
}

test "a hole that bridging made can be a pinhole" {
  cleaned = clean(picture("##.##/#...#/##.##"), gap_limit: 1, pinhole_limit: 1)
  expect cleaned.report.bridges == cells([(2, 0), (2, 1), (2, 2)])
  expect cleaned.report.pinholes == [cells([(1, 1)]), cells([(3, 1)])]
}

test "a gap that only a filled pinhole opens is bridged too, so that cleaning again does nothing" {
  marks = cells([(3, 2), (2, 3)])
  cleaned = clean(picture(".#../#.#./.#../...#"), gap_limit: 1, pinhole_limit: 1, marks: marks)
  expect clean(cleaned.grid, gap_limit: 1, pinhole_limit: 1, marks: marks)
    == unchanged(cleaned.grid)
  expect cleaned == Cleaned {
    grid: picture(".#../###./.##./...#"),
    report: CleaningReport { bridges: cells([(2, 2)]), pinholes: [cells([(1, 1)])] },
  }
}

test "README.md's scan becomes one line" {
  scan = Grid.parse("""
    .#..................
    ....................
    ########..##########
    ###.####..##########
    ########..#####.####
    ########..##########
    ########..##########
    ....................
    ..............##....
    """)

  // Without cleaning, the centerline keeps the dirt.
  expect model.topology(find(scan).grid) == Topology { pieces: 4, holes: 2 }

  Cleaned { grid, report } = clean(scan, speck_limit: 2, gap_limit: 2, pinhole_limit: 1)
  expect (report.specks.size, report.pinholes.size, report.bridges.size) == (2, 2, 10)
  expect find(grid).grid == Grid.filled_by(20, 9, (x, y) => y == 4 and 2 <= x < 18)
}
