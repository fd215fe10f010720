import centerline { Cell, Cleaned, CleaningLimit, CleaningReport, Grid, PinOutsideShape, clean }

fn cells(places: [(Int, Int)]) -> List<Cell> { places.map(((x, y)) => Cell { x, y }) }

// Reads a picture whose rows are parted by slashes.
fn picture(rows: Str) -> Grid { Grid.parse(rows.replace("/", "\n")) }

fn unchanged(grid: Grid) -> Cleaned { Cleaned { grid, report: CleaningReport {} } }

fn the_scan() -> Grid {
  Grid.parse("""
    #######..#
    #.###.#...
    ####.##...
    #######.#.
    .........#
    """)
}

expect clean(the_scan()) == unchanged(the_scan())
expect CleaningLimit.of(-1) is none

test "a piece is a speck if it has no more cells than the limit" {
  expect clean(the_scan(), speck_limit: 1).report.specks == [cells([(9, 0)])]

  cleaned = clean(the_scan(), speck_limit: 2)
  expect cleaned.report.specks == [cells([(9, 0)]), cells([(8, 3), (9, 4)])]
  expect cleaned.grid == picture("#######.../#.###.#.../####.##.../#######.../..........")
}

test "a pin on any of its cells keeps a piece" {
  cleaned = clean(the_scan(), speck_limit: 2, pins: cells([each((8, 3), (9, 4))]))
  expect cleaned.report.specks == [cells([(9, 0)])]
}

test "a piece in a speck's hole is judged separately" {
  ring = picture("#####/#...#/#.#.#/#...#/#####")
  expect clean(ring, speck_limit: 16, pins: cells([(2, 2)])).grid
    == picture("...../...../..#../...../.....")
}

test "the first pin that isn't filled in the cleaned grid fails the call" {
  pin = each(Cell { x: 1, y: 1 }, Cell { x: -1, y: 0 }, Cell { x: 0, y: Int.max_value() })
  pins = [Cell { x: 0, y: 0 }, pin, Cell { x: 7, y: 0 }]
  expect clean(the_scan(), pins: pins) fails PinOutsideShape { pin }
}
