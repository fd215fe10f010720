# centerline

A Stet package that thins a filled shape on a grid to a branching centerline with local widths. It
prunes whiskers, and keeps every piece and every hole. Use it to turn a river, a root or a
handwritten letter into lines. It can [clean a dirty scan](#cleaning-a-scan) first.

Add it to a project with `stet add PATH/TO/THIS/FOLDER shapes/centerline`, and then:

```stet
import shapes/centerline { Cell, Grid }

fn main() {
  shape = Grid.parse("""
    ......#......
    #############
    #############
    #############
    #############
    #############
    """)

  line = centerline.find(shape, pins: [Cell { x: 0, y: 3 }])
  Console.print("{line.grid}")
  for branch in line.branches {
    widths = branch.points.map(point => point.width().to_fixed(0)).join(" ")
    Console.print("length {branch.length().to_fixed(1)}, widths {widths}")
  }
}
```

The bump's whisker is pruned, and the line runs out to the pin:

```text
.............
.............
.............
###########..
.............
.............
length 10.0, widths 1 3 5 5 5 5 5 5 5 5 5
```

[demo/main.stet](demo/main.stet) does the same for a river with an island, and draws what was pruned.

## Calls

| Call | What it does |
|-|-|
| `find(shape, pins = [], whisker_ratio = 1.0, tolerance = 0.0)` | Thins and prunes, and returns a `Centerline`. A tolerance gives it [fewer points](#fewer-points). |
| `thin(shape, pins = [])` | Only thins, and returns a `Grid`. |
| `clean(scan, speck_limit = 0, gap_limit = 0, pinhole_limit = 0, pins = [], marks = [])` | Drops specks, bridges gaps and fills pinholes, and returns a `Cleaned`. |
| `Grid.filled_by(width, height, (x, y) => …)` | Makes a grid from your own data, such as an image's dark pixels. |
| `Grid.parse(picture)` | Reads rows of `#` and `.`, which is also how a grid prints. |
| `Grid.new(width, height)`, `set(x, y, is_filled)`, `is_filled(x, y)` | Make an empty grid, and write and read its cells. |

Cell (0, 0) is at the top left, and everything outside the grid is empty. Filled cells are joined at
sides and corners, and empty ones only at sides. A pin is a cell that the centerline has to include.
If one isn't on a filled cell, `find` and `thin` fail with `PinOutsideShape`.

| Type | What it has |
|-|-|
| `Centerline` | `nodes` and `branches`, and the same cells as a `grid`. |
| `Node` | Its `point`, `is_pinned`, and the indexes of its `branches`. Its `kind()` is `:end`, `:junction`, `:dot` (no branches) or `:waypoint` (a pin in mid-line, or the start of a plain ring). |
| `Branch` | The indexes of its nodes, `from` and `to`, its `points` from one to the other, a cell apart unless you gave a tolerance, and their `length()`. |
| `Point` | `x`, `y`, and the `clearance` from its center to that of the shape's nearest empty cell. Its `width()` is `2 * clearance - 1`. |

The line from a pin runs straight in to the shape's middle. So with a pin at the middle of each end
of a straight stroke, its line stays within 3 cells of the straight line between them.

A line lies on cells, so where a shape is an even number of cells thick, it's half a cell off the
middle and its width is one too few.

A piece's centerline depends only on that piece's cells, its own pins, the ratio and the tolerance.
Other pieces, their pins, the grid's size and the piece's place in it make no difference to `thin`
or `find`, even if it lies in another piece's hole. Only the numbering of nodes and branches may
differ. A mirrored or turned copy needn't match.

## Pruning

A dead end is a branch that leads to no loop and no pin. In a piece that has neither, dead ends lead
away from the middle of its longest path, so the branch with that middle leads both ways. A dead end
is a whisker if its farthest tip is less than `whisker_ratio` times the shape's width from its
junction, or if it's a twig of a stretch that's so short. Whiskers go shortest first, until their
junction is a plain line. Then, where a line's end swerves out to a corner of the shape, that hook
is trimmed if it's as short. Last, any dead end that this has made into a whisker goes too. So a
pointed branch of up to about two widths can go. A pin or a lower ratio keeps it. A stretch that's
exactly as long as the limit isn't short, even at a ratio such as 2.2 that an `F64` has to round.

**A slender run of line is never pruned,** however wide the water that it joins. A run is slender if
it's at least ten times as long as the greatest width along it, times the ratio. So by default a
creek that's 3 wide keeps its line if that has a run of 30, and one of 29 may go. Nothing is cut, as
a whisker or a hook, if what would go includes such a run, counting what has gone already. A run may
pass through junctions. Its own short whiskers and hook still go.

When whiskers at one junction are exactly as long and not all can go, those whose farthest tips come
first in reading order stay: the top row first, and then left to right. If a whisker has several
farthest tips, the first of them counts. So the line of a T with short, equal arms turns left.

A line into a corner of about 60 degrees or less isn't a hook. That limit is soft, so a line may
stop short of a slanted corner.

Raise the ratio for ragged shapes. At 0 nothing is pruned. At infinity, every side branch goes
that doesn't lead to a loop or a pin, and a piece that has neither keeps its longest path, less any
hooks.

## Fewer points

With a point for every cell, a slanted branch draws as a staircase and measures too long. Give
`find` a `tolerance`, in cells, to straighten it:

```stet
import shapes/centerline { Cell, Grid }

fn main() {
  shape = Grid.filled_by(9, 5, (_, _) => true)
  pins = [Cell { x: 0, y: 0 }, Cell { x: 8, y: 4 }]
  for tolerance in [0.0, 0.5, 1.0] {
    branch = centerline.find(shape, pins, tolerance: tolerance).branches[0]
    places = branch.points.map(point => "({point.x}, {point.y})").join(" ")
    Console.print("length {branch.length().to_fixed(3)}: {places}")
  }
}
```

```text
length 9.657: (0, 0) (1, 1) (2, 2) (3, 2) (4, 2) (5, 2) (6, 2) (7, 3) (8, 4)
length 9.657: (0, 0) (2, 2) (6, 2) (8, 4)
length 8.944: (0, 0) (8, 4)
```

**The widths between the kept points are left out.** The last branch above has two widths of 1,
though the shape is 5 wide between them. For a branch's least, greatest or mean width, use a
tolerance of 0, which is the default and keeps every point.

A tolerance may be fractional or infinite, and applies to each branch after pruning. Take the
segment between the branch's first and last points, and find the inner point that's farthest from
it, or the first in reading order of equally far ones. That point stays, and the two parts are
treated likewise, if any of these is so:

- It's farther than the tolerance.
- The segment passes through an empty cell. Touching a corner isn't passing through.
- There's a hole between the segment and the points that it would replace.

Otherwise the inner points go. So at any tolerance a line stays in the shape, and a loop goes around
its hole. A slanted stroke of up to about two cells thick has no room for a straight line, and may
keep most of its points.

**Segments never cross, touch or overlap,** except at a node that they share, or where one follows
another. Where two would, each keeps the middle one of the points that it replaces, unless it passes
through them all. Of two middle points, the one that comes first in the branch stays. The two parts
are then treated as above, and that's repeated until no segments meet. Other segments are left as
they are.

The grid, the nodes and which branches join them don't change.

## Cleaning a scan

`find` and `thin` keep every piece and hole, even those that are only dirt. They never clean a grid,
so call `clean` first:

```stet
import shapes/centerline { Grid }

fn main() {
  scan = Grid.parse("""
    .#..................
    ....................
    ########..##########
    ###.####..##########
    ########..#####.####
    ########..##########
    ########..##########
    ....................
    ..............##....
    """)

  cleaned = centerline.clean(scan, speck_limit: 2, gap_limit: 2, pinhole_limit: 1)
  report = cleaned.report
  Console.print("{report.specks.size} specks, {report.pinholes.size} pinholes")
  Console.print("{report.bridges.size} cells of bridges")
  Console.print("{centerline.find(cleaned.grid).grid}")
}
```

Four pieces with two holes become one line:

```text
2 specks, 2 pinholes
10 cells of bridges
....................
....................
....................
....................
..################..
....................
....................
....................
....................
```

**Separate strokes that come within the gap limit get joined,** such as two letters, or an i and its
dot. It isn't enough to keep the limit under the space between them, because **a bridge can bring
another piece within the limit.** A dot that's too far from both halves of a broken stroke is still
joined to them if their bridge passes near it.

To be sure that a piece stays apart, mark each empty cell that touches it, at a side or a corner.
Otherwise use the lowest limit that mends your strokes, and check the report's `bridges`. If one is
unwanted, mark its cells, clean the original scan again, and check again.

A limit of 0 turns its step off. Pins are those that you'd give `find`. Marks are empty cells that
have to stay empty, such as a small island that's real. Each step works on what the one before left:

1. **Drop specks.** A speck is a piece with no pin, and no more cells than `speck_limit`. A piece in
   its hole is judged separately.
2. **Bridge gaps.** Take two cells of different pieces, with no more than `gap_limit` columns
   between them, and no more rows. The other cells that the line between their centers passes
   through are a gap, if all are empty and unmarked. Touching a corner isn't passing through. All
   gaps are filled at once, and that's repeated until there are none. A piece isn't bridged to
   itself, so a C stays open.
3. **Fill pinholes.** A pinhole is a hole with no more cells than `pinhole_limit`, no mark, and no
   piece inside it. Holes that bridging made count too.

Where marks keep two pieces apart, a filled pinhole can be one end of a new gap. Steps 2 and 3 then
repeat, so that cleaning the result again changes nothing.

A `Cleaned` has the `grid`, of the same size, and a `report`. That has the cells of each of the
`specks`, one list of the cells of all `bridges`, and the cells of each of the `pinholes`. Cells are
in reading order, and specks and pinholes are ordered by their first cells. A dropped cell that was
filled again is in both places.

`clean` fails with `MisplacedMark` for the first mark that's filled in the scan, or outside it.
Otherwise it fails with `PinOutsideShape` for the first pin that isn't filled in the cleaned grid.
So a pin may be in a gap or a pinhole.

## Speed

On one core, `find` takes 2 to 3 seconds for 4096 by 4096 cells of solid or winding shapes. Random
static of that size, which has five million branches, takes 13 to 23 seconds and 3 GB. A tolerance
adds little to either, and up to 3 seconds for a grid full of zigzags. A few pins cost nothing, and
tens of thousands or more in a solid shape can double the time.

With a gap limit of 5, `clean` takes under a second for a dirty river of that size, and up to 9
seconds and 1.1 GB for static or fine patterns. Its time grows at least with the square of the gap
limit.

## What's proved

These hold for every input, in any call that doesn't panic. That calls don't panic is only tested.

`thin`, `find` and `clean` never run forever. `thin` and `find` fail if a pin isn't on the shape,
and for no other reason.

The grid that `thin` or `find` returns:

- It lies within the shape, and has every pin.
- It has exactly as many pieces and holes as the shape.
- Thinning it again, with the same pins, changes nothing.

Where its lines run, and how far, is only tested. For a shape of one piece with no hole or pin, a
single dot would meet these rules.

The graph that `find` returns:

- At a tolerance of 0, it draws exactly the grid. Each filled cell appears once, as a node or inside
  one branch, and a branch steps from each cell to a neighbor.
- Each branch runs from its `from` node to its `to` node. Each node lists just the branches that
  stop at it.
- It has exactly as many pieces as the shape. That it has a loop for each hole is only tested.
- Each pin is a node, and no other node is `is_pinned`.
- Each point's clearance is the distance to the shape's nearest empty cell, rounded to an `F64`.

With a tolerance, compared with the same call without one:

- The grid, the nodes, and which branches join them are the same.
- The points that stay are the branch's own, in order and with their clearances, and include its
  first and last.
- Each dropped point is within the tolerance of the segment that replaced it, apart from `F64`
  rounding.
- That segment passes through no empty cell of the shape.

That any points are dropped, that a loop still goes around its hole, and that segments don't cross,
touch or overlap, are only tested.

For `clean`:

- It fails if a mark is filled or outside the grid, and names the first such mark. Otherwise it can
  only fail for a pin that wasn't filled in the scan.
- The cleaned grid has the scan's size, every pin is filled in it, and every mark is empty.
- The report has every change: the cleaned grid is the scan less the specks, plus the bridges and
  the pinholes.
- Only whole pieces are dropped, so none is split. No reported speck has a pin, or more cells than
  the speck limit.
- No reported pinhole has more cells than the pinhole limit, and a gap limit of 0 reports no
  bridges.

That it finds every speck, gap and pinhole, and fills nothing else, is only tested.

## What's checked on every call

Pruning cuts only dead ends. The code checks each cell as it cuts it, and panics unless that cell
ends a line and isn't a pin. What's left is then thinned again, which can take the corner or the
small clump that a whisker hung from.

The proofs about `find` rest on that check. With it, these are proved too:

- Pruning adds no cell to the grid that `thin` returns.
- It takes no cell that parts a hole from another hole, or from the outside.
- It takes no cell that was the only way between two that stay, such as two pins.

## What's only tested

- Which dead ends are cut, and which of equal whiskers stay. One round of cuts is compared with a
  plain search, on small shapes, long trees, blobs with roots, lakes and forks with equal prongs. In
  the whole result, long branches stay, and nothing that's pruned is far from what's left.
- That a piece gets the same centerline anywhere. Each piece of a generated shape is compared with
  itself alone, in a grid that just fits it.
- That a stretch of exactly the least length isn't short, at ratios of up to three decimal places.
- Which points a tolerance keeps, and that a branch passes each hole on the same side as before.
  They're compared with a plain version in exact fractions, on every grid of 4 by 3 and on generated
  shapes. That also checks the formula for a distance, which the claim has in common with the code.
- That segments meet only at their shared ends. Every pair is checked, on those shapes and on
  generated ones whose lines run close together.
- That `clean` finds every speck, and fills just the gaps and pinholes, and the order of its report.
  It's compared with a plain version, on every grid of 4 by 3 and on generated scans. Those also
  check that a second cleaning changes nothing, and that a gap limit of 0 joins no pieces and makes
  no holes.
- That a piece with marks all around it is joined to nothing.
- That a pin may be in a gap or a pinhole, and which pin a failure of `clean` names.
- That no slender run is pruned. A plain search looks for one in all that was taken from generated
  lakes and rivers with creeks. NOTES.md has one rare exception, for two twigs and their clump.
- Which ends are hooks, and the default ratio.
- That the graph has a loop for each hole, on every grid of 4 by 4 and on generated shapes.
- That lines run down the middle of strokes and tapers, for their whole length. That includes the
  line between the pins at a straight stroke's ends, on generated strokes of up to 100 wide.
- That calling `find` on a centerline's grid gives that grid again.
- `width()`, `length()` and `kind()`, and making, parsing and printing a `Grid`.
- What counts as thin, which the claims share with the code. Its two parts, whether a cell holds
  something together and whether it ends a line, are tried on all 256 neighborhoods.
