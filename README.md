# centerline

This Stet package turns a filled shape on a grid, such as a river, a root or a handwritten letter,
into lines with widths. It thins the shape to its middle, and prunes the short whiskers that a rough
edge leaves. The result is a graph of ends, junctions and branches, which has every piece and every
hole of the shape.

## Finding a centerline

Add the package to your project with `stet add PATH/TO/THIS/FOLDER shapes/centerline`. Then save
this program as src/main.stet, and run it with `stet run src/main.stet`.

```stet
import shapes/centerline { Cell, Grid }

fn main() {
  shape = Grid.parse("""
    ......#......
    #############
    #############
    #############
    #############
    #############
    """)

  line = centerline.find(shape, pins: [Cell { x: 0, y: 3 }])
  Console.print("{line.grid}")
  for branch in line.branches {
    widths = branch.points.map(point => point.width().to_fixed(0)).join(" ")
    Console.print("length {branch.length().to_fixed(1)}, widths {widths}")
  }
}
```

The whisker to the bump on top is pruned. A line usually stops about half a width from the end of
its shape, as this one does on the right. On the left it runs out to a *pin*, which is a cell that
the centerline has to include.

```text
.............
.............
.............
###########..
.............
.............
length 10.0, widths 1 3 5 5 5 5 5 5 5 5 5
```

[demo/main.stet](demo/main.stet) does the same for a river with an island, and draws what was
pruned.

Cell (0, 0) is at the top left, and everything outside the grid is empty. If a pin isn't on a filled
cell, `find` and `thin` fail with `PinOutsideShape`, which names the first such pin.

| Call | What it does |
|-|-|
| `find(shape, pins = [], whisker_ratio = 1.0, tolerance = 0.0)` | It thins and prunes a shape, and returns a `Centerline`. Raise the ratio for a ragged shape, and lower it to keep more branches. |
| `thin(shape, pins = [])` | It thins a shape without pruning it, and returns a `Grid`. |
| `clean(scan, speck_limit = 0, gap_limit = 0, pinhole_limit = 0, pins = [], marks = [])` | It drops specks, bridges gaps and fills pinholes, and returns a `Cleaned`. |
| `Grid.filled_by(width, height, (x, y) => …)` | It makes a grid from your own data, such as an image's dark pixels. |
| `Grid.parse(picture)` | It reads rows of `#` and `.`, which is also how a grid prints. |
| `Grid.new(width, height)`, `set(x, y, is_filled)`, `is_filled(x, y)` | They make an empty grid, and write and read its cells. |

| Type | What it has |
|-|-|
| `Centerline` | It has `nodes` and `branches`, and the same cells as a `grid`. |
| `Node` | It has a `point`, `is_pinned`, and the indexes of its `branches`. Its `kind()` is `:end`, `:junction`, `:dot` (no branches) or `:waypoint` (a pin in mid-line, or the start of a plain ring). |
| `Branch` | It has the indexes of its nodes, `from` and `to`, its `points` from one to the other, and their `length()`. The points are a cell apart unless you gave a tolerance. |
| `Point` | It has `x`, `y`, and the `clearance` from its center to that of the shape's nearest empty cell. Its `width()` is `2 * clearance - 1`. |

## Fewer points

With a point for every cell, a slanted branch draws as a staircase and measures too long. Give
`find` a `tolerance`, in cells, to straighten it. At any tolerance a line stays in the shape, goes
around the same holes, and crosses no other line.

```stet
import shapes/centerline { Cell, Grid }

fn main() {
  shape = Grid.filled_by(9, 5, (_, _) => true)
  pins = [Cell { x: 0, y: 0 }, Cell { x: 8, y: 4 }]
  for tolerance in [0.0, 0.5, 1.0] {
    branch = centerline.find(shape, pins, tolerance: tolerance).branches[0]
    places = branch.points.map(point => "({point.x}, {point.y})").join(" ")
    Console.print("length {branch.length().to_fixed(3)}: {places}")
  }
}
```

```text
length 9.657: (0, 0) (1, 1) (2, 2) (3, 2) (4, 2) (5, 2) (6, 2) (7, 3) (8, 4)
length 9.657: (0, 0) (2, 2) (6, 2) (8, 4)
length 8.944: (0, 0) (8, 4)
```

**The widths between the kept points are left out.** The last branch above has two widths of 1,
though the shape is 5 wide between them. For a branch's least, greatest or mean width, use a
tolerance of 0, which is the default and keeps every point.

## Cleaning a scan

`find` and `thin` keep every piece and hole, even those that are only dirt, so call `clean` on a
dirty scan first. Each limit is a number of cells, and a limit of 0 turns its step off. Its pins are
those that you'd give `find`. Its *marks* are empty cells that have to stay empty, such as a small
island that's real.

```stet
import shapes/centerline { Grid }

fn main() {
  scan = Grid.parse("""
    .#..................
    ....................
    ########..##########
    ###.####..##########
    ########..#####.####
    ########..##########
    ########..##########
    ....................
    ..............##....
    """)

  cleaned = centerline.clean(scan, speck_limit: 2, gap_limit: 2, pinhole_limit: 1)
  report = cleaned.report
  Console.print("{report.specks.size} specks, {report.pinholes.size} pinholes")
  Console.print("{report.bridges.size} cells of bridges")
  Console.print("{centerline.find(cleaned.grid).grid}")
}
```

Four pieces with two holes become one line.

```text
2 specks, 2 pinholes
10 cells of bridges
....................
....................
....................
....................
..################..
....................
....................
....................
....................
```

**Separate strokes that come within the gap limit get joined,** such as two letters, or an i and its
dot. It isn't enough to keep the limit under the space between them, because **a bridge can bring
another piece within the limit.** A dot that's too far from both halves of a broken stroke is still
joined to them if their bridge passes near it.

To be sure that a piece stays apart, mark each empty cell that touches it, at a side or a corner.
Otherwise use the lowest limit that mends your strokes, and check the report's `bridges`. If one is
unwanted, mark its cells, clean the original scan again, and check again.

## Limits

- **A slanted stroke's widths can be about one too few.** A slanted band that's 9 wide measures from
  7.9 to 9.0. Where a shape is an even number of cells thick, its width is one too few as well, and
  its line is half a cell off the middle. On a finer grid, that cell matters less.
- **A flat-ended crossbar of nearly four widths can go whole,** since a crossing is wider than its
  strokes. So can a pointed branch of up to about two widths. Pin its ends, or lower the ratio. A
  ratio of 0.9 keeps a crossbar of 57 by 15.
- **A short side stream can go with a river's whiskers,** where that river is short for its lake. It
  stays if it's [slender](#pruning), or if you pin it. A lower ratio can keep it too.
- **A line can stop well short of a corner near 60 degrees.** It has been seen to stop 20 cells
  short of a corner of 58 degrees, and it can lose most of one of just 60. Pin the corner to reach
  it.
- **A pin that's set in from the end of a narrow stroke can leave a twig to a corner,** up to about
  6 cells off the middle. Put the pin on the last cell of the stroke's middle.
- **A slanted stroke of up to about two cells thick may keep most of its points** at any tolerance,
  since it has no room for a straight line. Use a grid on which it's at least three cells thick.
- **A large gap limit is slow, even with nothing to bridge.** The time grows at least with the
  square of the limit. One piece in a grid of 4096 by 4096 takes under a second at a limit of 5, and
  up to a minute at 1000. Use the lowest limit that mends your strokes.

## Speed

On one core, `find` takes 2 to 3 seconds for 4096 by 4096 cells of solid or winding shapes. Random
static of that size, which has five million branches, takes 13 to 23 seconds and 3 GB. A tolerance
adds little to either, and up to 3 seconds for a grid full of zigzags. A few pins cost nothing, and
tens of thousands or more in a solid shape can double the time.

With a gap limit of up to 5, `clean` takes seconds for a scan of that size. A dirty river takes
under one, and static or fine patterns take up to 9 seconds and 1.1 GB.

## The finer rules

[NOTES.md](NOTES.md) has the rules that must always hold, and a few that are finer still.

### Pieces and pins

Filled cells are joined at sides and corners, and empty ones only at sides. So a diagonal stroke is
one piece, and a diamond outline has a hole.

A piece's centerline depends only on that piece's cells, its own pins, the ratio and the tolerance.
Other pieces, their pins, the grid's size and the piece's place in it make no difference to `thin`
or `find`, even if it lies in another piece's hole. Only the numbering of nodes and branches may
differ. A mirrored or turned copy needn't match.

The line from a pin runs straight in to the shape's middle. So with a pin at the middle of each end
of a straight stroke, its line stays within 3 cells of the straight line between them.

### Pruning

A *dead end* is a branch that leads to no loop and no pin. In a piece that has neither, dead ends
lead away from the middle of its longest path, so the branch with that middle leads both ways.

A stretch of a dead end is *short* if the way to its farthest tip is less than `whisker_ratio` times
the shape's width where it starts. One that's exactly as long as that isn't short, wherever it
starts, even at a ratio such as 2.2 that an `F64` has to round. A dead end is a *whisker* if it's
short from its junction, or if it's a twig of a stretch that's short. Pruning has three steps.

1. Whiskers go, shortest first, until their junction is a plain line.
2. Where a line's end swerves out to a corner of the shape, that *hook* is trimmed if it's short. A
   line into a corner of about 60 degrees or less isn't a hook.
3. Any dead end that this has made into a whisker goes too.

When whiskers at one junction are exactly as long and not all can go, those whose farthest tips come
first in reading order stay. That means the top row first, and then left to right. If a whisker has
several farthest tips, the first of them counts. So the line of a T with short, equal arms turns
left.

**A slender run of line is never pruned,** however wide the water that it joins. A run is *slender*
if it's at least ten times as long as the greatest width along it, times the ratio. So by default a
creek that's 3 wide keeps its line if that has a run of 30, and one of 29 may go. Nothing is cut, as
a whisker or a hook, if what would go includes such a run, counting what has been cut already. A run
may pass through junctions. Its own short whiskers and hook still go.

At a ratio of 0, nothing is pruned. At infinity, every side branch goes that doesn't lead to a loop
or a pin, and a piece that has neither keeps its longest path, less any hooks.

### Which points a tolerance keeps

A tolerance may be fractional or infinite, and applies to each branch after pruning. Take the
segment between the branch's first and last points, and find the inner point that's farthest from
it, or the first in reading order of equally far ones. That point stays, and the two parts are
treated likewise, if any of these is so:

- The point is farther than the tolerance.
- The segment passes through an empty cell. Touching a corner isn't passing through.
- There's a hole between the segment and the points that it would replace.

Otherwise the inner points go.

Segments never cross, touch or overlap, except at a node that they share, or where one follows
another. Where two would, each keeps the middle one of the points that it replaces, unless it passes
through them all. Of two middle points, the one that comes first in the branch stays. The two parts
are then treated as above, and that's repeated until no segments meet. Other segments are left as
they are.

### What cleaning does

Cleaning has three steps, and each works on what the one before left.

1. **It drops specks.** A speck is a piece with no pin on its own cells, and no more cells than
   `speck_limit`. A piece in its hole is judged separately.
2. **It bridges gaps.** Take two cells of different pieces, with no more than `gap_limit` columns
   between them, and no more rows. The other cells that the line between their centers passes
   through are a gap, if all are empty and unmarked. Touching a corner isn't passing through. All
   gaps are filled at once, and that's repeated until there are none. A piece isn't bridged to
   itself, so a C stays open.
3. **It fills pinholes.** A pinhole is a hole with no more cells than `pinhole_limit`, no mark, and
   no piece inside it. Holes that bridging made count too.

Where marks keep two pieces apart, a filled pinhole can be one end of a new gap. Steps 2 and 3 then
repeat, so that cleaning the result again changes nothing.

A `Cleaned` has the `grid`, of the same size, and a `report`. That has the cells of each of the
`specks`, one list of the cells of all `bridges`, and the cells of each of the `pinholes`. Cells are
in reading order, and specks and pinholes are ordered by their first cells. A dropped cell that was
filled again is in both places.

`clean` fails with `MisplacedMark` for the first mark that's filled in the scan, or outside it.
Otherwise it fails with `PinOutsideShape` for the first pin that isn't filled in the cleaned grid.
So a pin may be in a gap or a pinhole.

## What's proved, and what's only tested

What's proved holds for every input, in any call that doesn't panic. It's proved that `thin`, `find`
and `clean` never run forever, but only tested that they don't panic.

**Thinning.** It's proved that `thin` and `find` fail if a pin isn't on the shape, and for no other
reason. The grid that they return lies within the shape, has every pin, and has exactly as many
pieces and holes as the shape. Thinning it again, with the same pins, changes nothing.

Where the lines run, and how far, is only tested. For a shape of one piece with no hole or pin, a
single dot would meet the proved rules. The tests check that lines run down the middle of strokes
and tapers, including the line between the pins of generated strokes of up to 100 wide. They check
that a piece gets the same line as it does alone, and which pin a failure names. The claims share
with the code the definition of a thin line, so that's tested on all 256 neighborhoods of a cell.

**Pruning.** That pruning cuts only dead ends is checked on every call. The code panics unless each
cell that it cuts ends a line and isn't a pin. What's left is then thinned again, which can take the
corner or the small clump that a whisker hung from. The proofs about `find` rest on that check. With
it, it's proved that pruning adds no cell to the grid that `thin` returns. It takes no cell that
parts a hole from another hole or from the outside, and none that was the only way between two that
stay, such as two pins.

Which dead ends are cut, and which of equal whiskers stay, is only tested. One round of cuts is
compared with a plain search on generated shapes, and another search looks for a slender run in all
that was taken from generated lakes and rivers. Other tests check that long branches stay, and that
nothing that's pruned is far from what's left. They also cover hooks, the default ratio, exact
lengths at ratios of up to three decimal places, and that a centerline's grid is its own centerline.

**The graph.** It's proved that at a tolerance of 0, the graph draws exactly the grid. Each filled
cell appears once, as a node or inside one branch, and a branch steps from each cell to a neighbor.
Each branch runs from its `from` node to its `to` node, and each node lists just the branches that
stop at it. At any tolerance, the graph has exactly as many pieces as the shape, each pin is a node,
and no other node is `is_pinned`. Each point's clearance is the distance to the shape's nearest
empty cell, rounded to an `F64`.

That the graph has a loop for each hole is only tested, on every grid of 4 by 4 and on generated
shapes. `width()`, `length()` and `kind()` are only tested too, as are making, parsing and printing
a `Grid`.

**A tolerance.** It's proved that a tolerance doesn't change the grid, the nodes, or which branches
join them. The points that stay are the branch's own, in order and with their clearances, and
include its first and last. Each dropped point is within the tolerance of the segment that replaced
it, apart from `F64` rounding, and that segment passes through no empty cell of the shape.

Which points are dropped, or that any are, is only tested. So is the rule that a branch passes each
hole on the same side as before. Both are compared with a plain version in exact fractions, on every
grid of 4 by 3 and on generated shapes. That also checks the formula for a distance, which the claim
has in common with the code. That segments meet only at their shared ends is only tested, by trying
every pair in those shapes and in others whose lines run close together.

**Cleaning.** It's proved that `clean` fails if a mark is filled or outside the grid, and names the
first such mark. Otherwise it can only fail for a pin that wasn't filled in the scan. The cleaned
grid has the scan's size, every pin is filled in it, and every mark is empty. It's exactly the scan
less the reported specks, plus the reported bridges and pinholes. Only whole pieces are dropped, so
none is split. No reported speck has a pin, no reported speck or pinhole has more cells than its
limit, and a gap limit of 0 reports no bridges.

That `clean` finds every speck, fills just the gaps and pinholes, and puts its report in order is
only tested. It's compared with a plain version on every grid of 4 by 3 and on generated scans.
Those tests also check that a second cleaning changes nothing, and that a gap limit of 0 joins no
pieces and makes no holes. Others check that a piece with marks all around it is joined to nothing,
that a pin may be in a gap or a pinhole, and which pin a failure names.
