# Reviews

## 2027-01-07, of 5c918bd

**No bug was found.** I called the package from a program of my own, and checked its answers with
separate code:

- `find` on 204,000 generated shapes, with pins, ratios and tolerances: a loop for each hole, true
  lengths, the same grid when run again, and the same line for a piece as it gets alone. At an
  infinite ratio, 8,000 more pieces kept just their loops, or a longest path to within 1.2 cells.
- Some 70,000 strokes, bands and wedges with a known middle: straight, curved, widening or ragged,
  at any angle, and up to 900 cells long.
- A tolerance against an exact version, on 4,560 shapes with branches of up to 993 points.
- `clean` against a plain version, on 187,500 scans with pins, marks and limits up to the largest
  `Int`. A second cleaning changed none of them.
- Empty grids, bad pictures, repeated pins, and pins and marks at the limits of `Int`.
- The time for twelve patterns at 2048 by 2048, and for static at 4096 by 4096 (12 s for `find`, and
  5 s for `clean`). README.md's examples print what it shows, in a project that added the package.

### For the owner to decide

README.md or NOTES.md allows each of these, but each could hurt a user. The worst is first.

1. **A long, thin river that ends in a lake can lose its whole line.** In a grid of 591 by 401, fill
   the cells within 200 of (390, 200), and rows 199 to 201 to their left. The river is 3 wide and
   190 long, and `thin` has a line down all of it. `find` returns one dot, at (390, 200). A tail of
   3 by 25 on a head of radius 30 goes too, though a pin or a ratio of 0.9 keeps that. This meets
   NOTES.md's test for a hook, by the lake's width. But the river is 63 of its own widths long,
   which rule 7 seems to protect, and README.md only warns of corners and pointed branches. Whose
   width does rule 7 mean?
2. **A tolerance does little for a thin slanted stroke, even at two cells thick.** Fill the cells
   whose centers are within 1 of a straight line 180 long, at 26 degrees and a quarter of a cell
   off center. At a tolerance of 2 it keeps 119 points, and measures 188.7 between ends that are
   178.0 apart. Of 267 such strokes at various angles, 57 kept over 10 points. So did 224 at a
   thickness of 1.5, 255 at 1, and none at 2.5, 3 or 4. README.md and the second open question in
   NOTES.md only warn of strokes that are one cell thick.
3. **A large gap limit takes minutes, even with nothing to bridge.** Take 4096 by 4096 cells with
   rows 2000 to 2099 filled, which is one piece. `clean` takes 0.07 s at a gap limit of 5, 25 s at
   1000, and 121 s at the largest `Int`, which a caller might give to join everything. A page of
   letters of 2048 by 2048 takes 15 s at 40, and 67 s at 80. Speed is only promised up to 5.
4. **Segments can cross at a tolerance as small as 3,** where README.md says "a large tolerance".
   Take a solid grid of 12 by 11, with pins at (6, 8), (4, 10), (8, 7), (7, 8) and (8, 9). The
   segment from (8, 7) to (4, 10) crosses that from (6, 8) to (7, 8), so the drawing has a loop
   where the shape has no hole. It's very rare: I saw two in over five million small cases.
5. **A line can stop 20 cells short of a corner of 58 degrees,** where NOTES.md measured 14 at most.
   That corner pointed one degree off a column, with its tip between two columns. From 44 degrees,
   a line may also start only where its taper is 8 to 13 cells wide, and not 7. Under 40 degrees,
   each line reached to where its taper is about 3 wide.

## 2027-01-08, of 8859112

**Two bugs were found.** I called the package from programs of my own, and looked where the review
above didn't:

- Where a line runs to a pin, in straight bars of 4 widths at 11 angles, with flat or round ends.
- 9,000 glyphs from six fonts, at many sizes and angles, each also with pins on its own line. Those
  pins changed no cell of it.
- 600,000 strips that repeat a random tile. None was eaten from its end, and none took over five
  rounds of pruning, which I counted in a copy of the package.
- Every grid of 5 by 5, at ratios of 1 and infinity: no panic, a loop for each hole, and the same
  grid when it's run again. Each of 400 disks became one or two cells.
- Stretches of exactly the least length at fractional ratios, and the widths of slanted strokes.
- The time for 16 million cells of dithering, stripes, spirals and long strips, some with a huge
  pinhole limit, a tolerance or a pin on every cell. Each call took under 8 seconds. `stet release`
  passes.

### Bugs

1. **The line to a pin at the end of a slanted stroke zigzags off the stroke's middle.** This is a
   straight bar, 100 wide and 406.1 long, at 10 degrees, with a pin in the middle of each end:

   ```stet
   bar = Grid.filled_by(501, 171, (x, y) => {
     (dx, dy) = (x - 50, y - 50)
     0 <= 40 * dx + 7 * dy <= 16490 and (40 * dy - 7 * dx).abs() <= 2030
   })

   centerline.find(bar, [Cell { x: 50, y: 50 }, Cell { x: 450, y: 120 }], tolerance: 2.0)
   ```

   The right answer is one straight segment, of length 406.1. Both pins are on the bar's middle, and
   README.md says that lines run down the middle of strokes for their whole length. A pin at a
   river's mouth is also what the demo recommends.

   `find` returns (50, 50), (77, 74), (98, 59), (104, 59), (396, 111), (404, 110), (420, 98),
   (438, 116), (450, 120), of length 430.7. The point (77, 74) is 19 cells off the middle, and the
   line turns 77 degrees there. That cell is on the line at a tolerance of 0 too, and in `thin`'s
   grid. Without the pins, the line is straight.

   Bars of 20 to 100 wide, at 10 to 25 degrees, all strayed by 12 to 19% of their width. With round
   ends they strayed by up to 10%. At 0 and 45 degrees they didn't stray.
2. **At a ratio of 2.2, a branch of exactly the least length is pruned.** Take
   `Grid.filled_by(201, 73, (x, y) => y >= 48 or 100 <= x <= 108)`. Its stem runs straight from
   (104, 4) to the junction at (104, 59), so it's 55 long, and the width there is exactly 25.

   The stem should stay, since 2.2 times 25 is 55, and README.md and NOTES.md say that a stretch
   that's exactly as long as the limit isn't short. `find` prunes it, and returns one branch. At
   2.1999 it returns all three. This is a small bug: it needs an exact tie, and a ratio that an
   `F64` can't hold exactly.

### For the owner to decide

README.md or NOTES.md allows each of these, but each could hurt a user. The five above are still
open too.

1. **Bridging can join a piece that's beyond the gap limit of every other.** Clean the left picture
   with a gap limit of 2. The dot has at least 3 columns or rows between it and each half of the
   broken stroke, but it's near their bridge, so it's joined to them. That follows from repeating
   the step. But README.md tells a user who wants strokes kept apart to "keep the limit under the
   space between them", which isn't enough. At a limit of 5, a piece 8 away was joined.

       #....#    #...##
       .#....    .#.###
       ......    ..###.
       ......    ...#..
       ....#.    ....#.
       .....#    .....#

2. **A slanted stroke's widths are about one cell too few.** At 30 degrees, the mean `width()` is
   2.2 for a stroke that's 3 wide, and 8.0 for one that's 9 wide. Along a row, they're 3 and 9. So a
   thin root seems a quarter thinner where it slants. The clearances are right, and so is the
   formula, but README.md only warns of an even thickness.
3. **A whole crossbar can go, though it's nearly four of its widths long.** In
   `Grid.filled_by(57, 121, (x, y) => 21 <= x < 36 or 53 <= y < 68)`, both strokes are 15 wide, and
   `find` returns just the upright one. The width at a crossing is 1.4 times that of its strokes, so
   each arm is short for it. Some fonts' Φ and Ψ lose the ends of their stems that way. README.md
   only warns of pointed branches, and these have flat ends.
