# Reviews

## 2027-01-07, of 5c918bd

**No bug was found.** I called the package from a program of my own, and checked its answers with
separate code:

- `find` on 204,000 generated shapes, with pins, ratios and tolerances: a loop for each hole, true
  lengths, the same grid when run again, and the same line for a piece as it gets alone. At an
  infinite ratio, 8,000 more pieces kept just their loops, or a longest path to within 1.2 cells.
- Some 70,000 strokes, bands and wedges with a known middle: straight, curved, widening or ragged,
  at any angle, and up to 900 cells long.
- A tolerance against an exact version, on 4,560 shapes with branches of up to 993 points.
- `clean` against a plain version, on 187,500 scans with pins, marks and limits up to the largest
  `Int`. A second cleaning changed none of them.
- Empty grids, bad pictures, repeated pins, and pins and marks at the limits of `Int`.
- The time for twelve patterns at 2048 by 2048, and for static at 4096 by 4096 (12 s for `find`, and
  5 s for `clean`). README.md's examples print what it shows, in a project that added the package.

### For the owner to decide

README.md or NOTES.md allows each of these, but each could hurt a user. The worst is first.

1. **A long, thin river that ends in a lake can lose its whole line.** In a grid of 591 by 401, fill
   the cells within 200 of (390, 200), and rows 199 to 201 to their left. The river is 3 wide and
   190 long, and `thin` has a line down all of it. `find` returns one dot, at (390, 200). A tail of
   3 by 25 on a head of radius 30 goes too, though a pin or a ratio of 0.9 keeps that. This meets
   NOTES.md's test for a hook, by the lake's width. But the river is 63 of its own widths long,
   which rule 7 seems to protect, and README.md only warns of corners and pointed branches. Whose
   width does rule 7 mean?
2. **A tolerance does little for a thin slanted stroke, even at two cells thick.** Fill the cells
   whose centers are within 1 of a straight line 180 long, at 26 degrees and a quarter of a cell
   off center. At a tolerance of 2 it keeps 119 points, and measures 188.7 between ends that are
   178.0 apart. Of 267 such strokes at various angles, 57 kept over 10 points. So did 224 at a
   thickness of 1.5, 255 at 1, and none at 2.5, 3 or 4. README.md and the second open question in
   NOTES.md only warn of strokes that are one cell thick.
3. **A large gap limit takes minutes, even with nothing to bridge.** Take 4096 by 4096 cells with
   rows 2000 to 2099 filled, which is one piece. `clean` takes 0.07 s at a gap limit of 5, 25 s at
   1000, and 121 s at the largest `Int`, which a caller might give to join everything. A page of
   letters of 2048 by 2048 takes 15 s at 40, and 67 s at 80. Speed is only promised up to 5.
4. **Segments can cross at a tolerance as small as 3,** where README.md says "a large tolerance".
   Take a solid grid of 12 by 11, with pins at (6, 8), (4, 10), (8, 7), (7, 8) and (8, 9). The
   segment from (8, 7) to (4, 10) crosses that from (6, 8) to (7, 8), so the drawing has a loop
   where the shape has no hole. It's very rare: I saw two in over five million small cases.
5. **A line can stop 20 cells short of a corner of 58 degrees,** where NOTES.md measured 14 at most.
   That corner pointed one degree off a column, with its tip between two columns. From 44 degrees,
   a line may also start only where its taper is 8 to 13 cells wide, and not 7. Under 40 degrees,
   each line reached to where its taper is about 3 wide.
