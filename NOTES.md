# Notes

## Open questions
- SPEC.md doesn't say whether cells that touch only at a corner are joined. Here filled cells are,
  and empty ones aren't, so a diagonal stroke is one piece and a diamond outline has a hole.
- SPEC.md doesn't say how short is "short for its thickness". Here it's shorter than the shape is
  wide at the branch's junction, and the caller can scale that.
- Two of SPEC.md's sentences pull apart at a junction. Once a whisker is gone, the cell that it hung
  from may be a spare corner of the line that's left. Keeping that cell would give a centerline that
  changes when it's thinned again. So it goes with the whisker, as may a solid clump around it, and
  the line cuts the corner. Should it stay instead?
- Is it all right that the limit between a taper and a hook, 60 degrees, is only sharp for a corner
  that's centered on a row or a column? Otherwise the line may stop short of a corner of 40 to 58
  degrees (by 14 cells at most, where I measured), and far short of one of just 60. One of up to
  about 65 may keep its line. A margin for the grid's steps helps the first, but leaves more hooks
  on narrow flat-ended strokes, so there's none. Some strokes under 9 cells wide keep theirs anyway.
- Should a dead end be measured again once its hook is trimmed? It is now, so a pointed branch of up
  to about two widths can go entirely, and a line's end can give way to a side branch. Measuring it
  just once would keep those, and leave stubs that are shorter than one width.
- Should a piece's line be the same whatever else is in the grid? When two whiskers are exactly as
  long and one has to stay, the choice now depends on the other pieces, so two copies of a letter
  can differ by a twig. Breaking ties by position would make them the same.

## Rules that must always hold
1. The centerline lies within my shape.
2. It has exactly as many pieces and holes as my shape, both as a grid and as a graph.
3. A cell that I pinned is on the centerline.
4. Pruning removes only dead-end branches, and never one that leads to a pin.
5. Thinning a grid that's already thinned changes nothing.
6. The clearance at each point is the true distance to the nearest empty cell.
7. At the default ratio, no stretch of my shape that's several widths long is left without a line.

## Other rules that a user would notice
- Junctions are single cells and aren't merged, so a crossing may be two junctions close together.
- A line may have a kink of one cell where a whisker was. It isn't smoothed, since pruning adds no
  cells.
- A dead end that passes through a pin is kept beyond the pin too, apart from a hook or side twigs.
- A line's end is a hook if it loses over half a cell of clearance for each cell of its length. A
  line into a corner of 60 degrees or less doesn't, so it's a taper and isn't trimmed, but see the
  open question on slanted corners.
- A taper has a line down its middle, at least from where it's 7 cells wide.
- Hooks are trimmed once. If a side branch then becomes the line's end, it isn't trimmed again.
- A round blob becomes a dot, or a line of a few cells.
- A negative or NaN ratio, or setting a cell outside the grid, is the caller's bug and panics.
