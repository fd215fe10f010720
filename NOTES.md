# Notes

## Open questions
- SPEC.md doesn't say whether cells that touch only at a corner are joined. Here filled cells are,
  and empty ones aren't, so a diagonal stroke is one piece and a diamond outline has a hole.
- SPEC.md doesn't say how short is "short for its thickness". Here it's shorter than the shape is
  wide at the branch's junction, and the caller can scale that.
- Two of SPEC.md's sentences pull apart at a junction. Once a whisker is gone, the cell that it hung
  from may be a spare corner of the line that's left. Keeping that cell would give a centerline that
  changes when it's thinned again. So it goes with the whisker, as may a solid clump around it, and
  the line cuts the corner. Should it stay instead?
- Is it all right that the limit between a taper and a hook, 60 degrees, is only sharp for a corner
  that points along a row or a column? At other slants, the grid's steps can make one of 48 to 60
  degrees lose a few cells (7 at most, where I measured). A margin for the steps stops that, but
  leaves the hooks on narrow flat-ended strokes, so there's none.

## Rules that must always hold
1. The centerline lies within my shape.
2. It has exactly as many pieces and holes as my shape, both as a grid and as a graph.
3. A cell that I pinned is on the centerline.
4. Pruning removes only dead-end branches, and never one that leads to a pin.
5. Thinning a grid that's already thinned changes nothing.
6. The clearance at each point is the true distance to the nearest empty cell.

## Other rules that a user would notice
- Junctions are single cells and aren't merged, so a crossing may be two junctions close together.
- A line may have a kink of one cell where a whisker was. It isn't smoothed, since pruning adds no
  cells.
- A dead end that passes through a pin is kept beyond the pin too, apart from a hook or side twigs.
- A line's end is a hook if it loses over half a cell of clearance for each cell of its length. A
  line into a corner of 60 degrees or less doesn't, so it's a taper and isn't trimmed, but see the
  open question on slanted corners.
- A dead end is measured again once its hook is trimmed, and goes if it's short then.
- A round blob becomes a dot, or a line of a few cells.
- A negative or NaN ratio, or setting a cell outside the grid, is the caller's bug and panics.
