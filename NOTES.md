# Notes

## Rules that must always hold
1. The centerline lies within my shape. It has exactly as many pieces and holes, both as a grid and
   as a graph.
2. A cell that I pinned is on the centerline. Pruning removes only dead-end branches, and never one
   that leads to a pin.
3. Thinning a grid that's already thinned changes nothing.
4. The clearance at each point is the true distance to the nearest empty cell.
5. At the default ratio, no stretch of my shape that's several widths long is left without a line,
   apart from the limits in README.md. However wide the water that it joins, pruning never takes a
   slender run of line, which is one that's at least ten times as long as the greatest width along
   it, times the ratio.
6. The line between pins at the middles of a straight stroke's ends runs down its middle.
7. A piece gets the same centerline wherever I put it, and whatever else is in the grid. Of equal
   whiskers that can't all go, the first in reading order stay.
8. A tolerance only drops points, each of which is within that tolerance of the segment that
   replaced it. The points that stay are the branch's own, in order and with their clearances, and
   include its first and last. The grid, the nodes, and which branches join them don't change.
9. At any tolerance, the drawn lines meet only where they do at a tolerance of 0.
10. Cleaning empties only specks, and fills only gaps and pinholes. It never splits a piece, loses a
    pin or fills a mark. With a gap limit of 0, it never joins two pieces or makes a hole.
11. Cleaning a cleaned grid, with the same limits, pins and marks, changes nothing and reports
    nothing.

## Other rules that a user would notice
- A line's end is a hook if it loses over half a cell of clearance for each cell of its length, and
  otherwise it's a taper. That puts the limit at a corner of 60 degrees, but it's only sharp for one
  that's centered on a row or a column. Elsewhere, a line may stop short of a corner of 40 degrees
  or more, or reach one of up to about 65, and some strokes under 9 wide keep their hooks. A taper
  has a line down its middle from where it's 7 wide, or from up to 13 wide if its corner is over 40
  degrees.
- Hooks are trimmed once. So if a line's end then gives way to a side branch, that isn't trimmed.
- A whisker that stays for a slender run doesn't make a longer one at its junction go in its place.
  A shorter one goes, as may the last stretch of a wide river beyond a creek.
- The run of a twig is measured to its junction, and may go on down a twig that's been cut there. A
  clump that's thinned away after its twigs are cut doesn't count toward a slender run.
- Where a whisker was, the line cuts the corner that it hung from, and may have a kink of one cell.
  It isn't smoothed.
- If the middle of a piece's longest path is exactly at a junction, the branch that leads both ways
  is the one toward the first farthest tip in reading order.
- Junctions are single cells and aren't merged, so a crossing may be two junctions close together.
- A round blob becomes a dot, or a line of a few cells.
- A dead end that passes through a pin is kept beyond the pin too, apart from a hook or side twigs.
  A pin on any line may move it a little, where the shape widens faster than a taper does.
- A pin on the edge of a stroke that's up to about 20 wide stands for that end of it. So even `thin`
  leaves no whiskers to the corners beside the pin. In a stroke that's under 5 wide, a twig of a
  cell or two may stay there.
- A negative or NaN ratio or tolerance, a negative limit for cleaning, or setting a cell outside the
  grid, is the caller's bug and panics.
