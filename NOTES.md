# Notes

## Rules that must always hold
1. The centerline lies within my shape.
2. It has exactly as many pieces and holes as my shape, both as a grid and as a graph.
3. A cell that I pinned is on the centerline.
4. Pruning removes only dead-end branches, and never one that leads to a pin.
5. Thinning a grid that's already thinned changes nothing.
6. The clearance at each point is the true distance to the nearest empty cell.
7. At the default ratio, no stretch of my shape that's several widths long is left without a line.
   Where it joins wider water, its own width counts: pruning never takes a slender run of line,
   which is one that's at least ten times as long as the greatest width along it, times the ratio.
8. A piece gets the same centerline wherever I put it, and whatever else is in the grid.
9. Of equal whiskers that can't all go, the first in reading order stay.
10. Cleaning empties only specks, and fills only gaps and pinholes. It never splits a piece, loses a
    pin or fills a mark.
11. With a gap limit of 0, cleaning never joins two pieces or makes a hole.
12. Cleaning a cleaned grid, with the same limits, pins and marks, changes nothing and reports
    nothing.
13. Each point that a tolerance drops is within that tolerance of the segment that replaced it.
14. The points that stay are the branch's own, in order and with their clearances, and include its
    first and last.
15. The grid, the nodes, and which branches join them are the same at any tolerance.
16. The line between pins at the middles of a straight stroke's ends runs down its middle.
17. At any tolerance, the drawn lines meet only where they do at a tolerance of 0.

## Other rules that a user would notice
- Filled cells join at corners, and empty ones don't. So a diagonal stroke is one piece, and a
  diamond outline has a hole.
- Short means under one width at the junction, times the ratio. A stretch that's exactly that long
  isn't short, wherever it's measured from.
- A whisker that stays for a slender run doesn't make a longer one at its junction go in its place.
  A shorter one goes, as may the last stretch of a wide river beyond a creek.
- The run of a twig is measured to its junction, and may go on down a twig that's been cut there.
  A clump that's thinned away after its twigs are cut doesn't count toward a slender run.
- Where a river is short for its lake, a side stream goes with its whiskers, unless that stream is
  slender or pinned.
- A spare corner goes with its whisker, as may a solid clump around it, and the line cuts the
  corner. Otherwise the centerline would change when it's thinned again.
- If the middle of a piece's longest path is exactly at a junction, the branch that leads both ways
  is the one toward the first farthest tip in reading order.
- Junctions are single cells and aren't merged, so a crossing may be two junctions close together.
- A line may have a kink of one cell where a whisker was. It isn't smoothed, since pruning adds no
  cells.
- A dead end that passes through a pin is kept beyond the pin too, apart from a hook or side twigs.
- A pin on the edge of a stroke that's up to about 20 wide stands for that end of it. So even `thin`
  leaves no whiskers to the corners beside the pin. In a stroke that's under 5 wide, a twig of a
  cell or two may stay there.
- A pin on a line may move that line a little, where the shape widens faster than a taper does.
- A line's end is a hook if it loses over half a cell of clearance for each cell of its length. A
  line into a corner of 60 degrees or less doesn't, so it's a taper and isn't trimmed.
- That limit of 60 degrees is soft, with no margin. It's only sharp for a corner that's centered on
  a row or a column. Otherwise the line may stop short of a corner of 40 to 58 degrees (by 14 cells
  at most, where it was measured), and far short of one of just 60. One of up to about 65 may keep
  its line, and some strokes under 9 cells wide keep their hooks.
- A taper has a line down its middle, at least from where it's 7 cells wide.
- Hooks are trimmed once, and a dead end is then measured again. So a line's end can give way to a
  side branch, which isn't trimmed again.
- A round blob becomes a dot, or a line of a few cells.
- Only a pin on one of its own cells saves a piece from being a speck. A pin in its hole doesn't.
- With a gap limit of up to 5, a scan of 4096 by 4096 is cleaned in seconds, not minutes.
- A negative or NaN ratio or tolerance, a negative limit for cleaning, or setting a cell outside the
  grid, is the caller's bug and panics.
