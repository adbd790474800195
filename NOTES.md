# Notes

## Open questions
- **What does "where a move is first blocked" ask for?** It could be a cell, or a point along the
  move. The package gives both: the cell that the outline reaches first, and the last pose before it
  that's known to be clear.
- **Can the load turn by itself, as on a turntable?** The spec doesn't say so, and the package takes
  the load to be fixed to the robot.
- **Should a map know its cell size?** Today it doesn't, so a move that was prepared for 10 cm cells
  can be called clear on a map of 5 cm cells, where the robot is really twice as wide. If a map
  carried its cell size, that could be refused, but every caller would have to supply it.
- **Should an outline be refused if it crosses itself exactly at one of its corners?** Today that
  counts as touching, so a bow tie with a corner at its middle is drawn as two triangles. Refusing
  it would catch more corners that are listed out of order, but also shapes that were meant.

## Rules that must always hold
1. A mask has every cell that the robot or its load touches at any moment, even by a corner.
2. A move is never called clear if its mask meets a blocked or unknown cell.
3. A move is never called clear if its mask goes beyond the map's edge.
4. A move with room to spare is never refused: a mask has no cell that the outline stays well away
   from, and a mask that meets only free cells is clear, wherever it falls within a word.
5. A robot that stops where it's told that a blocked move is still clear has touched nothing, and
   the cell that it's told of is really in its way.

## Other rules
- An outline is refused if it has no corners, a number that isn't finite, or edges that cross. Edges
  may touch or overlap, to within rounding, and a single point or a line is an outline.
- Floor that an outline goes round twice is inside it. Floor that it goes round once in each
  direction is a hole.
- `prepare` refuses an empty list of outlines, a cell size that isn't a finite number above 0 or is
  subnormal (below about 2.2e-308), and a move with a number that isn't finite. One bad move fails
  the whole call, which names it.
- `max_reach` can be raised to 2^20 cells, and it applies to the robot's turning point as well as to
  its outlines. It's checked at the ends of each step, so a point may pass beyond it within one.
- A move with no legs is the robot standing still, and a leg may turn any number of times.
- To allow for rounding, each leg is drawn wider than the one before, by 1e-14 of `max_reach`. So a
  mask may stray by more than README.md's 1/50 of a cell if a move's legs times `max_reach` is over
  3e11, which takes about 300,000 legs at the greatest reach.
- A cell that's both blocked and unknown in a pair of bitmaps is blocked.
- If a move meets several cells in the same step, `first_block` names any one of them, but always
  the same one for the same map and placement.
- A map's side is less than 2^31 cells. `is_clear` takes any placement, and `first_block` takes one
  within 2^62 cells of the map's corner.
