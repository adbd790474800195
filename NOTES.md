# Notes

## Open questions
- **Should a second cut stay within the first, as well as within the whole move?** Today it depends
  only on the move and the moment, so that earlier cuts make no difference. So if the whole move is
  blocked and one cut is clear, a later cut may once in a long while be blocked, by a cell of the
  whole move that it misses by less than 1/50 of a cell.

## Rules that must always hold
1. A mask has every cell that the robot or its load touches at any moment, even by a corner, and
   however each of them turns. For what's left of a move, that's from its moment on, even where
   they've been before.
2. A move is never called clear if its mask meets a blocked or unknown cell.
3. A move is never called clear if its mask goes beyond the map's edge.
4. A move with room to spare is never refused: a mask has no cell that both the robot and its load
   stay well away from, and a mask that meets only free cells is clear, wherever it falls within a
   word.
5. A stop's pose and load angle are where the robot and its load really are. Neither has touched
   anything up to there, and the part that's named really meets the cell that's named.
6. Something that's behind the robot, and out of its way, never blocks what's left of a move.
7. The load is named only if the robot itself is clear up to the end of the step in which the move
   is first blocked.
8. If a move is clear, so is whatever is left of it, at the same place on the same map. What's left
   never has a cell that the whole move lacks.

## Other rules
- An outline is refused if it has no corners, a number that isn't finite, or edges that cross. Edges
  may touch or overlap, so an outline may cross itself at a corner. A single point or a line is an
  outline.
- Two edges cross by the least distance from an end of either to the other's line. An outline that's
  about a million times its own size from the origin may cross by more than README.md's limit, since
  about 1e-12 of its largest coordinate is allowed for rounding.
- A load is refused if it has no outlines, or if its axis isn't finite.
- Floor that an outline goes round twice is inside it. Floor that it goes round once in each
  direction is a hole.
- `prepare` refuses a robot with no outlines of its own, a cell size that isn't a finite number
  above 0 or is subnormal (below about 2.2e-308), and a move with a number that isn't finite. That
  includes a load angle or a load turn, even with no load. One bad move fails the whole call, which
  names it.
- With a load, a leg whose load turn isn't 0 is refused if its turn or its load turn is more than
  100 radians either way. Any other leg may turn any number of times.
- If a move has several faults, a number that isn't finite is given as the reason first, then
  turning too far, and then the reach.
- `max_reach` can be raised to 2^20 cells. It applies to the robot's turning point and the load's
  axis, as well as to the outlines of both. It's checked at the ends of each step, so a point may
  pass beyond it within one.
- A move is also out of reach if the robot's position, in the move's own unit, is ever too large to
  be a finite number, even within a step. So is one that gets that far from the start of a leg. For
  an arc or a diagonal, coming within a part in 1e14 of that counts, to allow for rounding.
- A move with no legs is the robot standing still. Its end has the start's heading as it was given,
  but its load angle is between -pi and pi, like that of every end and stop.
- To allow for rounding, each leg is drawn wider than the one before, by 1e-14 of `max_reach`. So a
  mask may stray by more than README.md's 1/50 of a cell if a move's legs times `max_reach` is over
  3e11, which takes about 300,000 legs at the greatest reach.
- A cell that's both blocked and unknown in a pair of bitmaps is blocked.
- If a move meets several cells in the same step, `first_block` names any one of them, but always
  the same one for the same map and placement.
- A map's side is less than 2^31 cells. `is_clear` takes any placement, and `first_block` takes one
  within 2^62 cells of the map's corner.
- If a moment has several faults, a leg that the move doesn't have is given as the reason first,
  then a bad fraction, and then being too early. What's left is never refused for its reach.
- A leg that goes nowhere still has moments of its own, so its start is earlier than its end.
- What's left of a leg that turns many times is one lap from the moment, or less if the leg ends
  sooner. A stop's fraction there is rounded as any number near the moment's is, so in a leg of
  billions of radians, it's the stop's pose that says just where to stop.
