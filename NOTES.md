# Notes

## Rules that must always hold
1. A mask has every cell that the robot or its load touches at any moment, even by a corner, and
   however each of them turns. For what's left of a move, that's from its moment on, even where
   they've been before.
2. A move is never called clear if its mask meets a blocked or unknown cell, or goes beyond the
   map's edge.
3. A move with room to spare is never called blocked. A mask has no cell that both the robot and its
   load stay well away from, which for what's left is from its moment on. A mask that meets only
   free cells is clear, wherever it falls within a word.
4. A stop's pose and load angle are where the robot and its load really are, and neither has touched
   anything up to there. The part that's named really meets the cell that's named, and it's the load
   only if the robot itself is clear up to the end of the step in which the move is first blocked.
5. If a move is clear, so is whatever is left of it, at the same place on the same map. What's left
   never has a cell that the whole move lacks.

## Other rules

### Outlines
- An outline is refused if it has no corners, or a number that isn't finite. Its edges may touch or
  overlap, so it may cross itself at a corner. A single point or a line is an outline.
- Two edges cross by the least distance from an end of either to the other's line. An outline that's
  about a million times its own size from the origin may cross by more than README.md's limit, since
  about 1e-12 of its largest coordinate is allowed for rounding.
- Floor that an outline goes round twice is inside it. Floor that it goes round once in each
  direction is a hole, so an outline that's traced there and back is hollow.

### Preparing moves
- A cell size is bad if it isn't a finite number above 0, or is subnormal (below about 2.2e-308).
- A robot needs an outline of its own, even with a load. A load angle or a load turn has to be
  finite, even with no load.
- One bad move fails the whole call, which names the first. If that move has several faults, a
  number that isn't finite is given as the reason first, then turning too far, and then the reach.
- `max_reach` can be raised to 2^20 cells. It applies to the robot's turning point and the load's
  axis, as well as to the outlines of both. It's checked at the ends of each step, so a point may
  pass beyond it within one.
- A position that's too large to be a finite number, in the move's own unit, is out of reach even
  within a step. So is one that gets that far from the start of a leg. For an arc or a diagonal,
  coming within a part in 1e14 of that counts, to allow for rounding.
- A move with no legs is the robot standing still. Its end has the start's heading, even if that
  isn't between -pi and pi.
- To allow for rounding, each leg is drawn wider than the one before, by 1e-14 of `max_reach`. So a
  mask may stray by more than README.md's 1/50 of a cell if a move's legs times `max_reach` is over
  3e11, which takes about 300,000 legs at the greatest reach.

### Maps and blocks
- A map's side is less than 2^31 cells.
- A cell that's both blocked and unknown in a pair of bitmaps is blocked.
- If the part that's named meets several cells in the same step, `first_block` names any one of
  them, but always the same one for the same map and placement.

### What's left of a move
- If a moment has several faults, a leg that the move doesn't have is given as the reason first,
  then a bad fraction, and then being too early. What's left is never refused for its reach.
- A second cut need only stay within the whole move, and not within the first cut, since what's left
  depends only on the move and the moment. So if the whole move is blocked and one cut is clear, a
  later cut may be blocked by a cell that it misses by less than 1/50 of a cell.
- A leg that goes nowhere still has moments of its own, so its start is earlier than its end.
- What's left of a leg that repeats its lap is one lap from the moment, or less if the leg ends
  sooner. A stop's fraction there is rounded as any number near the moment's is, so in a leg of
  billions of radians, it's the stop's pose that says just where to stop.
