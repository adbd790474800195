# Notes

## Open questions
- **What does "where a move is first blocked" ask for?** It could be a cell, or a point along the
  move. The package gives both: the cell that the outline reaches first, and the last pose before it
  that's known to be clear.
- **Can the load turn by itself, as on a turntable?** The spec doesn't say so, and the package takes
  the load to be fixed to the robot.

## Rules that must always hold
1. A mask has every cell that the robot or its load touches at any moment, even by a corner.
2. A move is never called clear if its mask meets a blocked or unknown cell.
3. A move is never called clear if its mask goes beyond the map's edge.
4. A move with room to spare is never refused: a mask has no cell that the outline stays well away
   from, and a mask that meets only free cells is clear, wherever it falls within a word.
5. A robot that stops where it's told that a blocked move is still clear has touched nothing, and
   the cell that it's told of is really in its way.
