# Reviews

## 2027-01-07, at 3c766d0

One bug, of speed. I found no wrong answer and no panic.

### Bug: a robot of many outlines takes over a minute for one move

- **Input:** a footprint of 2 m by 1 m, given as a square for each pixel of a 1 cm bitmap. That's
  20,000 outlines, `Outline.rectangle(0.01, 0.01, center)`, with centers at ((i - 100) / 100,
  (j - 50) / 100) for i in 0..200 and j in 0..100. Prepare one move, `Leg { turn: pi / 2.0 }`, with
  cells of 0.05. Then take `remainder(0, 1.0)`.
- **Right answer:** its 1,533 cells, in about a second. Preparing the same squares 100 at a time and
  joining their cells gives just that mask in 0.4 s. Nothing limits the number of outlines, and
  README.md warns only of many corners in one.
- **What it did:** `prepare` took 74 s. `remainder` took another 69 s, though the robot is only
  standing still by then. Each took about 1 s for the first 2,500 squares, 5 s for 5,000 and 17 s
  for 10,000. A robot that's under way pays that for every cut.

### For the owner to decide

README.md or NOTES.md allows each of these, but each could hurt a user. Unless it says otherwise,
the robot is 0.8 by 0.6, the load is 2.0 by 0.6, cells are 0.1, and moves are placed at (50, 20) on
a free map of 200 by 40.

1. **A map doesn't know its cell size.** On a map of 5 cm cells with (100, 20) blocked, a loaded
   drive of 2.0 hits that cell. If it was prepared for 10 cm cells, it's called clear.
2. **An outline may cross itself at a corner.** (-1, -0.5), (0, 0), (1, 0.5), (1, -0.5), (-1, 0.5)
   is accepted as a bow tie, so it stands clear of (50, 23), which is inside the box of its corners.
3. **Floor that a move comes back to stays in what's left,** against the ticket's words. After
   forward 2.0 and then -2.0, a cart at the start blocks what's left at leg 1, fraction 0. That's
   the open question in NOTES.md. I'd keep it so, since the robot would hit the cart.
4. **What's left of a clear move can be blocked on the same map.** With no load, start at heading
   0.1, take one leg with forward 0.3 and turn 1.9, and block (49, 15). The whole move is clear, but
   what's left at 0.29 isn't, so the robot would halt for nothing. Of 330,000 cuts of such arcs, 67
   had a cell that the whole move lacked.
5. **`:load` doesn't mean that the robot is clear.** With (42, 17) and (50, 20) blocked, a loaded
   robot that stands still is told `:load`, though it's on a blocked cell too. The part is only that
   of the cell that's named, so turning the load may not help.
6. **A raised `max_reach` no longer protects memory.** A loaded drive of 300 at heading pi/4, with
   cells of 0.01 and a reach of 40,000, took 3.5 GB to prepare and cut, for 1.9 million cells.

### What I tried

- 40,000 random scenes, from a separate caller, against geometry of my own. They had points, lines,
  rings, concave and overlapping outlines, edges on cell borders, loads on any axis, nearly straight
  arcs and several laps, in five cell sizes. About half were cut, and cut again, at moments that
  included 0, 1, 1e-300 and the number just below 1. I looked for missing cells, and put a post on
  each of the 6 million cells in turn to check its stop, pose and part. All agreed.
- Maps that fit a mask exactly or have no cells, placements 2^62 away, the least and greatest leg
  index, fractions of -0 and infinity, and cutting one sweep from many tasks.
- A drive of a million cells, a move of 100,000 legs, a spin of 1e308 radians, turns of 100 radians
  with a load, and outlines of 4,000 corners. Each took about 3 s or less, and `remainder` took no
  longer than `prepare`.
- Two slips in a scratch copy: leaving out the load when cells are small, and always drawing what's
  left from the end of its leg. The claims of `prepare`, `remainder` and `draw` still proved. So
  README.md now says that the load's being drawn, and drawing from the right moment, are only tested.

## 2027-01-07, at 2f72a41

No new bug. The code hasn't changed since the review above, so its bug is still open.

### For the owner to decide

I saw each of these, and count none as a bug. The robot, load, cells, map and placement are as above.

1. **`fill` panics for a cart that's partly off the map,** as in `fill(195, 10, 8, 6, :blocked)`.
   README.md says so, but a caller that draws what its sensors see has to clip each box itself.
2. **A robot can't back away from a cell that it touches.** A robot of 0.7 by 0.6 only meets the
   border of (54, 20). With that blocked, forward -1.0 is blocked with no stop. Nothing tells a move
   that leaves the cell from one that drives into it.
3. **An outline that's traced there and back is hollow.** With the corners a, b, c, d, d, c, b, a of
   a 2.0 by 1.0 box, a quarter turn is called clear over a blocked (50, 20). That's the rule for
   holes in NOTES.md.
4. **An unknown cell can be named while a blocked one is as near.** With (70, 18) unknown and
   (70, 20) blocked, a loaded drive of 2.0 names (70, 18). So a caller can't take an unknown cell to
   mean that nothing solid is in that step.
5. **Moves that start from each other's ends run out of reach.** With cells of 0.01 and no load, the
   21st drive of 1.0, each with `start: last.end()` as README.md shows, is refused. The caller has to
   move the placement and take that off the start, which README.md doesn't say.
6. **A closed circle that's worked out in F32 can be refused.** Take 33 corners at radius 0.4 and
   angles `F32(tau) * F32(i) / 32.0`. The last passes the first by about 7e-8, so its "edges from
   corners 0 and 31 cross". The same circle in F64 is accepted.
7. **README.md's "longest" leg, at 15 s, isn't the longest.** With cells of 1.0, a square load of
   side 2,890 and a turn and load turn of 100 took 37 s to prepare, and 39 s to cut. Long inner edges
   cost too: 960 arcs at cells of 0.02 took 27 s for a round load of radius 1.0 as a fan of 360
   triangles, and 1.8 s as one outline.
8. **`remainder` can panic on a move that `prepare` accepted,** though in no unit that a user would
   have. With cells of 1e307 and no load, start at x 1e308 and go forward 0.8e308.
   `remainder(0, 0.5)` panics with "only points in reach are drawn".

### What I tried

All of it ran from separate programs that add the package.

- 204,000 scenes built from a known answer, in which a point of the robot or its load is just on a
  cell's corner at a chosen moment. Outlines had radii of up to 400 cells and down to under 0.01, and
  half the scenes were up to 700,000 cells from the origin on each axis. Each of the four cells
  blocked the whole move and two cuts of it, with the right pose and no late stop. With a post on one
  of them, standing at the stop was clear, and cutting there still gave a stop.
- A hill-climbing search, over 430,000 small scenes, for the mask cell that's furthest from the true
  sweep. The worst was 0.0073 of a cell away, where 0.02 is allowed.
- 10,000 maps that kept changing by `set`, `fill` and `from_bitmaps` (with its spare bits set), while
  one sweep was cut again and again. 8 million placements agreed with a plain list of cells, and
  earlier copies of each map stayed as they were.
- 500 of those scenes and 500 of those maps in development, plain, release, AVX2, JavaScript and Wasm
  builds. All six gave the same digest of masks, blocks and stops. 48 sweeps that were made as a
  constant matched those made at run time.
- Maps of 20,000 by 20,000, of one row or column of 20 million, and of the greatest width with no
  rows. Each was filled or loaded in under a second. `first_block` took about 0.1 ms on a full turn
  near the default reach. The demo and the planner ran as README.md says.
