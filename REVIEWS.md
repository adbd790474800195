# Reviews

## 2027-01-07, at 3c766d0

One bug, of speed. I found no wrong answer and no panic.

### Bug: a robot of many outlines takes over a minute for one move

- **Input:** a footprint of 2 m by 1 m, given as a square for each pixel of a 1 cm bitmap. That's
  20,000 outlines, `Outline.rectangle(0.01, 0.01, center)`, with centers at ((i - 100) / 100,
  (j - 50) / 100) for i in 0..200 and j in 0..100. Prepare one move, `Leg { turn: pi / 2.0 }`, with
  cells of 0.05. Then take `remainder(0, 1.0)`.
- **Right answer:** its 1,533 cells, in about a second. Preparing the same squares 100 at a time and
  joining their cells gives just that mask in 0.4 s. Nothing limits the number of outlines, and
  README.md warns only of many corners in one.
- **What it did:** `prepare` took 74 s. `remainder` took another 69 s, though the robot is only
  standing still by then. Each took about 1 s for the first 2,500 squares, 5 s for 5,000 and 17 s
  for 10,000. A robot that's under way pays that for every cut.

### For the owner to decide

README.md or NOTES.md allows each of these, but each could hurt a user. Unless it says otherwise,
the robot is 0.8 by 0.6, the load is 2.0 by 0.6, cells are 0.1, and moves are placed at (50, 20) on
a free map of 200 by 40.

1. **A map doesn't know its cell size.** On a map of 5 cm cells with (100, 20) blocked, a loaded
   drive of 2.0 hits that cell. If it was prepared for 10 cm cells, it's called clear.
2. **An outline may cross itself at a corner.** (-1, -0.5), (0, 0), (1, 0.5), (1, -0.5), (-1, 0.5)
   is accepted as a bow tie, so it stands clear of (50, 23), which is inside the box of its corners.
3. **Floor that a move comes back to stays in what's left,** against the ticket's words. After
   forward 2.0 and then -2.0, a cart at the start blocks what's left at leg 1, fraction 0. That's
   the open question in NOTES.md. I'd keep it so, since the robot would hit the cart.
4. **What's left of a clear move can be blocked on the same map.** With no load, start at heading
   0.1, take one leg with forward 0.3 and turn 1.9, and block (49, 15). The whole move is clear, but
   what's left at 0.29 isn't, so the robot would halt for nothing. Of 330,000 cuts of such arcs, 67
   had a cell that the whole move lacked.
5. **`:load` doesn't mean that the robot is clear.** With (42, 17) and (50, 20) blocked, a loaded
   robot that stands still is told `:load`, though it's on a blocked cell too. The part is only that
   of the cell that's named, so turning the load may not help.
6. **A raised `max_reach` no longer protects memory.** A loaded drive of 300 at heading pi/4, with
   cells of 0.01 and a reach of 40,000, took 3.5 GB to prepare and cut, for 1.9 million cells.

### What I tried

- 40,000 random scenes, from a separate caller, against geometry of my own. They had points, lines,
  rings, concave and overlapping outlines, edges on cell borders, loads on any axis, nearly straight
  arcs and several laps, in five cell sizes. About half were cut, and cut again, at moments that
  included 0, 1, 1e-300 and the number just below 1. I looked for missing cells, and put a post on
  each of the 6 million cells in turn to check its stop, pose and part. All agreed.
- Maps that fit a mask exactly or have no cells, placements 2^62 away, the least and greatest leg
  index, fractions of -0 and infinity, and cutting one sweep from many tasks.
- A drive of a million cells, a move of 100,000 legs, a spin of 1e308 radians, turns of 100 radians
  with a load, and outlines of 4,000 corners. Each took about 3 s or less, and `remainder` took no
  longer than `prepare`.
- Two slips in a scratch copy: leaving out the load when cells are small, and always drawing what's
  left from the end of its leg. The claims of `prepare`, `remainder` and `draw` still proved. So
  README.md now says that the load's being drawn, and drawing from the right moment, are only tested.
