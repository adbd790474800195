# sweeps

A warehouse robot that carries a long shelf swings its corners well outside its lane when it turns.
This Stet package tells a planner whether such a move fits. It draws every floor cell that a move
touches into a bit mask, and tests that mask against a map of obstacles. Prepare a set of short
moves once, and you can then test tens of millions of placements a second, and learn where a move is
first blocked.

## Testing a move

Add the package to your project with `stet add PATH/TO/sweeps robots/sweeps`. Save this example as
src/main.stet, and run it with `stet run src/main.stet`. Like each one below, it prints what its
comments say.

```stet
import math { pi }
import robots/sweeps { Grid, Leg, Move, Outline }

fn main() {
  // In meters, from the point that the robot turns about.
  robot_and_shelf = [Outline.rectangle(0.9, 0.8), Outline.rectangle(2.0, 0.6)]
  moves = [Move { legs: [Leg { forward: 1.0 }] }, Move { legs: [Leg { turn: pi / 2.0 }] }]
  prepared = sweeps.prepare(robot_and_shelf, moves, cell_size: 0.1)

  // In cells. A new map is all unknown, so clear an aisle.
  var map = Grid(200, 40)
  map.fill(x: 0, y: 14, width: 200, height: 13, :free)

  Console.print("{prepared[0].is_clear(map, 50, 20)}")  // true
  if prepared[1].first_block(map, 50, 20) is some(block) {
    Console.print("{block.cell.x}, {block.cell.y}")  // 42, 13
    if block.last_clear is some(stop) { Console.print("{stop.fraction.to_fixed(2)}") }  // 0.22
  }
}
```

The robot can drive along the aisle, but it can only make 0.22 of the turn before its shelf meets
the rack at (42, 13). To see such a turn drawn in the terminal, run this in the package's folder:
`stet build demo/main.stet -o tmp/demo && tmp/demo`.

## A shelf on a turntable

There are two ways to give a shelf. If it's fixed to the robot, make it one of the robot's outlines,
as above, which is quicker to prepare. Make it a `Load` if it can turn apart from the robot, or if
you need to know whether it's the robot or the shelf that's blocked.

The turn above fits the aisle if the shelf keeps its heading. So here the shelf is a `Load`, which
is turned back as far as the robot turns.

```stet
import math { pi }
import robots/sweeps { Grid, Leg, Load, Move, Outline }

fn main() {
  robot = [Outline.rectangle(0.8, 0.6)]
  shelf = Load([Outline.rectangle(2.0, 0.6)])
  held = Move { legs: [Leg { turn: pi / 2.0, load_turn: -pi / 2.0 }] }
  fixed = Move { legs: [Leg { turn: pi / 2.0 }] }
  prepared = sweeps.prepare(robot, [held, fixed], cell_size: 0.1, load: shelf)

  var map = Grid(200, 40)
  map.fill(x: 0, y: 14, width: 200, height: 13, :free)

  Console.print("{prepared[0].is_clear(map, 50, 20)}")  // true
  Console.print("{held.end().load_angle.to_fixed(2)}")  // -1.57
  if prepared[1].first_block(map, 50, 20) is some(block) {
    Console.print("{block.part}")  // load
  }
}
```

- The load turns about its axis, which is a point of the robot, and its outlines are measured from
  there. Its angle is measured from the robot's heading, and at 0 its +x points ahead.
- The angle is a pose's `load_angle`, so `Move { start: held.end() }` carries on from just there, as
  does a move that starts from a stop's pose. Ends and stops give it between -pi and pi. A long
  chain of such moves runs out of reach, unless you move the placement as the next section shows.
- A leg with only a `load_turn` turns the load alone.
- The same moves can be prepared with no load. They then draw just the robot, but their ends and
  stops still give the angle.
- With a load, a leg that has a `load_turn` may turn each of the two by 100 radians at most.

## One move after another

A move's start is measured from the cell at which it's placed, and by default the robot may go only
2,048 cells from there. So if each move starts from the last one's end, `prepare` soon refuses one
as out of reach. With cells of 1 cm, that's the 21st drive of a meter. To carry on, move the
placement to the cell where the last move ended, and take as much off the next start.

```stet
import robots/sweeps { Grid, Leg, Move, Outline, Pose }

const cell_size = 0.01

fn main() {
  (robot, map) = ([Outline.rectangle(0.8, 0.6)], Grid(4000, 61, :free))
  var x = 50, y = 30, start = Pose {}
  for _ in 0..30 {
    drive = Move { start, legs: [Leg { forward: 1.0 }] }
    if not sweeps.prepare(robot, [drive], cell_size)[0].is_clear(map, x, y) { break }

    end = drive.end()
    (across, up) = ((end.x / cell_size).round(), (end.y / cell_size).round())
    start = Pose { ..end, x: end.x - across * cell_size, y: end.y - up * cell_size }
    x += across.to_int() else panic("the move was within reach")
    y += up.to_int() else panic("the move was within reach")
  }

  Console.print("{x}, {y}")  // 3050, 30
}
```

## A move that's under way

The map changes while a robot drives. Check only what's left of its move, and a cart that pulls in
behind it is no longer in the way. Taking what's left at a moment is called cutting the move there.

```stet
import robots/sweeps { Grid, Leg, Load, Move, Outline }

fn main() {
  (robot, shelf) = ([Outline.rectangle(0.8, 0.6)], Load([Outline.rectangle(2.0, 0.6)]))
  moves = [Move { legs: [Leg { forward: 2.0 }] }]
  drive = sweeps.prepare(robot, moves, cell_size: 0.1, load: shelf)[0]

  // The robot set off from (50, 20), and is three quarters of the way along its first leg.
  rest = drive.remainder(leg: 0, fraction: 0.75)

  var map = Grid(200, 40, :free)
  map.set(42, 20, :blocked)
  Console.print("{drive.is_clear(map, 50, 20)}")  // false
  Console.print("{rest.is_clear(map, 50, 20)}")  // true

  map.set(78, 20, :blocked)
  if rest.first_block(map, 50, 20)?.last_clear is some(stop) {
    Console.print("{stop.fraction.to_fixed(2)}, {stop.pose.x.to_fixed(2)}")  // 0.85, 1.70
  }
}
```

- What's left is a Sweep like any other, and is placed at the same cell as the whole move.
- Its mask has the cells that the robot or its load touches from that moment on. That includes floor
  that they've been on already, if the move comes back to it.
- It never has a cell that the whole move lacks. So if a move is clear, so is whatever is left of
  it.
- Its `move` is still the whole move, and its stops give that move's legs, fractions and poses. A
  stop is never before the moment, and a block at the moment itself has none.
- The end of one leg and the start of the next are the same moment.
- It can be cut again, at the same or a later moment of the whole move.
- `remainder` fails with a `BadMoment`: `:no_such_leg`, `:bad_fraction` if that isn't a number from
  0 to 1, or `:too_early` if the sweep was already cut at a later moment.
- It draws the move again, which takes up to about as long as preparing that one move. For that,
  each Sweep keeps a copy of the outlines, and a bit for each cell of the box around the move.

## The calls

| Call | What it does |
|-|-|
| `Outline(corners)`, `Outline.rectangle(length, width, center)` | Makes a polygon, which may be concave, with +x ahead and +y to the left. |
| `Load(outlines, axis)` | Describes what's on the turntable. By default, its axis is the robot's turning point. |
| `Leg { forward, left, turn, load_turn }` | Describes a line, a turn on the spot, a sideways slide, a turn of the load, or any steady mix, such as an arc. |
| `leg.part(fraction)` | Returns a leg that goes only that fraction of the way. |
| `Pose { x, y, heading, load_angle }` | Says where the robot is, and how it and its load are turned. |
| `pose.after(leg)` | Returns the pose that a leg leads to from there. |
| `pose.place(point)` | Returns where a point of the robot is on the floor. |
| `Move { start, legs }` | Describes a starting pose and the legs that follow it. |
| `move.end()` | Returns the pose where the move ends. |
| `move.is_finite()` | Says whether all of the move's numbers are finite. If not, `prepare` refuses it. |
| `prepare(outlines, moves, cell_size, max_reach, load)` | Returns a Sweep for each move, with one mask for the robot and any load. |
| `Grid(width, height, floor)`, `Grid.from_bitmaps(…)` | Makes a map of `:free`, `:blocked` and `:unknown` cells. |
| `map.get(x, y)`, `map.set(x, y, floor)`, `map.fill(x, y, width, height, floor)` | Reads a cell, changes one, or changes a rectangle of them. |
| `map.has(x, y)` | Says whether a cell is on the map, as those that you `set` or `fill` have to be. |
| `sweep.is_clear(map, x, y)` | Says whether the move stays on the map and touches only free cells. |
| `sweep.first_block(map, x, y)` | Returns the first cell in the way, the part that meets it (`:robot` or `:load`) and the stop, or none if the move is clear. |
| `sweep.remainder(leg, fraction)` | Returns a Sweep for what's left of the move at that moment. |
| `sweep.cells()` | Lists the mask's cells. |

- A move is placed at the **center** of cell (x, y). Its start, and the poses that you get back, are
  measured from there. Angles are in radians, from +x toward +y.
- A mask isn't rotated when it's placed, so prepare a move for each heading that you plan with.
- A map only knows cells. It's up to you that they're the size that the moves were prepared for.
- A mask has every cell that's touched, even along a border or at a corner. It may also have one
  that's missed by less than 1/50 of a cell. For a safety margin, enlarge the outlines.
- `first_block` follows a move in steps in which no point of the robot or its load travels more than
  half a cell. If the robot meets anything in the step in which the move is first blocked, it names
  the robot and a cell that the robot meets, since turning the load wouldn't help.
- The stop, `last_clear`, has the leg, the fraction and the pose at the start of that step. A robot
  that touches the cell where it starts has no stop, even if it's backing away.
- A move may go 2,048 cells from its origin, unless you raise `max_reach`. A full turn at that
  reach takes about 2 seconds and 110 MB to prepare, and each further one in the same move adds
  4 MB. Memory grows with the area of the box around a move, even for a thin diagonal one.
- A load's full turn at that reach takes 135 MB. Each lap of a leg with a `load_turn` is drawn, so
  such a leg can take over a minute. With cells of 1.0, and a turn and a load turn of 100, a square
  load of side 2,890 takes 40 to 60 seconds and 285 MB. On a robot as large, it takes 70 to 85
  seconds, and outlines with more edge to draw take longer still.
- `Outline` refuses edges that cross. Those that cross by less than a millionth of the outline's
  size only touch, and are accepted. Its size is the longer side of the box around its corners.
- `Outline` compares every pair of edges, which takes 10 ms for 1,000 corners and 3 s for 16,000.
- `prepare` and `remainder` take time in proportion to the number of outlines. A quarter turn of
  20,000 small squares takes 70 ms, or 160 ms as a load.

## Speed

bench/planner/main.stet is a lattice planner on a map of 4,000 by 2,000. It prepares 960 moves in
80 ms, then tests 50 million placements and asks for 2.7 million first blocks in 1.4 s, and uses
about 6,300 KB in all. bench/main.stet tests 80 moves of about 1,400 cells, with a third of the
placements clear. The times in this section are from one core of a shared 2.1 GHz Xeon with AVX-512.

| Placements | `is_clear` | `first_block` | A cell at a time |
|-|-:|-:|-:|
| Row by row | 11 ns | 35 ns | 2,700 ns |
| In a search | 16 ns | 55 ns | 2,300 ns |
| Scattered | 31 ns | 104 ns | 2,300 ns |

- When the load hits something, `first_block` goes on to look at the robot's own cells of that step,
  so it takes about a quarter longer with a load than it otherwise would.
- To change many cells, use `fill` or `from_bitmaps`. A map keeps a coarse overview of itself, which
  `set` has to keep up to date, so that takes 8 to 80 ns a cell. `set` and `fill` may allocate, to
  record which cells are unknown.
- The package starts no threads. `prepare` and the queries are pure, so you can run them in
  parallel.

## What's proved, and what's tested

A move has one drawing for the robot and one for any load. A drawing says which cells that part
touches, and in which step it first touches each. The proofs start from the drawings, and end at the
answers that you get. It's only tested that the drawings match your outlines, load, cell size, move
and moment, or even that your load is drawn at all.

**Proved,** for every map, drawing and placement:
- A mask has the cells of both drawings and no others, each with the earlier of its steps.
- `is_clear` is true exactly when every cell of the mask is on the map and free. That holds at every
  alignment, and whichever shortcut gives the answer. Those are the same cells that `cells` lists.
- `first_block` returns none exactly when `is_clear` is true. Otherwise the cell that it names is in
  the mask and isn't free, and every cell of an earlier step is on the map and free. `last_clear` is
  the stop before that cell's step, or none if the cell is touched at the start. Working out that
  stop's leg, fraction, pose and load angle is only tested.
- The part that `first_block` names is drawn on the cell that it names, in the step in which the
  move is first blocked. It's the load only if each of the robot's own cells, up to the end of that
  step, is on the map and free. With no load, it's the robot.
- `is_clear` and `first_block` never panic or allocate.
- A new map has the floor that you asked for in every cell, and `from_bitmaps` gives each cell what
  its bits say. It fails exactly when a bitmap has the wrong size. `set` and `fill` change what
  `get` says of their own cells and of no others. Reading a cell beyond the edge gives `:blocked`.
- However a map is made or changed, its overview never shows a closed cell as free.
- `from_bitmaps` never panics, and nor do `set` and `fill` for cells that are on the map.
- If `prepare` succeeds, it gives one sweep for each move, in order, made from that move's drawing.
  It fails if there are no outlines, or if the cell size is bad.
- With a load, `prepare` fails if a leg has a load turn, and that or its turn is over 100 radians.
  It gives that reason for no other move, and never with no load.
- `remainder` refuses a moment exactly when the move has no such leg, the fraction isn't from 0 to
  1, or the sweep was already cut at a later moment. Earlier cuts make no other difference to what's
  left. All that's proved above of masks, `is_clear` and `first_block` holds for it too.
- However often a move is cut, what's left has no cell that `prepare` didn't give the whole move,
  and is clear wherever that is.
- `Load` fails exactly when it has no outlines or its axis isn't finite.

**Only tested:**
- That a mask has every touched cell and no distant one, that no cell is touched before its step,
  and so that the last clear pose is safe and the part that's named really meets the cell. Random
  outlines, loads and moves are compared with separate, slow geometry in src/plain.tests. They
  include moves at the greatest reach, nearly straight arcs, legs that turn more than once, moves of
  many thousands of legs, very large and small units, and cells that are grazed for only an instant.
  test/largest.stet tries a full turn at the default reach, of a robot and of a load, both whole and
  under way.
- The same for what's left of a move, from its moment on. So it's only tested that floor which is
  behind the robot and out of its way is left out, that floor which it comes back to is kept, that a
  stop is never before the moment, and that `remainder` doesn't panic.
- That many outlines give the same cells together as a few at a time, in about as long.
  test/many_outlines.stet tries thousands, both apart and piled up.
- That a move's end is right, and that a move which starts from a stop carries on from there.
- That the vector drawing of the robot gives the same cells and steps as drawing one edge and one
  step at a time.
- That `prepare` accepts a valid move without a panic, and refuses one that's out of reach or isn't
  finite. A move whose position gets too large to be a finite number is out of reach.
- Which outlines are accepted. That's compared with exact arithmetic, in very large and small units
  and with rounded corners, and tried on both sides of the limit on crossing.
- That `cells` is in order and has no repeats, and which cell `first_block` names in a tie.
- That the overview shows open floor as free, which only matters for speed.

**Checked at run time:** `set` and `fill` panic if they're given a cell that's off the map, and
`first_block` if its placement is more than 2^62 cells away. `prepare` and `remainder` check the
indexes and arithmetic that the compiler couldn't prove safe.

Using the package asks no proofs of you. `stet add` says how many panics and unproved guards the
package has, and `stet check -v` may list a panic in src/overview.stet. That isn't a warning, and
it's proved that `is_clear` and `first_block` never reach it.

## Working on the package

A change has to pass `stet prove --thorough`, and then `stet test --thorough --scripts`. NOTES.md
has the rules that it must keep.

`prepare` takes a move through these files in src/:
1. body.stet measures the robot and its load in cells.
2. steps.stet divides the move into steps, and reach.stet checks each of them.
3. drawing.stet draws the steps on a canvas, by way of raster.stet and vector_raster.stet.
4. mask.stet packs the canvas for `is_clear`, and timeline.stet and parts.stet for `first_block`.

A mask is trimmed and prepared at each of a byte's 8 alignments, and is tested 32 by 64 cells at a
time with vector ANDs. Most placements are settled sooner: a closed cell around the origin or under
one of the mask's outermost cells blocks the move, and a bounding box that the map's overview shows
to be empty clears it.

The code keeps each of these words for one idea.

| Word | What it means |
|-|-|
| part | The robot or its load. The one exception is `Leg.part`, which callers use. |
| moment, stop | A leg and a fraction of it, and the same with the pose there. |
| divide, run | To turn a move into steps, and the steps of one leg. |
| cut, rest, whole | To take what's left of a move, what's left, and the move before any cut. |
| block | The answer that `first_block` gives. |
| panel | The piece of a mask that's tested in one go. |
| span | Cells that lie side by side. |

The claims on the calls are in sweeps.stet, src/grid.stet and src/load.stet, and the terms and
lemmas that only their proofs use are in src/proofs/. Tests of the calls are in tests/, by subject,
and each module's own are beside it. The scripts in test/ try the largest inputs and this page's
examples. Keep each spec function and slow model, such as src/plain.tests, apart from the code that
it checks.

package.counts has the planner's branch counts, which are worth about 3%. After changing the hot
code, take them again:
`stet build bench/planner/main.stet --profile --for-package -o tmp/planner -- tmp/planner`.
