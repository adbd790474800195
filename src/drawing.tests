import math { pi }
import random
import ./body { point_in_cells, pose_in_cells }
import ./load { Load }
import ./motion { Leg, Pose }
import ./outline { Outline, edges_of }
import ./plain {
  any_axis, any_moment, any_move, any_polygon, comes_near, points, with_any_load_turns,
}
import ./steps { count_of }

const origin = Point { x: 0.0, y: 0.0 }

// A robot and a load of one polygon each, in cells. A load with no corners is none.
data Shapes { robot: List<Point> = [origin], load: List<Point> = [], axis: Point = origin }

// With `from`, this draws what's left at that moment.
fn Shapes.drawing(self, move: Move, from: Moment? = none) -> Drawing {
  load: Load? = if @load.is_empty() { none } else { Load([Outline(@load)], @axis) }
  rig = Rig([Outline(@robot)], 1.0, load)
  drawing = draw(rig, move, 100)
  if from is some(moment) { draw_rest(rig, move, 100, moment, drawing.whole) } else { drawing }
}

fn Shapes.draws(self, move: Move, x: Int, y: Int) -> Bool {
  @drawing(move).canvas.step_at(x, y) is not none
}

// The time, as plain.tests counts it, at which a step ends.
fn Drawing.end_of(self, step: Int, move: Move) -> F64 {
  if step == count_of(@stops) { return F64(move.legs.size) }
  stop = @stops.before(step)
  F64(stop.leg) + stop.fraction
}

fn Shapes.come_near(self, move: Move, x: Int, y: Int, near: F64, since: F64, until: F64) -> Bool {
  comes_near(@robot, move, x, y, near, until, since: since)
    or (not @load.is_empty() and comes_near(@load, move, x, y, near, until, @axis, since))
}

// No cell is touched before the step that it's drawn in, or at all if it isn't drawn. And by the
// end of that step, a polygon has come within a fiftieth of a cell of it. With `from`, all that
// came before that moment is forgotten.
fn expect_matches_geometry(shapes: Shapes, move: Move, from: Moment? = none) {
  drawing = shapes.drawing(move, from)
  since = from.map(moment => F64(moment.leg) + moment.fraction) else 0.0
  bounds = drawing.canvas.trimmed_bounds() else panic("nothing was drawn")
  for y in bounds.min_y - 2..=bounds.max_y + 2 {
    for x in bounds.min_x - 2..=bounds.max_x + 2 {
      if drawing.canvas.step_at(x, y) is some(step) {
        expect step == 0
          or not shapes.come_near(move, x, y, 0.0, since, drawing.end_of(step - 1, move))
        expect shapes.come_near(move, x, y, 0.02, since, drawing.end_of(step, move))
      } else {
        expect not shapes.come_near(move, x, y, 0.0, since, F64(move.legs.size))
      }
    }
  }
}

test "any polygon on any move draws the cells that it touches, when it touches them" (seed: u64) {
  set_time_limit(120s)
  var rng = random.new(seed)
  expect_matches_geometry(Shapes { robot: any_polygon(edit rng, 4.0) }, any_move(edit rng, 4.0))
}

test "a long shelf draws the cells that it touches as it turns" {
  set_time_limit(120s)
  shelf = points([(-12.1, -2.2), (12.1, -2.2), (12.1, 2.2), (-12.1, 2.2)])
  expect_matches_geometry(
    Shapes { robot: shelf },
    Move { legs: [Leg { forward: each(0.0, 9.0), turn: pi / 2.0 }] },
  )
}

// The corner's circle touches the cell at one instant, which is usually in the middle of a step.
test "a corner that only grazes a cell draws it" (heading: u8) {
  move = Move { start: Pose { heading: -F64(heading) / 256.0 }, legs: [Leg { turn: 1.5 }] }
  expect Shapes { robot: points([(0.0, 0.0), (10.5, 0.0)]) }.draws(move, 11, 0)
  expect not Shapes { robot: points([(0.0, 0.0), (10.48, 0.0)]) }.draws(move, 11, 0)
}

test "a side that only grazes a cell's corner, on the inside of a turn, draws it" (start: u8) {
  move = Move { start: Pose { heading: -F64(start) / 256.0 }, legs: [Leg { turn: 2.0 }] }
  corner = (4.5).hypot(4.5)
  expect Shapes { robot: points([(corner, -3.0), (corner, 3.0)]) }.draws(move, 4, 4)
  expect not Shapes { robot: points([(corner + 0.02, -3.0), (corner + 0.02, 3.0)]) }.draws(
    move,
    4,
    4,
  )
}

test "rounding doesn't lose a cell whose border is touched" {
  // 0.15 / 0.1 is a little less than 1.5.
  canvas = draw(Rig([Outline.rectangle(0.3, 0.3)], 0.1), Move {}, 100).canvas
  expect canvas.trimmed_bounds() == Bounds { min_x: -2, min_y: -2, max_x: 2, max_y: 2 }
}

test "the robot and its load are both drawn, and the floor between them isn't" {
  outlines = [Outline.rectangle(0.4, 0.4), Outline.rectangle(0.4, 0.4, Point { x: 0.0, y: 1.0 })]
  canvas = draw(Rig(outlines, 0.5), Move { legs: [Leg { forward: 1.0 }] }, 100).canvas
  expect canvas.trimmed_bounds() == Bounds { min_x: 0, min_y: 0, max_x: 2, max_y: 2 }
  x = each(0, 1, 2)
  expect List.filled_by(3, y => canvas.step_at(x, y) is not none) == [true, false, true]
}

test "any load on any move draws the cells that it touches, when it touches them" (seed: u64) {
  set_time_limit(120s)
  var rng = random.new(seed)
  (robot, load) = (any_polygon(edit rng, 1.0), any_polygon(edit rng, 4.0))
  (axis, move) = (any_axis(edit rng, 2.0), any_move(edit rng, 4.0))
  expect_matches_geometry(Shapes { robot, load, axis }, with_any_load_turns(edit rng, move))
}

// Where its side seesaws, the hull of a whole step would stray by a good part of a cell.
test "a long load draws the cells that it touches as it's held, turned or spun" {
  set_time_limit(120s)
  beam = points([(-8.1, 1.3), (8.1, 1.3)])
  leg = Leg { forward: each(0.0, 6.0), turn: each(0.0, 1.5), load_turn: each(-1.5, 0.2, 3.0) }
  expect_matches_geometry(
    Shapes { load: beam, axis: Point { x: -2.0, y: 0.4 } },
    Move { legs: [leg] },
  )
}

test "a load's corner that only grazes a cell draws it" (start: u8) {
  leg = each(Leg { load_turn: 1.5 }, Leg { turn: -1.0, load_turn: 2.5 })
  move = Move { start: Pose { load_angle: -F64(start) / 256.0 }, legs: [leg] }
  expect Shapes { load: points([(10.5, 0.0)]) }.draws(move, 11, 0)
  expect not Shapes { load: points([(10.48, 0.0)]) }.draws(move, 11, 0)
}

// The load doesn't turn at all over the floor, but its axis follows an arc.
test "a held load that only grazes a cell draws it" (start: u8) {
  heading = -F64(start) / 256.0
  move = Move {
    start: Pose { heading, load_angle: -heading },
    legs: [Leg { turn: 1.5, load_turn: -1.5 }],
  }

  axis = Point { x: 8.0, y: 0.0 }
  expect Shapes { load: points([(2.5, 0.0)]), axis }.draws(move, 11, 0)
  expect not Shapes { load: points([(2.48, 0.0)]), axis }.draws(move, 11, 0)
}

test "a part that starts out hidden by the other is drawn when it swings out" {
  (wide, long) = (Outline.rectangle(16.0, 4.0).corners, Outline.rectangle(12.0, 1.0).corners)
  (robot, load) = each((wide, long), (long, wide))
  leg = each(Leg { load_turn: 1.5 }, Leg { turn: 1.5, load_turn: -1.5 })
  expect_matches_geometry(Shapes { robot, load }, Move { legs: [leg] })
}

test "what's left of any move draws the cells that it touches, when it touches them" (seed: u64) {
  set_time_limit(120s)
  var rng = random.new(seed)
  (robot, load) = (any_polygon(edit rng, 2.0), any_polygon(edit rng, 4.0))
  (axis, plain_move) = (any_axis(edit rng, 2.0), any_move(edit rng, 4.0))
  move = with_any_load_turns(edit rng, plain_move)
  if move.legs.is_empty() { return }
  (leg, fraction) = any_moment(edit rng, move)
  expect_matches_geometry(Shapes { robot, load: each([], load), axis }, move, Moment {
    leg,
    fraction,
  })
}

test "what's left of a leg of several laps is a lap from the moment, or as far as it goes" {
  set_time_limit(120s)
  move = Move { legs: [Leg { forward: 50.0, turn: each(20.0, -20.0) }, Leg { left: 1.0 }] }
  from = Moment { leg: 0, fraction: each(0.1, 0.5, 0.7, 0.9, 1.0) }
  beam = points([(1.2, 0.3), (3.1, 0.3)])
  expect_matches_geometry(Shapes { load: beam, axis: Point { x: 0.5, y: 0.0 } }, move, from)
  expect_matches_geometry(Shapes { robot: beam }, move, from)
}

// Draws one step and one edge at a time, and works out each pose afresh.
fn plain_draw(outlines: [Outline], move: Move, cell_size: F64, bounds: Bounds) -> Canvas {
  polygons =
    outlines.map(outline => outline.corners.map(corner => point_in_cells(corner, cell_size)))
  var canvas = Canvas(bounds), start = move.start, number: u32 = 0
  for polygon in polygons {
    placed = polygon.map(corner => pose_in_cells(start, cell_size).place(corner))
    canvas.draw_polygon(placed, rounding_margin, 0)
  }

  rig = Rig(outlines, cell_size)
  for index, Run { motion, steps, drift, .. } in divide(move, rig, 100).runs {
    leg = move.legs[index]
    for done in 0..steps.size {
      fraction = min(1.0, 2.0 * pi / leg.turn.abs()) * (F64(done) / F64(steps.size))
      from = pose_in_cells(start.after(leg.part(fraction)), cell_size)
      to = from.after(motion)
      number += 1
      for edge in polygons.flat_map(polygon => edges_of(polygon)) {
        middle = pivot(edge, motion)
        for (a, b) in [(edge.from, middle else edge.to), (middle else edge.from, edge.to)] {
          travel = max(rig.robot.travel(motion, a), rig.robot.travel(motion, b))
          margin = rig.robot.bulge(motion, travel) + rounding_margin + drift
          canvas.draw_hull([from.place(a), from.place(b), to.place(a), to.place(b)], margin, number)
        }
      }
    }

    start = start.after(leg)
  }

  canvas
}

fn expect_matches_plain(outlines: [Outline], move: Move, cell_size: F64) {
  canvas = draw(Rig(outlines, cell_size), move, 100).canvas
  expect canvas == plain_draw(outlines, move, cell_size, canvas.bounds)
}

test "any outlines on any move are drawn exactly as the plain code draws them" (seed: u64) {
  set_time_limit(120s)
  var rng = random.new(seed)
  outlines = [Outline(any_polygon(edit rng, 2.0)), Outline(any_polygon(edit rng, 7.0))]
  expect_matches_plain(outlines, any_move(edit rng, 4.0), 1.0)
}

test "a round robot under a load is drawn exactly as the plain code draws it" {
  set_time_limit(120s)
  robot = Outline(List.filled_by(24, corner => {
    Point { x: 0.45 * (pi * F64(corner) / 12.0).cos(), y: 0.45 * (pi * F64(corner) / 12.0).sin() }
  }))

  load = each(Outline.rectangle(1.2, 1.0), Outline.rectangle(2.4, 0.7))
  leg = each(Leg { forward: 0.5 }, Leg { forward: 1.0, turn: 0.4 }, Leg { turn: -pi / 2.0 })
  expect_matches_plain(
    [robot, load],
    Move { start: Pose { heading: each(0.0, 4.0) }, legs: [leg] },
    0.05,
  )
}
