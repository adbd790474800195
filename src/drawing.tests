import math { pi }
import random
import ./motion { Leg, Pose }
import ./plain { any_move, any_polygon, comes_near, points }

fn drawn(polygon: [Point], move: Move) -> Canvas {
  draw(Body([Outline(polygon)], 1.0), move, 100).canvas
}

// The time, as plain.tests counts it, at which a step ends.
fn Drawing.end_of(self, step: Int, move: Move) -> F64 {
  if step == @stops.size() { return F64(move.legs.size) }
  stop = @stops.before(step)
  F64(stop.leg) + stop.fraction
}

// No cell is touched before the step that it's drawn in, or at all if it isn't drawn. And by the
// end of that step, the polygon has come within a fiftieth of a cell of it.
fn expect_matches_geometry(polygon: [Point], move: Move) {
  drawing = draw(Body([Outline(polygon)], 1.0), move, 100)
  bounds = drawing.canvas.trimmed_bounds() else panic("nothing was drawn")
  for y in bounds.min_y - 2..=bounds.max_y + 2 {
    for x in bounds.min_x - 2..=bounds.max_x + 2 {
      if drawing.canvas.step_at(x, y) is some(step) {
        expect step == 0 or not comes_near(polygon, move, x, y, 0.0, drawing.end_of(step - 1, move))
        expect comes_near(polygon, move, x, y, 0.02, drawing.end_of(step, move))
      } else {
        expect not comes_near(polygon, move, x, y, 0.0, F64(move.legs.size))
      }
    }
  }
}

test "any polygon on any move draws the cells that it touches, when it touches them" (seed: u64) {
  set_time_limit(120s)
  var rng = random.new(seed)
  expect_matches_geometry(any_polygon(edit rng, 4.0), any_move(edit rng, 4.0))
}

test "a long shelf draws the cells that it touches as it turns" {
  set_time_limit(120s)
  shelf = points([(-12.1, -2.2), (12.1, -2.2), (12.1, 2.2), (-12.1, 2.2)])
  expect_matches_geometry(shelf, Move { legs: [Leg { forward: each(0.0, 9.0), turn: pi / 2.0 }] })
}

// The corner's circle touches the cell at one instant, which is usually in the middle of a step.
test "a corner that only grazes a cell draws it" (heading: u8) {
  move = Move { start: Pose { heading: -F64(heading) / 256.0 }, legs: [Leg { turn: 1.5 }] }
  expect drawn(points([(0.0, 0.0), (10.5, 0.0)]), move).step_at(11, 0) is not none
  expect drawn(points([(0.0, 0.0), (10.48, 0.0)]), move).step_at(11, 0) is none
}

test "a side that only grazes a cell's corner, on the inside of a turn, draws it" (start: u8) {
  move = Move { start: Pose { heading: -F64(start) / 256.0 }, legs: [Leg { turn: 2.0 }] }
  corner = (4.5).hypot(4.5)
  expect drawn(points([(corner, -3.0), (corner, 3.0)]), move).step_at(4, 4) is not none
  expect drawn(points([(corner + 0.02, -3.0), (corner + 0.02, 3.0)]), move).step_at(4, 4) is none
}

test "rounding doesn't lose a cell whose border is touched" {
  // 0.15 / 0.1 is a little less than 1.5.
  canvas = draw(Body([Outline.rectangle(0.3, 0.3)], 0.1), Move {}, 100).canvas
  expect canvas.trimmed_bounds() == Bounds { min_x: -2, min_y: -2, max_x: 2, max_y: 2 }
}

test "the robot and its load are both drawn, and the floor between them isn't" {
  outlines = [Outline.rectangle(0.4, 0.4), Outline.rectangle(0.4, 0.4, Point { x: 0.0, y: 1.0 })]
  canvas = draw(Body(outlines, 0.5), Move { legs: [Leg { forward: 1.0 }] }, 100).canvas
  expect canvas.trimmed_bounds() == Bounds { min_x: 0, min_y: 0, max_x: 2, max_y: 2 }
  x = each(0, 1, 2)
  expect List.filled_by(3, y => canvas.step_at(x, y) is not none) == [true, false, true]
}

// Draws one step and one edge at a time, and works out each pose afresh.
fn plain_draw(outlines: [Outline], move: Move, cell_size: F64, bounds: Bounds) -> Canvas {
  polygons =
    outlines.map(outline => outline.corners.map(corner => point_in_cells(corner, cell_size)))
  var canvas = Canvas(bounds), start = move.start, number: u32 = 0
  for polygon in polygons {
    placed = polygon.map(corner => pose_in_cells(start, cell_size).place(corner))
    canvas.draw_polygon(placed, rounding_margin, 0)
  }

  for index, Run { motion, steps, drift, .. } in cut(
    move,
    polygons.flatten(),
    cell_size,
    100,
  ).runs {
    leg = move.legs[index]
    for done in 0..steps.size {
      fraction = min(1.0, 2.0 * pi / leg.turn.abs()) * (F64(done) / F64(steps.size))
      from = pose_in_cells(start.after(leg.part(fraction)), cell_size)
      to = from.after(motion)
      number += 1
      for edge in polygons.flat_map(polygon => edges_of(polygon)) {
        middle = pivot(edge, motion)
        for (a, b) in [(edge.from, middle else edge.to), (middle else edge.from, edge.to)] {
          margin =
            bulge(motion, max(travel(motion, a), travel(motion, b))) + rounding_margin + drift
          canvas.draw_hull([from.place(a), from.place(b), to.place(a), to.place(b)], margin, number)
        }
      }
    }

    start = start.after(leg)
  }

  canvas
}

fn expect_matches_plain(outlines: [Outline], move: Move, cell_size: F64) {
  canvas = draw(Body(outlines, cell_size), move, 100).canvas
  expect canvas == plain_draw(outlines, move, cell_size, canvas.bounds)
}

test "any outlines on any move are drawn exactly as the plain code draws them" (seed: u64) {
  set_time_limit(120s)
  var rng = random.new(seed)
  outlines = [Outline(any_polygon(edit rng, 2.0)), Outline(any_polygon(edit rng, 7.0))]
  expect_matches_plain(outlines, any_move(edit rng, 4.0), 1.0)
}

test "a round robot under a load is drawn exactly as the plain code draws it" {
  set_time_limit(120s)
  robot = Outline(List.filled_by(24, corner => {
    Point { x: 0.45 * (pi * F64(corner) / 12.0).cos(), y: 0.45 * (pi * F64(corner) / 12.0).sin() }
  }))

  load = each(Outline.rectangle(1.2, 1.0), Outline.rectangle(2.4, 0.7))
  leg = each(Leg { forward: 0.5 }, Leg { forward: 1.0, turn: 0.4 }, Leg { turn: -pi / 2.0 })
  expect_matches_plain(
    [robot, load],
    Move { start: Pose { heading: each(0.0, 4.0) }, legs: [leg] },
    0.05,
  )
}

test "an edge is hidden only if it's well inside another outline" {
  robot = Outline.rectangle(4.0, 4.0)
  expect Body([robot, Outline.rectangle(6.0, 6.0)], 1.0).edges.size == 4
  expect Body([robot, Outline.rectangle(6.0, 5.0)], 1.0).edges.size == 8
  expect Body([robot, robot], 1.0).edges.size == 8
  expect Body([robot, Outline(points([(9.0, 9.0)]))], 1.0).edges.size == 5

  // Both ends of the line are well inside the U, but its middle crosses the gap.
  u = [
    (-9.0, -9.0),
    (9.0, -9.0),
    (9.0, 9.0),
    (3.0, 9.0),
    (3.0, -3.0),
    (-3.0, -3.0),
    (-3.0, 9.0),
    (-9.0, 9.0),
  ]
  expect Body([Outline(points(u)), Outline(points([(-6.0, 5.0), (6.0, 5.0)]))], 1.0).edges.size
    == 10
}
