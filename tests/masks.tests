// Which cells a robot's mask has, and where it's clear.

import math { pi, tau }
import sweeps { Block, Cell, Floor, Grid, Leg, Move, Outline, Point, Pose, prepare }
import ./helpers { aisle, map_with, sweep_of }
import /src/plain { points }

test "each move gets its own sweep, in order" {
  moves = [Move {}, Move { start: Pose { x: 2.0 }, legs: [Leg { left: 1.0 }] }]
  sweeps = prepare([Outline.rectangle(0.5, 0.5)], moves, 1.0)
  expect sweeps.map(sweep => sweep.move) == moves
  expect sweeps[0].cells() == [Cell { x: 0, y: 0 }]
  expect sweeps[1].cells() == [Cell { x: 2, y: 0 }, Cell { x: 2, y: 1 }]
}

test "a shelf that fits a lane needs a far wider one to turn in" {
  sides = each(Floor.blocked, Floor.unknown)
  (ahead, turn) = (
    sweep_of(:fixed_shelf, Move { legs: [Leg { forward: 1.0 }] }),
    sweep_of(:fixed_shelf, Move { legs: [Leg { turn: pi / 2.0 }] }),
  )
  for x in 20..150 {
    expect ahead.is_clear(aisle(4, sides), x, 20) and not ahead.is_clear(aisle(3, sides), x, 20)
  }

  // The shelf's corners are 10.44 cells from its center.
  expect turn.is_clear(aisle(10, sides), 64, 20) and not turn.is_clear(aisle(9, sides), 64, 20)
}

test "a move is blocked by each edge of the map" {
  (map, ahead) =
    (Grid(64, 16, :free), sweep_of(:fixed_shelf, Move { legs: [Leg { forward: 1.0 }] }))
  for y in -20..40 {
    for x in -30..100 {
      expect ahead.is_clear(map, x, y) == (10 <= x <= 43 and 4 <= y <= 11)
    }
  }
}

test "a robot can stand around a post that's in a hole in its outline" {
  outer = [(-4.0, -4.0), (4.0, -4.0), (4.0, 4.0), (-4.0, 4.0), (-4.0, -4.0)]
  inner = [(-2.0, -2.0), (-2.0, 2.0), (2.0, 2.0), (2.0, -2.0), (-2.0, -2.0)]
  var map = Grid(20, 20, :free)
  map.set(10, 10, :blocked)
  moves = [Move { legs: [Leg { turn: 7.0 }] }, Move { legs: [Leg { forward: 2.0 }] }]
  expect prepare([Outline(points(outer[..] + inner))], moves, 1.0)
      .map(sweep => sweep.is_clear(map, 10, 10))
    == [true, false]
}

test "an outline that's traced there and back is hollow" {
  corners = points([(-1.0, -0.5), (1.0, -0.5), (1.0, 0.5), (-1.0, 0.5)])
  map = map_with([(50, 20)])
  hollow = prepare([Outline(corners + corners.reversed())], [Move {}], 0.1)[0]
  expect hollow.cells().size == 51 and hollow.is_clear(map, 50, 20)

  solid = prepare([Outline(corners)], [Move {}], 0.1)[0]
  expect solid.cells().size == 231
  expect solid.first_block(map, 50, 20) == Block { cell: Cell { x: 50, y: 20 }, last_clear: none }
}

test "a circle's last corner may pass its first by a rounding error, but not by a centimeter" {
  circle = List.filled_by(32, corner => {
    angle = tau * F64(corner) / 32.0
    Point { x: 0.4 * angle.cos(), y: 0.4 * angle.sin() }
  })

  expect Outline(circle + points([(0.4, 0.01)])) fails :edges_cross(0, 31)
  closed = Outline(circle + points([(0.4, 0.00000007)]))
  expect prepare([closed], [Move {}], 0.1)[0].cells().size == 69
}
