import ./plain { length, points }

fn distance(a: Point, b: Point) -> F64 { length(a.x - b.x, a.y - b.y) }

test "standing still takes no steps" {
  expect cut(Move {}, points([(1.0, 1.0)]), 1.0, 10).runs.is_empty()
}

test "a step starts where its stop says, in cells" {
  move = Move { start: Pose { x: 1.0 }, legs: [Leg { forward: 0.5 }, Leg { left: 0.25 }] }
  Cut { runs, stops } = cut(move, points([(0.0, 0.0)]), 0.5, 10)
  expect List.filled_by(stops.size(), step => stops.before(step)) == [
    Stop { leg: 0, fraction: 0.0, pose: Pose { x: 1.0 } },
    Stop { leg: 0, fraction: 0.5, pose: Pose { x: 1.25 } },
    Stop { leg: 1, fraction: 0.0, pose: Pose { x: 1.5 } },
  ]
  expect runs.flat_map(run => run.steps.map(step => step.from.x)) == [2.0, 2.5, 3.0]
}

type Small = Int where -24 <= it <= 24

test "steps are short, nearly straight, and end to end" (forward: Small, turn: Small, x: Small) {
  corner = Point { x: F64(x) / 4.0, y: 0.5 }
  move = Move { legs: [Leg { forward: F64(forward), turn: F64(turn) / 4.0 }, Leg { left: 1.0 }] }
  var last = corner
  for run in cut(move, [corner], 1.0, 100).runs {
    for step in run.steps {
      (from, to) = (step.from.place(corner), step.to.place(corner))
      halfway = step.from.place(Pose {}.after(run.motion.part(0.5)).place(corner))
      expect distance(last, from) < 1e-12
      expect distance(from, to) < 0.5 + 1e-12
      expect distance(halfway, Point { x: (from.x + to.x) / 2.0, y: (from.y + to.y) / 2.0 }) < 0.002
      last = to
    }
  }

  expect distance(last, move.end().place(corner)) < 1e-12
}

test "a leg that spins on and on is only cut for one lap" {
  corners = points([(3.0, 0.0)])
  one_lap = cut(Move { legs: [Leg { turn: tau }] }, corners, 1.0, 10)
  expect cut(Move { legs: [Leg { turn: each(100.0, -1e300) }] }, corners, 1.0, 10).stops.size()
    == one_lap.stops.size()
}

test "a move may go right up to its reach, and no further" {
  corners = points([(2.0, 0.0)])
  expect cut(Move { legs: [Leg { forward: 8.0 }] }, corners, 1.0, 10) succeeds
  expect cut(Move { legs: [Leg { turn: tau }] }, points([(9.999, 0.0)]), 1.0, 10) succeeds
  far = each(8.1, 1e9, 1e308)
  expect cut(Move { legs: [Leg { forward: far }] }, corners, 1.0, 10) fails OutOfReach {}
  expect cut(Move { start: Pose { x: far } }, corners, 1.0, 10) fails OutOfReach {}
}
