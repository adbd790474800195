import ./load { Load }
import ./outline { Outline }
import ./plain { length, points, polygon_at }

fn distance(a: Point, b: Point) -> F64 { length(a.x - b.x, a.y - b.y) }

// How many steps, and so how many stops, a move has left.
pub fn count_of(stops: Stops) -> Int {
  last = stops.stretches.last() else return 0
  last.first + last.count
}

fn Stops.list(self) -> List<Stop> { List.filled_by(count_of(self), step => @before(step)) }

// A robot and a load of one outline each, whose unit is a cell.
fn rig_of(corners: [Point], load: Load? = none) -> Rig { Rig([Outline(corners)], 1.0, load) }
fn load_of(corners: [Point], axis: Point) -> Load { Load([Outline(corners)], axis) }

test "standing still takes no steps" {
  expect divide(Move {}, rig_of(points([(1.0, 1.0)])), 10).runs.is_empty()
}

test "a step starts where its stop says, in cells" {
  move = Move { start: Pose { x: 1.0 }, legs: [Leg { forward: 0.5 }, Leg { left: 0.25 }] }
  Course { runs, stops, .. } = divide(move, Rig([Outline(points([(0.0, 0.0)]))], 0.5), 10)
  expect List.filled_by(count_of(stops), step => stops.before(step)) == [
    Stop { leg: 0, fraction: 0.0, pose: Pose { x: 1.0 } },
    Stop { leg: 0, fraction: 0.5, pose: Pose { x: 1.25 } },
    Stop { leg: 1, fraction: 0.0, pose: Pose { x: 1.5 } },
  ]
  expect runs.flat_map(run => run.steps.map(step => step.from.x)) == [2.0, 2.5, 3.0]
}

type Small = Int where -24 <= it <= 24

test "steps are short, nearly straight, and end to end" (forward: Small, turn: Small, x: Small) {
  corner = Point { x: F64(x) / 4.0, y: 0.5 }
  move = Move { legs: [Leg { forward: F64(forward), turn: F64(turn) / 4.0 }, Leg { left: 1.0 }] }
  var last = corner
  for run in divide(move, rig_of([corner]), 100).runs {
    for step in run.steps {
      (from, to) = (step.from.place(corner), step.to.place(corner))
      halfway = step.from.place(Pose {}.after(run.motion.part(0.5)).place(corner))
      expect distance(last, from) < 1e-12
      expect distance(from, to) < 0.5 + 1e-12
      expect distance(halfway, Point { x: (from.x + to.x) / 2.0, y: (from.y + to.y) / 2.0 }) < 0.002
      last = to
    }
  }

  expect distance(last, move.end().place(corner)) < 1e-12
}

test "a leg that spins on and on only has steps for one lap" {
  corners = points([(3.0, 0.0)])
  one_lap = divide(Move { legs: [Leg { turn: tau }] }, rig_of(corners), 10)
  expect divide(Move { legs: [Leg { turn: each(100.0, -1e300) }] }, rig_of(corners), 10).stops
      .list().size
    == one_lap.stops.list().size
}

test "a move may go right up to its reach, and no further" {
  corners = points([(2.0, 0.0)])
  expect divide(Move { legs: [Leg { forward: 8.0 }] }, rig_of(corners), 10) succeeds
  expect divide(Move { legs: [Leg { turn: tau }] }, rig_of(points([(9.999, 0.0)])), 10) succeeds
  far = each(8.1, 1e9, 1e308)
  expect divide(Move { legs: [Leg { forward: far }] }, rig_of(corners), 10) fails OutOfReach {}
  expect divide(Move { start: Pose { x: far } }, rig_of(corners), 10) fails OutOfReach {}
}

test "a load's steps are short, nearly straight, and where the load is" (
  forward: Small,
  turn: Small,
  load_turn: Small,
  x: Small,
  axis_x: Small,
) {
  (corners, axis) = (points([(F64(x) / 4.0, 0.5)]), Point { x: F64(axis_x) / 4.0, y: -0.25 })
  load = load_of(corners, axis)
  leg = Leg { forward: F64(forward), turn: F64(turn) / 4.0, load_turn: F64(load_turn) / 2.0 }
  move = Move { start: Pose { heading: 4.0, load_angle: -5.0 }, legs: [leg, Leg { left: 1.0 }] }
  for index, run in divide(move, rig_of(points([(0.0, 0.0)]), load), 100).runs {
    expect run.load_steps.size == run.steps.size
    for done, step in run.load_steps {
      [start, halfway, end] = [0.0, 0.5, 1.0].map(fraction => {
        time = F64(index) + (F64(done) + fraction) / F64(run.steps.size)
        polygon_at(corners, move, time, axis)[0]
      }) else panic("there are three times")

      (from, to) = (step.from.place(corners[0]), step.to.place(corners[0]))
      expect distance(from, start) < 1e-12 and distance(to, end) < 1e-12
      expect distance(from, halfway) + distance(halfway, to) < 0.5 + 1e-12
      expect distance(halfway, Point { x: (from.x + to.x) / 2.0, y: (from.y + to.y) / 2.0 }) < 0.002
    }
  }
}

test "a leg has steps past its first lap only if a load turns in it" {
  corners = points([(3.0, 0.0)])
  load = each(none, some(load_of(corners, Point { x: 1.0, y: 0.0 })))
  leg = Leg { turn: 10.0 * tau, load_turn: each(0.0, 1e-300, -1.0) }
  stops = divide(Move { legs: [leg] }, rig_of(corners, load), 10).stops
  last = stops.before(count_of(stops) - 1).fraction
  expect if load is none or leg.load_turn == 0.0 { 0.09 < last < 0.1 } else { 0.99 < last < 1.0 }
}

test "a load may go right up to the reach, for any number of laps, and no further" {
  robot = points([(0.0, 0.0)])
  swing = Move { legs: [Leg { turn: each(0.0, 100.0), load_turn: each(100.0, -100.0) }] }
  load = load_of(points([(0.0, 5.99)]), Point { x: 4.0, y: 0.0 })
  expect divide(swing, rig_of(robot, load), 10) succeeds

  longer = load_of(points([(0.0, 6.1)]), load.axis)
  expect divide(Move {}, rig_of(robot, longer), 10) succeeds
  expect divide(swing, rig_of(robot, longer), 10) fails OutOfReach {}
  expect divide(
    Move { start: Pose { load_angle: -1.5 } },
    rig_of(robot, longer),
    10,
  ) fails OutOfReach {}
}

test "the reach holds for the axis, even if the load stays near" {
  robot = points([(0.0, 0.0)])
  load = load_of(points([(-8.0, 0.0)]), Point { x: 8.0, y: 0.0 })
  expect divide(Move { legs: [Leg { forward: 2.0 }] }, rig_of(robot, load), 10) succeeds
  expect divide(Move { legs: [Leg { forward: 2.1 }] }, rig_of(robot, load), 10) fails OutOfReach {}
}

test "a loaded leg that goes far out of reach is refused before it's divided" {
  load = load_of(points([(1.0, 0.0)]), Point { x: 1.0, y: 0.0 })
  leg = Leg { forward: each(1e12, 1e308), turn: each(0.0, 100.0), load_turn: 100.0 }
  rig = Rig([Outline(points([(0.0, 0.0)]))], 0.5, load)
  expect divide(Move { legs: [leg] }, rig, 10) fails OutOfReach {}
}

// The whole leg has 200 million steps, and making the robot's first used to take gigabytes.
test "a long leg is refused as soon as either part is out of reach" {
  (near, far) = (points([(0.0, 0.0)]), points([(1e6, 0.0)]))
  (robot, carried) = each((near, far), (far, near))
  load = load_of(carried, Point { x: 0.0, y: 0.0 })
  move = Move { start: Pose { y: 3e5 }, legs: [Leg { turn: 100.0, load_turn: 1.0 }] }
  expect divide(move, rig_of(robot, load), 1 << 20) fails OutOfReach {}
}

fn rest_of(move: Move, corners: [Point], from: Moment, load: Load? = none) -> Course {
  rig = rig_of(corners, load)
  var rest = divide(move, rig, 100)
  rest.cut(from, rig)
  rest
}

test "what's left starts at its moment, and then has the whole move's stops" {
  move = Move { legs: [Leg { forward: 1.0 }, Leg { left: 2.0 }, Leg { turn: 0.1 }] }
  corners = points([(0.0, 0.0)])
  whole = divide(move, rig_of(corners), 100).stops.list()
  stops = rest_of(move, corners, Moment { leg: 1, fraction: 0.375 }).stops.list()
  expect stops[0] == Stop { leg: 1, fraction: 0.375, pose: Pose { x: 1.0, y: 0.75 } }
  expect stops[1..] == whole[4..]
  expect rest_of(move, corners, Moment { leg: 0, fraction: 0.0 }).stops.list() == whole
  expect rest_of(move, corners, Moment { leg: 2, fraction: 1.0 }).stops.list().size == 0
}

test "the steps that are left start at their stops, and are short and end to end" (
  forward: Small,
  turn: Small,
  load_turn: Small,
  tick: u8,
) {
  leg = Leg { forward: F64(forward), turn: F64(turn), load_turn: each(0.0, F64(load_turn)) }
  move = Move { legs: [Leg { left: 1.0 }, leg, Leg { left: 1.0 }] }
  (corners, from) = (points([(2.0, 0.5)]), Moment { leg: 1, fraction: F64(tick) / 255.0 })
  load = load_of(corners, Point { x: -1.0, y: 0.0 })
  Course { runs, stops, .. } = rest_of(move, corners, from, load)
  axis = each(none, some(load.axis))
  steps = runs.flat_map(run => if axis is none { run.steps } else { run.load_steps })
  expect steps.size == count_of(stops)

  // Once a whole lap has been drawn, the next leg starts from somewhere on it.
  is_lapped = leg.load_turn == 0.0 and leg.turn.abs() * (1.0 - from.fraction) > tau
  var last = polygon_at(corners, move, 1.0 + from.fraction, axis)[0]
  for index, step in steps {
    stop = stops.before(index)
    (start, end) = (step.from.place(corners[0]), step.to.place(corners[0]))
    expect (stop.leg, stop.fraction) >= (from.leg, from.fraction) and stop.fraction <= 1.0
    expect distance(start, polygon_at(corners, move, F64(stop.leg) + stop.fraction, axis)[0]) < 1e-9
    expect distance(start, last) < 1e-9 or (is_lapped and index == runs[0].steps.size)
    expect distance(start, end) < 0.5 + 1e-12
    last = end
  }
}

test "the last of a huge turn ends where the whole of it does" {
  turn = each(1e12, -3e15, 1.7e16)
  (move, corner) = (Move { legs: [Leg { turn }] }, Point { x: 3.0, y: 0.0 })
  from = Moment { leg: 0, fraction: 1.0 - each(0.0, 3.0) / turn.abs() }
  last = rest_of(move, [corner], from).runs[0].steps.last() else panic("it has no steps")
  expect distance(last.to.place(corner), move.end().place(corner)) < 1e-12
}
