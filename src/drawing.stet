// Draws every cell that some outlines touch during a move.
//
// A cell that's touched is either under an outline at the start, or met later by one of its edges.
// So the outlines are filled once, as step 0, and each later step only draws what the edges sweep.
//
// A move is divided into a Course of steps. Each body follows its Route along that to draw its own
// canvas of a Draft, and those are merged into the Drawing.

import ./body { Body, Rig, velocity }
import ./bounds { Bounds }
import ./canvas { Canvas }
import ./cell_set { CellSet }
import ./motion { Frame, Leg, Move, Point }
import ./outline { Edge }
import ./parts { Parts }
import ./reach { Reach }
import ./steps { Course, Moment, Run, Step, Stops, divide }
import ./vectors { Frames, Lanes, Points, between, lanes, widen }

// Everything is drawn this many cells wider, so that rounding can't lose a cell that's just
// touched.
const rounding_margin = 1e-6

// Step n of the canvas starts at `stops.before(n - 1)`.
pub type Drawing {
  pub readonly canvas: Canvas,
  pub readonly stops: Stops,
  pub readonly parts: Parts,
  pub readonly whole: CellSet,  // The whole move's cells, even if only some of it was drawn.
}
  claim @stops.has_legs() or @canvas.has_only_start()
  claim @parts.add_up_to(@canvas)
  claim @whole.has_all(@canvas)

// Draws a whole move.
pub fn draw(rig: Rig, move: Move, reach: Reach) -> Drawing {
  claim if succeeds { result.parts.has_load() == (rig.load is not none) }
  claim if succeeds {
    every x: Int {
      every y: Int { result.whole.has(x, y) == result.canvas.has(x, y) }
    }
  }

  Draft(rig, divide(move, rig, reach)).merge()
}

// Draws only what's left of a move at a moment. Floor that was touched before then is drawn just if
// it's touched again. `whole` has the cells that were drawn for the whole move.
pub fn draw_rest(rig: Rig, move: Move, reach: Reach, from: Moment, whole: CellSet) -> Drawing {
  claim if succeeds { result.parts.has_load() == (rig.load is not none) }
  claim if succeeds { identical(result.whole, whole) }

  var course = divide(move, rig, reach)
  course.cut(from, rig)
  var draft = Draft(rig, course)

  // What's left has steps of its own, which may stray into cells that the whole move's didn't. The
  // whole move has every cell that's really touched, so it's safe to rub those out.
  draft.keep_within(whole)
  draft.merge()
}

// A drawing whose parts are still on canvases of their own, with the same bounds.
type Draft {
  robot: Canvas,
  load: Canvas?,
  stops: Stops,
  whole: CellSet? = none,  // The whole move's cells, if this is only what's left of it.
}
  claim @stops.has_legs() or @robot.has_only_start()
  claim if @load is some(load) { @stops.has_legs() or load.has_only_start() }
  claim if @whole is some(whole) {
    whole.has_all(@robot) and if @load is some(load) { whole.has_all(load) }
  }

fn Draft.new(rig: Rig, take course: Course) -> Draft {
  robot = Route(rig.robot, course)
  load: Route? = if rig.load is some(body) { Route(body, course) } else { none }
  var bounds = robot.bounds()
  if load is some(route) { bounds = bounds.union(route.bounds()) }
  Draft {
    robot: robot.draw(bounds),
    load: load.map(route => route.draw(bounds)),
    stops: course.stops,
  }
}

fn Draft.keep_within(edit self, whole: CellSet) {
  @robot.keep_only(whole)
  if edit @load is some(load) { load.keep_only(whole) }
  @whole = whole
}

fn Draft.merge(take self) -> Drawing {
  var canvas = take @robot
  parts = if @load is some(load) { Parts.merge(edit canvas, load) } else { Parts.of_robot(canvas) }
  Drawing { whole: take @whole else canvas.cell_set(), canvas, stops: @stops, parts }
}

// One body's way through a move: where it starts, and its steps in each run.
data Route { body: read Body, start: Frame, runs: [Run], batches: List<List<Batch>> }

fn Route.new(body: Body, course: Course) -> Route {
  batches =
    course.runs.map(run => batches_of(if body.is_load() { run.load_steps } else { run.steps }))
  Route { body, start: body.frame(course.start), runs: course.runs, batches }
}

fn Route.draw(self, bounds: Bounds) -> Canvas {
  claim @runs.size > 0 or result.has_only_start()

  var canvas = @draw_start(bounds), first = 1
  for index, run in @runs {
    batches = @batches[index]
    for edge in @body.edges {
      // An edge of the robot seesaws about the same point throughout a leg, so it's split once.
      if not @body.is_load() and pivot(edge, run.motion) is some(point) {
        draw_edge(edit canvas, @body, Edge { ..edge, to: point }, run, batches, first)
        draw_edge(edit canvas, @body, Edge { ..edge, from: point }, run, batches, first)
      } else {
        draw_edge(edit canvas, @body, edge, run, batches, first)
      }
    }

    first += run.steps.size
  }

  canvas
}

fn Route.draw_start(self, bounds: Bounds) -> Canvas {
  // A start that's partway through a move has drifted as far as its leg has.
  margin = rounding_margin + (@runs.first()?.drift else 0.0)
  var canvas = Canvas(bounds)
  for polygon in @body.polygons {
    canvas.draw_polygon(polygon.map(corner => @start.place(corner)), margin, 0)
  }

  canvas
}

simd fn Route.bounds(self) -> Bounds {
  corners = @body.corners
  at_start = Frames.of(_ => @start)
  var low = at_start.place(corners[0]), high = low
  for corner in corners {
    widen(edit low, edit high, at_start.place(corner))
    for run in @batches {
      for batch in run { widen(edit low, edit high, batch.to.place(corner)) }
    }
  }

  var bounds = Bounds.around(@start.place(corners[0]))
  for points in [low, high] {
    for k in 0..lanes {
      bounds = bounds.union(Bounds.around(Point { x: points.x[k], y: points.y[k] }))
    }
  }

  bounds
}

// Steps that are drawn side by side.
data Batch { from: Frames, to: Frames }

// Spare lanes repeat the last step, which draws nothing new.
fn Batch.new(steps: [Step]) -> Batch {
  Batch {
    from: Frames.of(k => steps[min(k, steps.size - 1)].from),
    to: Frames.of(k => steps[min(k, steps.size - 1)].to),
  }
}

fn batches_of(steps: [Step]) -> List<Batch> { steps.chunks(lanes).map(few => Batch(few)) }

// If each point of the edge went in a straight line, it would stay in the hull of the edge's two
// positions. It really follows an arc, so the hull is widened by the most that any arc bulges.
simd fn draw_edge(
  edit canvas: Canvas,
  body: Body,
  edge: Edge,
  run: Run,
  batches: [Batch],
  first: Int,
) {
  farthest = max(body.travel(run.motion, edge.from), body.travel(run.motion, edge.to))
  margin = body.bulge(run.motion, farthest) + rounding_margin + run.drift
  for index, Batch { from, to } in batches {
    step = u32(first + index * lanes)
    if body.is_load() {
      // The point at which its edge seesaws shifts as it turns, so that's found for each step.
      (a, b) = (from.place(edge.from), from.place(edge.to))
      (next_a, next_b) = (to.place(edge.from), to.place(edge.to))
      fractions = pivots(a, b, next_a, next_b)
      (middle, next_middle) = (between(a, b, fractions), between(next_a, next_b, fractions))
      canvas.draw_hulls([a, middle, next_a, next_middle], margin, step)
      canvas.draw_hulls([middle, b, next_middle, next_b], margin, step)
    } else {
      hulls = [from.place(edge.from), from.place(edge.to), to.place(edge.from), to.place(edge.to)]
      canvas.draw_hulls(hulls, margin, step)
    }
  }
}

// The point at which an edge seesaws, if one end swings outward while the other swings inward. Such
// an edge sweeps a bow tie. Its hull would have cells that it never touches, but its halves' don't.
fn pivot(edge: Edge, motion: Leg) -> Point? {
  (along_x, along_y) = (edge.to.x - edge.from.x, edge.to.y - edge.from.y)
  (at_from, at_to) = (velocity(motion, edge.from), velocity(motion, edge.to))
  from_across = along_x * at_from.y - along_y * at_from.x
  to_across = along_x * at_to.y - along_y * at_to.x
  if from_across * to_across >= 0.0 { return none }
  fraction = from_across / (from_across - to_across)
  Point { x: edge.from.x + fraction * along_x, y: edge.from.y + fraction * along_y }
}

// How far from a to b an edge seesaws, given where its ends are before and after a step. If it
// doesn't, it can be split anywhere, and this gives its middle.
inline fn pivots(a: Points, b: Points, next_a: Points, next_b: Points) -> Lanes {
  var fractions: Lanes = [0.0; lanes]
  for k in 0..lanes {
    along_x = (b.x[k] - a.x[k]) + (next_b.x[k] - next_a.x[k])
    along_y = (b.y[k] - a.y[k]) + (next_b.y[k] - next_a.y[k])
    a_across = along_x * (next_a.y[k] - a.y[k]) - along_y * (next_a.x[k] - a.x[k])
    b_across = along_x * (next_b.y[k] - b.y[k]) - along_y * (next_b.x[k] - b.x[k])
    fractions[k] = if a_across * b_across < 0.0 { a_across / (a_across - b_across) } else { 0.5 }
  }

  fractions
}
