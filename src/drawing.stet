// Draws every cell that some outlines touch during a move.
//
// A cell that's touched is either under an outline at the start, or met later by one of its edges.
// So the outlines are filled once, as step 0, and each later step only draws what the edges sweep.

import ./canvas { Bounds, Canvas, Lanes, Points, greater, lanes, lesser }
import ./motion { Frame, Leg, Move, Point }
import ./outline { Edge, Outline, edges_of }
import ./steps {
  Cut, Reach, Run, Step, Stops, bulge, cut, max_travel, point_in_cells, pose_in_cells, travel,
  velocity,
}

// Everything is drawn this many cells wider, so that rounding can't lose a cell that's just
// touched.
const rounding_margin = 1e-6

// Step n of the canvas starts at `stops.before(n - 1)`.
pub data Drawing { canvas: Canvas, stops: Stops }

// The outlines of a robot and its load, in cells. `edges` leaves out those that are hidden.
pub type Body {
  cell_size: F64,
  polygons: List<List<Point>>,
  corners: List<Point>,
  edges: List<Edge>,
}

pub fn Body.new(outlines: [Outline], cell_size: F64) -> Body {
  require outlines.size > 0

  polygons =
    outlines.map(outline => outline.corners.map(corner => point_in_cells(corner, cell_size)))
  rims = polygons.map(polygon => edges_of(polygon))
  edges = rims.flatten().filter(edge => {
    not rims.any(rim => is_deep_inside(edge.from, rim) and is_deep_inside(edge.to, rim))
  })

  Body { cell_size, corners: polygons.flatten(), polygons, edges }
}

// An edge that's this far inside an outline is hidden. All that it would draw in a step was under
// that outline when the step began, and so has been drawn already.
const hidden_depth = max_travel + 0.01

// Whether a point is well to the same side of all of a polygon's edges. If two points are, then so
// is the line between them, even in a concave polygon.
fn is_deep_inside(point: Point, rim: [Edge]) -> Bool {
  var side = 0.0
  for Edge { from, to } in rim {
    if from == to { continue }
    (along_x, along_y) = (to.x - from.x, to.y - from.y)
    depth = (along_x * (point.y - from.y) - along_y * (point.x - from.x)) / along_x.hypot(along_y)
    if not (depth.abs() > hidden_depth and depth * side >= 0.0) { return false }
    side = depth
  }

  side != 0.0
}

pub fn draw(body: Body, move: Move, reach: Reach) -> Drawing {
  claim if succeeds { result.stops.has_legs() or result.canvas.has_only_start() }

  Body { cell_size, polygons, corners, edges } = body
  Cut { runs, stops } = take cut(move, corners, cell_size, reach)
  start = pose_in_cells(move.start, cell_size).frame()
  batches = runs.map(run => run.steps.chunks(lanes).map(steps => Batch(steps)))

  var canvas = Canvas(bounds_of(corners, start, batches))
  for polygon in polygons {
    canvas.draw_polygon(polygon.map(corner => start.place(corner)), rounding_margin, 0)
  }

  var first = 1
  for leg, run in runs {
    for edge in edges {
      if pivot(edge, run.motion) is some(point) {
        draw_edge(edit canvas, Edge { ..edge, to: point }, run, batches[leg], first)
        draw_edge(edit canvas, Edge { ..edge, from: point }, run, batches[leg], first)
      } else {
        draw_edge(edit canvas, edge, run, batches[leg], first)
      }
    }

    first += run.steps.size
  }

  Drawing { canvas, stops }
}

// A frame for each lane.
data Frames { x: Lanes, y: Lanes, sin: Lanes, cos: Lanes }

inline fn Frames.of(frame_in: fn(Int) -> Frame) -> Frames {
  var frames = Frames { x: [0.0; lanes], y: [0.0; lanes], sin: [0.0; lanes], cos: [0.0; lanes] }
  for k in 0..lanes {
    Frame { x, y, sin, cos } = frame_in(k)
    (frames.x[k], frames.y[k], frames.sin[k], frames.cos[k]) = (x, y, sin, cos)
  }

  frames
}

inline fn Frames.place(self, point: Point) -> Points {
  var points = Points { x: [0.0; lanes], y: [0.0; lanes] }
  for k in 0..lanes {
    placed = Frame { x: @x[k], y: @y[k], sin: @sin[k], cos: @cos[k] }.place(point)
    (points.x[k], points.y[k]) = (placed.x, placed.y)
  }

  points
}

// Steps that are drawn side by side.
data Batch { from: Frames, to: Frames }

// Spare lanes repeat the last step, which draws nothing new.
fn Batch.new(steps: [Step]) -> Batch {
  Batch {
    from: Frames.of(k => steps[min(k, steps.size - 1)].from),
    to: Frames.of(k => steps[min(k, steps.size - 1)].to),
  }
}

simd fn bounds_of(corners: [Point], start: Frame, batches: [List<Batch>]) -> Bounds {
  at_start = Frames.of(_ => start)
  var low = at_start.place(corners[0]), high = low
  for corner in corners {
    widen(edit low, edit high, at_start.place(corner))
    for run in batches {
      for batch in run { widen(edit low, edit high, batch.to.place(corner)) }
    }
  }

  var bounds = Bounds.around(start.place(corners[0]))
  for points in [low, high] {
    for k in 0..lanes {
      bounds = bounds.union(Bounds.around(Point { x: points.x[k], y: points.y[k] }))
    }
  }

  bounds
}

inline fn widen(edit low: Points, edit high: Points, points: Points) {
  for k in 0..lanes {
    (low.x[k], low.y[k]) = (lesser(low.x[k], points.x[k]), lesser(low.y[k], points.y[k]))
    (high.x[k], high.y[k]) = (greater(high.x[k], points.x[k]), greater(high.y[k], points.y[k]))
  }
}

// If each point of the edge went in a straight line, it would stay in the hull of the edge's two
// positions. It really follows an arc, so the hull is widened by the most that any arc bulges.
simd fn draw_edge(edit canvas: Canvas, edge: Edge, run: Run, batches: [Batch], first: Int) {
  farthest = max(travel(run.motion, edge.from), travel(run.motion, edge.to))
  margin = bulge(run.motion, farthest) + rounding_margin + run.drift
  for index, Batch { from, to } in batches {
    hulls = [from.place(edge.from), from.place(edge.to), to.place(edge.from), to.place(edge.to)]
    canvas.draw_hulls(hulls, margin, u32(first + index * lanes))
  }
}

// The point at which an edge seesaws, if one end swings outward while the other swings inward. Such
// an edge sweeps a bow tie. Its hull would have cells that it never touches, but its halves' don't.
fn pivot(edge: Edge, motion: Leg) -> Point? {
  (along_x, along_y) = (edge.to.x - edge.from.x, edge.to.y - edge.from.y)
  (at_from, at_to) = (velocity(motion, edge.from), velocity(motion, edge.to))
  from_across = along_x * at_from.y - along_y * at_from.x
  to_across = along_x * at_to.y - along_y * at_to.x
  if from_across * to_across >= 0.0 { return none }
  part = from_across / (from_across - to_across)
  Point { x: edge.from.x + part * along_x, y: edge.from.y + part * along_y }
}
