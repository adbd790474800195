// Draws every cell that some outlines touch during a move.
//
// A cell that's touched is either under an outline at the start, or met later by one of its edges.
// So the outlines are filled once, as step 0, and each later step only draws what the edges sweep.

import ./canvas { Bounds, Canvas }
import ./motion { Frame, Leg, Move, Point }
import ./outline { Edge, Outline, edges_of }
import ./steps {
  Cut, Reach, Run, Step, Stops, bulge, cut, point_in_cells, pose_in_cells, travel, velocity,
}

// Everything is drawn this many cells wider, so that rounding can't lose a cell that's just
// touched.
const rounding_margin = 1e-6

// Step n of the canvas starts at `stops.before(n - 1)`.
pub data Drawing { canvas: Canvas, stops: Stops }

pub fn draw(outlines: [Outline], move: Move, cell_size: F64, reach: Reach) -> Drawing {
  require outlines.size > 0

  polygons =
    outlines.map(outline => outline.corners.map(corner => point_in_cells(corner, cell_size)))
  corners = polygons.flat_map(polygon => polygon)
  Cut { runs, stops } = take cut(move, corners, cell_size, reach)
  start = pose_in_cells(move.start, cell_size).frame()

  var canvas = Canvas(bounds_of(corners, start, runs))
  for polygon in polygons {
    canvas.draw_polygon(polygon.map(corner => start.place(corner)), rounding_margin, 0)
  }

  edges = polygons.flat_map(polygon => edges_of(polygon))
  var first = 1
  for run in runs {
    for edge in edges {
      if pivot(edge, run.motion) is some(point) {
        draw_edge(edit canvas, Edge { ..edge, to: point }, run, first)
        draw_edge(edit canvas, Edge { ..edge, from: point }, run, first)
      } else {
        draw_edge(edit canvas, edge, run, first)
      }
    }

    first += run.steps.size
  }

  Drawing { canvas, stops }
}

fn bounds_of(corners: [Point], start: Frame, runs: [Run]) -> Bounds {
  var low = start.place(corners[0]), high = low
  for frame in [start] + runs.flat_map(run => run.steps.map(step => step.to)) {
    for corner in corners {
      point = frame.place(corner)
      low = Point { x: min(low.x, point.x), y: min(low.y, point.y) }
      high = Point { x: max(high.x, point.x), y: max(high.y, point.y) }
    }
  }

  Bounds.around(low).union(Bounds.around(high))
}

// If each point of the edge went in a straight line, it would stay in the hull of the edge's two
// positions. It really follows an arc, so the hull is widened by the most that any arc bulges.
fn draw_edge(edit canvas: Canvas, edge: Edge, run: Run, first: Int) {
  farthest = max(travel(run.motion, edge.from), travel(run.motion, edge.to))
  margin = bulge(run.motion, farthest) + rounding_margin
  for index, Step { from, to } in run.steps {
    hull = [from.place(edge.from), from.place(edge.to), to.place(edge.from), to.place(edge.to)]
    canvas.draw_hull(hull, margin, u32(first + index))
  }
}

// The point at which an edge seesaws, if one end swings outward while the other swings inward. Such
// an edge sweeps a bow tie. Its hull would have cells that it never touches, but its halves' don't.
fn pivot(edge: Edge, motion: Leg) -> Point? {
  (along_x, along_y) = (edge.to.x - edge.from.x, edge.to.y - edge.from.y)
  (at_from, at_to) = (velocity(motion, edge.from), velocity(motion, edge.to))
  from_across = along_x * at_from.y - along_y * at_from.x
  to_across = along_x * at_to.y - along_y * at_to.x
  if from_across * to_across >= 0.0 { return none }
  part = from_across / (from_across - to_across)
  Point { x: edge.from.x + part * along_x, y: edge.from.y + part * along_y }
}
