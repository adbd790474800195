// Draws every cell that some outlines touch during a move.
//
// A cell that's touched is either under an outline at the start, or met later by one of its edges.
// So the outlines are filled once, as step 0, and each later step only draws what the edges sweep.

import ./canvas { Bounds, Canvas }
import ./motion { Move, Point, Pose }
import ./outline { Edge, Outline, edges_of }
import ./steps { Reach, Step, Stop, bulge, cut, point_in_cells, pose_in_cells, travel, velocity }

// Everything is drawn this many cells wider, so that rounding can't lose a cell that's just
// touched.
const rounding_margin = 1e-6

// Step n of the canvas starts at `stops[n - 1]`.
pub data Drawing { canvas: Canvas, stops: List<Stop> }

pub fn draw(outlines: [Outline], move: Move, cell_size: F64, reach: Reach) -> Drawing {
  require outlines.size > 0

  polygons =
    outlines.map(outline => outline.corners.map(corner => point_in_cells(corner, cell_size)))
  corners = polygons.flat_map(polygon => polygon)
  steps = cut(move, corners, cell_size, reach)
  start = pose_in_cells(move.start, cell_size)

  var canvas = Canvas(bounds_of(corners, [start] + steps.map(step => step.to())))
  for polygon in polygons {
    canvas.draw_polygon(polygon.map(corner => start.place(corner)), rounding_margin, 0)
  }

  edges = polygons.flat_map(polygon => edges_of(polygon))
  for index, step in steps {
    for edge in edges {
      if pivot(edge, step) is some(point) {
        draw_edge(edit canvas, Edge { ..edge, to: point }, step, u32(index + 1))
        draw_edge(edit canvas, Edge { ..edge, from: point }, step, u32(index + 1))
      } else {
        draw_edge(edit canvas, edge, step, u32(index + 1))
      }
    }
  }

  Drawing { canvas, stops: steps.map(step => step.start) }
}

fn bounds_of(corners: [Point], poses: [Pose]) -> Bounds {
  var bounds = Bounds.around(poses[0].place(corners[0]))
  for pose in poses {
    for corner in corners { bounds = bounds.union(Bounds.around(pose.place(corner))) }
  }

  bounds
}

// If each point of the edge went in a straight line, it would stay in the hull of the edge's two
// positions. It really follows an arc, so the hull is widened by the most that any arc bulges.
fn draw_edge(edit canvas: Canvas, edge: Edge, step: Step, number: u32) {
  (from, to) = (step.from, step.to())
  hull = [from.place(edge.from), from.place(edge.to), to.place(edge.from), to.place(edge.to)]
  farthest = max(travel(step.motion, edge.from), travel(step.motion, edge.to))
  canvas.draw_hull(hull, bulge(step.motion, farthest) + rounding_margin, number)
}

// The point at which an edge seesaws, if one end swings outward while the other swings inward. Such
// an edge sweeps a bow tie. Its hull would have cells that it never touches, but its halves' don't.
fn pivot(edge: Edge, step: Step) -> Point? {
  (along_x, along_y) = (edge.to.x - edge.from.x, edge.to.y - edge.from.y)
  (at_from, at_to) = (velocity(step.motion, edge.from), velocity(step.motion, edge.to))
  from_across = along_x * at_from.y - along_y * at_from.x
  to_across = along_x * at_to.y - along_y * at_to.x
  if from_across * to_across >= 0.0 { return none }
  part = from_across / (from_across - to_across)
  Point { x: edge.from.x + part * along_x, y: edge.from.y + part * along_y }
}
