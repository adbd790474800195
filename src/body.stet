// The robot and its load, measured in cells, and how their points move during a leg.

import ./covers { Covers }
import ./load { Load }
import ./motion { Frame, Leg, Point, Pose }
import ./outline { Edge, Outline, edges_of }

// The robot with any load. The two move apart, so neither hides the other's edges.
pub type Rig { pub readonly cell_size: F64, pub readonly robot: Body, pub readonly load: Body? }

pub fn Rig.new(outlines: [Outline], cell_size: F64, load: Load? = none) -> Rig {
  claim (result.load is none) == (load is none)

  Rig {
    cell_size,
    robot: Body(outlines, none, cell_size),
    load: load.map(carried => Body(carried.outlines, carried.axis, cell_size)),
  }
}

// The outlines of one part, which move as one.
pub type Body {
  pub readonly polygons: List<List<Point>>,
  pub readonly corners: List<Point>,
  pub readonly edges: List<Edge>,  // This leaves out those that are hidden.
  pub readonly size: F64,  // The greatest |x| + |y| of a corner.
  axis: Point?,  // The point of the robot that a load turns about. The robot itself has none.
}

fn Body.new(outlines: [Outline], axis: Point?, cell_size: F64) -> Body {
  require outlines.size > 0

  polygons =
    outlines.map(outline => outline.corners.map(corner => point_in_cells(corner, cell_size)))
  (covers, corners) = (Covers(polygons), polygons.flatten())
  var size = 0.0
  for corner in corners { size = max(size, corner.x.abs() + corner.y.abs()) }
  Body {
    edges: polygons.flat_map(polygon => edges_of(polygon)).filter(edge => not covers.hide(edge)),
    polygons,
    corners,
    size,
    axis: axis.map(point => point_in_cells(point, cell_size)),
  }
}

pub inline fn Body.is_load(self) -> Bool { @axis is not none }

// Where the body is, and which way it faces, when the robot has this pose.
pub inline fn Body.frame(self, pose: Pose) -> Frame {
  if @axis is some(axis) { pose.load_frame(axis) } else { pose.frame() }
}

// The most that a point of the body can travel during a leg. Of all the points on an edge, that's
// greatest for one of its ends.
pub inline fn Body.travel(self, leg: Leg, point: Point) -> F64 {
  axis = @axis else return arc_length(leg, point)

  // A load goes along with its axis, and around it by the robot's turn and its own together.
  arc_length(leg, axis) + (leg.turn + leg.load_turn).abs() * point.x.hypot(point.y)
}

// The furthest that a point with this much travel gets from one that takes the straight line
// between its ends. That's at most an eighth of its acceleration, which is its speed times the
// turn. A load's two motions each turn at their own rate, so the faster one counts.
pub inline fn Body.bulge(self, leg: Leg, travel: F64) -> F64 {
  own_turn = if @is_load() { leg.turn + leg.load_turn } else { leg.turn }
  travel * max(leg.turn.abs(), own_turn.abs()) / 8.0
}

// How a point of the robot moves during a leg, along the robot's own axes. It's the same
// throughout.
pub fn velocity(leg: Leg, point: Point) -> Point {
  Point { x: leg.forward - leg.turn * point.y, y: leg.left + leg.turn * point.x }
}

// The length of the arc that a point of the robot follows during a leg.
fn arc_length(leg: Leg, point: Point) -> F64 {
  moving = velocity(leg, point)
  moving.x.hypot(moving.y)
}

pub fn point_in_cells(point: Point, cell_size: F64) -> Point {
  Point { x: point.x / cell_size, y: point.y / cell_size }
}

pub fn pose_in_cells(pose: Pose, cell_size: F64) -> Pose {
  Pose { ..pose, x: pose.x / cell_size, y: pose.y / cell_size }
}

pub fn leg_in_cells(leg: Leg, cell_size: F64) -> Leg {
  Leg { ..leg, forward: leg.forward / cell_size, left: leg.left / cell_size }
}
