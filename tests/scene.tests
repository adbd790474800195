// Makes awkward scenes, and checks the package's answers for a scene against the slow geometry.

import math { pi }
import random
import sweeps {
  Block, Cell, Grid, Leg, Load, Move, Outline, Part, Point, Pose, Stop, Sweep, prepare,
}
import /src/plain {
  any_axis, any_move, any_polygon, comes_near, length, points, polygon_at, with_any_load_turns,
}
import /src/steps { Moment }

// A robot, its move and any load in cells, and a cell that the robot starts near. With `from`, only
// what's left at that moment counts.
pub data Scene {
  polygons: List<List<Point>>,
  move: Move,
  center: Cell,
  load: List<List<Point>> = [],
  axis: Point = Point { x: 0.0, y: 0.0 },
  from: Moment? = none,
}

pub fn Scene.since(self) -> F64 { @from.map(from => F64(from.leg) + from.fraction) else 0.0 }

// Where rounding or a shortcut is likeliest to matter.
pub type Awkward = nested | far_away | long_arm | nearly_straight | spinning

pub fn Scene.new(kind: Awkward, edit rng: random.Rng) -> Scene {
  var polygons = List.filled_by(3, _ => any_polygon(edit rng, 1.5))
  var move = any_move(edit rng, 2.0), center = Cell { x: 0, y: 0 }
  far = Cell { x: rng.between(-740_000, 740_000), y: rng.between(500_000, 740_000) }
  match kind {
    :nested => polygons[0] = points([(-2.1, -1.6), (2.1, -1.6), (2.1, 1.6), (-2.1, 1.6)])
    :far_away => {
      center = far
      move.start.x += F64(far.x)
      move.start.y += F64(far.y)
    }

    :long_arm => {
      center = far
      move.start.heading = 0.0
      for edit leg in move.legs { leg.turn *= 5e-7 }
      for edit polygon in polygons {
        polygon = polygon.map(at => Point { x: at.x + F64(far.x), y: at.y + F64(far.y) })
      }
    }

    :nearly_straight => for edit leg in move.legs { leg.turn *= 0.1.powi(2 + rng.below(3)) }
    :spinning => move.legs.push(Leg { forward: 6.0 * rng.float(), turn: 30.0 * rng.float() - 15.0 })
  }

  Scene { polygons, move, center }
}

// The same scene with a load that turns. A long arm is from the axis to the load, or from the
// turning point to the axis.
pub fn Scene.loaded(kind: Awkward, edit rng: random.Rng) -> Scene {
  var scene = Scene(kind, edit rng)
  scene.load = scene.polygons.split_off(if rng.chance(0.5) { 1 } else { 2 })
  (scene.axis, scene.move) = (any_axis(edit rng, 1.0), with_any_load_turns(edit rng, scene.move))
  if kind is :long_arm and rng.chance(0.5) {
    scene.move.start.load_angle = 0.0
    for edit leg in scene.move.legs { leg.load_turn = 1e-6 * (rng.float() - 0.5) }
  } else if kind is :long_arm {
    scene.load = [any_polygon(edit rng, 1.5)]
    scene.axis = Point { x: F64(scene.center.x), y: F64(scene.center.y) }
  }

  scene
}

// Prepares the scene in some other unit than cells.
pub fn Scene.sweep(self, cell_size: F64) -> Sweep {
  move = Move {
    start: Pose { ..@move.start, x: @move.start.x * cell_size, y: @move.start.y * cell_size },
    legs: @move.legs.map(leg => {
      Leg { ..leg, forward: leg.forward * cell_size, left: leg.left * cell_size }
    }),
  }

  axis = Point { x: @axis.x * cell_size, y: @axis.y * cell_size }
  load: Load? = if @load.is_empty() { none } else { Load(scaled(@load, cell_size), axis) }
  whole = prepare(scaled(@polygons, cell_size), [move], cell_size, 1 << 20, load)[0]
  if @from is some(from) { whole.remainder(from.leg, from.fraction) } else { whole }
}

fn scaled(polygons: [List<Point>], cell_size: F64) -> List<Outline> {
  polygons.map(polygon => {
    Outline(polygon.map(at => Point { x: at.x * cell_size, y: at.y * cell_size }))
  })
}

pub fn Scene.reaches(self, part: Part, cell: Cell, near: F64, until: F64) -> Bool {
  (polygons, axis): ([List<Point>], Point?) = match part {
    :robot => (@polygons, none)
    :load => (@load, some(@axis))
  }

  polygons.any(polygon => comes_near(polygon, @move, cell.x, cell.y, near, until, axis, @since()))
}

fn Scene.touches(self, cell: Cell, until: F64) -> Bool {
  Part.all.any(part => @reaches(part, cell, 0.0, until))
}

fn Scene.corners_at(self, move: Move, time: F64) -> List<Point> {
  polygon_at(@polygons.flatten(), move, time) + polygon_at(@load.flatten(), move, time, @axis)
}

// Whether a stop's pose puts every corner where the move has it at the stop's time.
fn Scene.is_at(self, stop: Stop, cell_size: F64) -> Bool {
  pose = Pose { ..stop.pose, x: stop.pose.x / cell_size, y: stop.pose.y / cell_size }
  told = @corners_at(Move { start: pose }, 0.0)
  for index, corner in @corners_at(@move, F64(stop.leg) + stop.fraction) {
    if not length(corner.x - told[index].x, corner.y - told[index].y) < 1e-7 { return false }
  }

  pose.load_angle.abs() <= pi
}

// Puts one post at a time in each cell near the mask, and asks only the slow geometry about it.
pub fn Scene.expect_right_about_each_post(self, cell_size: F64) {
  (sweep, end) = (@sweep(cell_size), F64(@move.legs.size))
  (x, y) = (50 - @center.x, 50 - @center.y)
  var map = Grid(100, 100, :free), posts = Set<Cell>()
  for cell in sweep.cells() {
    for k in 0..9 {
      posts.add(Cell { x: cell.x + k % 3 - 1, y: cell.y + k / 3 - 1 })
    }
  }

  for post in posts {
    map.set(x + post.x, y + post.y, :blocked)
    if sweep.first_block(map, x, y) is some(Block { cell, last_clear, part }) {
      expect cell == Cell { x: x + post.x, y: y + post.y }
      expect @reaches(part, post, 0.02, end)
      if last_clear is some(stop) {
        time = F64(stop.leg) + stop.fraction
        expect time >= @since() and stop.fraction <= 1.0 and @is_at(stop, cell_size)
        expect not @touches(post, time) and @reaches(part, post, 0.52, time)
      } else {
        expect @reaches(part, post, 0.02, @since())
      }
    } else {
      expect not @touches(post, end)
    }

    map.set(x + post.x, y + post.y, :free)
  }
}
