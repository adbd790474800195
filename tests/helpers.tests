// The robots and maps that the tests share. Lengths are in meters.

import sweeps { Cell, Floor, Grid, Load, Move, Outline, Pose, Sweep, prepare }
import /src/plain { points }

pub fn carrier() -> List<Outline> { [Outline.rectangle(0.8, 0.6)] }

pub fn shelf() -> Load { Load([Outline.rectangle(2.0, 0.6)]) }

// A larger robot, whose shelf is one of its own outlines.
pub fn robot_with_shelf() -> List<Outline> {
  [Outline.rectangle(0.9, 0.8), Outline.rectangle(2.0, 0.6)]
}

// A robot that's only its turning point.
pub fn dot() -> List<Outline> { [Outline(points([(0.0, 0.0)]))] }

pub type Robot = bare | loaded | fixed_shelf

// With cells of 0.1.
pub fn sweep_of(robot: Robot, move: Move) -> Sweep {
  match robot {
    :bare => prepare(carrier(), [move], 0.1)[0]
    :loaded => prepare(carrier(), [move], 0.1, load: shelf())[0]
    :fixed_shelf => prepare(robot_with_shelf(), [move], 0.1)[0]
  }
}

// A map that's free but for these cells.
pub fn map_with(cells: [(Int, Int)], floor: Floor = :blocked) -> Grid {
  var map = Grid(200, 40, :free)
  for (x, y) in cells { map.set(x, y, floor) }
  map
}

// An aisle along x, with this many free rows on each side of row 20.
pub fn aisle(room: Int, sides: Floor = :blocked) -> Grid {
  var map = Grid(200, 40, sides)
  map.fill(0, 20 - room, 200, 2 * room + 1, :free)
  map
}

pub fn cells_in(min_x: Int, max_x: Int, min_y: Int, max_y: Int) -> List<Cell> {
  width = max_x - min_x + 1
  List.filled_by(width * (max_y - min_y + 1), at => Cell {
    x: min_x + at % width,
    y: min_y + at / width,
  })
}

pub fn is_near(pose: Pose, other: Pose) -> Bool {
  [
    pose.x - other.x,
    pose.y - other.y,
    pose.heading - other.heading,
    pose.load_angle - other.load_angle,
  ].all(error => error.abs() < 1e-12)
}
