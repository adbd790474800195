// Which part, the robot or its load, is to blame when a move is blocked.
//
// This is kept apart from the move's mask and timeline, so it's only read once there's been a hit.

import ./bounds { Cell }
import ./canvas { Canvas, untouched }
import ./cell_set { CellSet }
import ./grid { Coordinate, Grid }
import ./timeline { Hit, Timeline }

pub type Part = robot | load

// The cells that the load touches before the robot does, and when the robot touches its own.
data Loaded { load_first: CellSet, robot_alone: Timeline }

pub type Parts {
  loaded: Box<Loaded>?,

  // What was drawn for each part alone.
  robot: ProofOnly<Canvas>,
  load: ProofOnly<Canvas?>,
}
  claim every x: Int {
    every y: Int {
      (@loaded is some(loaded) and loaded.load_first.has(x, y))
        == (@step(:load, x, y) < @step(:robot, x, y))
    }
  }

  claim if @loaded is some(loaded) { identical(loaded.robot_alone.drawn, @robot) }

// The first step in which a part touched a cell, or else `untouched`.
pub spec fn Parts.step(self, part: Part, x: Int, y: Int) -> u32 {
  match part {
    :robot => @robot.step(x, y)
    :load => if @load is some(canvas) { canvas.step(x, y) } else { untouched }
  }
}

// Whether a canvas has each cell that either part touched, with the earlier of their steps.
pub spec fn Parts.add_up_to(self, canvas: Canvas) -> Bool {
  every x: Int {
    every y: Int {
      canvas.step(x, y) == min(@step(:robot, x, y), @step(:load, x, y))
    }
  }
}

pub spec fn Parts.has_load(self) -> Bool { @load is not none }

pub fn Parts.of_robot(robot: Canvas) -> Parts {
  claim result.add_up_to(robot) and not result.has_load()

  Parts { loaded: none, robot: proof_only(robot), load: proof_only(none) }
}

// Adds the load's drawing to a canvas that has only the robot's.
pub fn Parts.merge(edit canvas: Canvas, load: Canvas) -> Parts {
  claim result.add_up_to(canvas) and result.has_load()
  claim every x: Int {
    every y: Int {
      result.step(:robot, x, y) == (old canvas).step(x, y)
        and result.step(:load, x, y) == load.step(x, y)
    }
  }

  claim if (old canvas).has_only_start() and load.has_only_start() { canvas.has_only_start() }

  spec robot = canvas
  robot_alone = Timeline(canvas)
  loaded = Box.of(Loaded { load_first: canvas.overlay(load), robot_alone })
  Parts { loaded, robot: proof_only(robot), load: proof_only(some(load)) }
}

// The part and the cell to name for a move's first hit, when its origin is at (x, y). If the robot
// meets anything in that step, it's the robot, since turning the load wouldn't help.
pub inline fn Parts.blame(
  self,
  first: Hit,
  grid: Grid,
  x: Coordinate,
  y: Coordinate,
) -> (Part, Cell) {
  loaded = @loaded else return (:robot, first.cell)
  if not loaded.load_first.has(first.cell.x - x, first.cell.y - y) { return (:robot, first.cell) }
  own = loaded.robot_alone.first_hit(grid, x, y, first.step) else return (:load, first.cell)
  (:robot, own.cell)
}
