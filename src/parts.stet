// Which part, the robot or its load, is the first to touch each cell of a move.
//
// This is kept apart from the mask and the timeline, so it's only read once a cell has been named.

import ./canvas { Canvas, CellSet, untouched }

pub type Part = robot | load

pub type Parts {
  load_first: Box<CellSet>?,

  // What was drawn for each part alone.
  robot: ProofOnly<Canvas>,
  load: ProofOnly<Canvas?>,
}
  claim every x: Int {
    every y: Int {
      (@load_first is some(cells) and cells.has(x, y)) == (@step(:load, x, y) < @step(:robot, x, y))
    }
  }

// The first step in which a part touched a cell, or else `untouched`.
pub spec fn Parts.step(self, part: Part, x: Int, y: Int) -> u32 {
  match part {
    :robot => @robot.step(x, y)
    :load => if @load is some(canvas) { canvas.step(x, y) } else { untouched }
  }
}

// Whether a canvas has each cell that either part touched, with the earlier of their steps.
pub spec fn Parts.add_up_to(self, canvas: Canvas) -> Bool {
  every x: Int {
    every y: Int {
      canvas.step(x, y) == min(@step(:robot, x, y), @step(:load, x, y))
    }
  }
}

pub spec fn Parts.has_load(self) -> Bool { @load is not none }

pub fn Parts.of_robot(robot: Canvas) -> Parts {
  claim result.add_up_to(robot) and not result.has_load()

  Parts { load_first: none, robot: proof_only(robot), load: proof_only(none) }
}

// Adds the load's drawing to a canvas that has only the robot's.
pub fn Parts.merge(edit canvas: Canvas, load: Canvas) -> Parts {
  claim result.add_up_to(canvas) and result.has_load()
  claim every x: Int {
    every y: Int {
      result.step(:robot, x, y) == (old canvas).step(x, y)
        and result.step(:load, x, y) == load.step(x, y)
    }
  }

  claim if (old canvas).has_only_start() and load.has_only_start() { canvas.has_only_start() }

  spec robot = canvas
  load_first = Box.of(canvas.overlay(load))
  Parts { load_first, robot: proof_only(robot), load: proof_only(some(load)) }
}

// A tie goes to the robot, since turning the load wouldn't help.
pub inline fn Parts.first_at(self, x: Int, y: Int) -> Part {
  claim (result == :load) == (@step(:load, x, y) < @step(:robot, x, y))

  if @load_first is some(cells) and cells.has(x, y) { :load } else { :robot }
}
