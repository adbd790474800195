// Draws the floor that a robot and its load sweep during a move, and tests it against a map.

pub module

import ./src/grid
import ./src/motion
import ./src/outline

pub type Floor = grid.Floor
pub type Grid = grid.Grid
pub type Side = grid.Side
pub type WrongSize = grid.WrongSize

pub type Leg = motion.Leg
pub type Move = motion.Move
pub type Point = motion.Point
pub type Pose = motion.Pose

pub type BadOutline = outline.BadOutline
pub type Outline = outline.Outline
