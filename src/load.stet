// What a robot carries on its turntable.

import ./motion { Point }
import ./outline { Outline }

// The axis is the point of the robot that the load turns about, and the outlines are measured from
// there.
pub type Load { pub readonly outlines: List<Outline>, pub readonly axis: Point }
  where outlines.size > 0

pub type BadLoad = no_outlines | axis_not_finite

BadLoad is Shown {
  fn text(self) -> Text {
    match self {
      :no_outlines => "the load has no outlines"
      :axis_not_finite => "the load's axis isn't finite"
    }
  }
}

// By default, a load turns about the robot's own turning point.
pub fn Load.new(outlines: [Outline], axis: Point = Point { x: 0.0, y: 0.0 }) -> Load fails BadLoad {
  claim fails == (outlines.is_empty() or not axis.x.is_finite() or not axis.y.is_finite())

  if outlines.is_empty() { fail :no_outlines }
  if not (axis.x.is_finite() and axis.y.is_finite()) { fail :axis_not_finite }
  Load { outlines: copy outlines, axis }
}
