import ./motion { Pose }
import ./plain { points }

test "a rectangle's length runs ahead of its center" {
  expect Outline.rectangle(4.0, 2.0, Point { x: 1.0, y: 0.0 }).corners
    == points([(-1.0, -1.0), (3.0, -1.0), (3.0, 1.0), (-1.0, 1.0)])
}

test "a point, a line and a concave polygon are outlines" {
  expect Outline(points([(1.0, 1.0)])) succeeds
  expect Outline(points([(1.0, 1.0), (2.0, 5.0)])) succeeds
  expect Outline(points([(0.0, 0.0), (4.0, 2.0), (0.0, 4.0), (1.0, 2.0), (0.0, 0.0)])) succeeds
}

test "a box whose corners are out of order is refused" {
  side = each(1.0, 1e-300, 1e300)
  bow_tie = points([(0.0, 0.0), (side, 0.0), (0.0, side), (side, side)])
  expect Outline(bow_tie) fails :edges_cross(1, 3)
}

test "an outline needs corners, and they have to be finite" {
  bad = each(F64.nan(), F64.infinity())
  expect Outline([]) fails :no_corners
  expect Outline(points([(0.0, 0.0), (1.0, bad)])) fails :not_finite(1)
  expect Outline.rectangle(bad, 1.0) fails :not_finite(0)
}

test "rounding doesn't make the pieces of a straight side cross" (turn: u8) {
  pose = Pose { x: 0.3, y: 0.1, heading: F64(turn) / 40.0 }
  side = List.filled_by(30, i => Point { x: F64(i) / 10.0, y: 0.0 })
  expect Outline((side + [Point { x: 1.0, y: 1.0 }]).map(corner => pose.place(corner))) succeeds
}
