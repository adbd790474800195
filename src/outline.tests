import math { tau }
import random
import ./motion { Pose }
import ./plain { points }

test "a rectangle's length runs ahead of its center" {
  expect Outline.rectangle(4.0, 2.0, Point { x: 1.0, y: 0.0 }).corners
    == points([(-1.0, -1.0), (3.0, -1.0), (3.0, 1.0), (-1.0, 1.0)])
}

test "a point, a line and a concave polygon are outlines" {
  expect Outline(points([(1.0, 1.0)])) succeeds
  expect Outline(points([(1.0, 1.0), (2.0, 5.0)])) succeeds
  expect Outline(points([(0.0, 0.0), (4.0, 2.0), (0.0, 4.0), (1.0, 2.0), (0.0, 0.0)])) succeeds
}

test "a box whose corners are out of order is refused" {
  side = each(1.0, 1e-300, 1e300)
  bow_tie = points([(0.0, 0.0), (side, 0.0), (0.0, side), (side, side)])
  expect Outline(bow_tie) fails :edges_cross(1, 3)
}

test "an outline needs corners, and they have to be finite" {
  bad = each(F64.nan(), F64.infinity())
  expect Outline([]) fails :no_corners
  expect Outline(points([(0.0, 0.0), (1.0, bad)])) fails :not_finite(1)
  expect Outline.rectangle(bad, 1.0) fails :not_finite(0)
}

test "rounding doesn't make the pieces of a straight side cross" (turn: u8) {
  pose = Pose { x: 0.3, y: 0.1, heading: F64(turn) / 40.0 }
  side = List.filled_by(30, i => Point { x: F64(i) / 10.0, y: 0.0 })
  expect Outline((side + [Point { x: 1.0, y: 1.0 }]).map(corner => pose.place(corner))) succeeds
}

// Its last corner is its first, but for rounding.
fn circle(radius: F64, start: F64) -> List<Point> {
  List.filled_by(25, corner => {
    angle = start + tau * F64(corner) / 24.0
    Point { x: radius * angle.cos(), y: radius * angle.sin() }
  })
}

test "a ring is an outline, wherever its two circles are joined" {
  start = F64(each(0..360)).to_radians()
  expect Outline(circle(0.6, start) + circle(0.4, start).reversed()) succeeds
}

test "a closed circle that's worked out in single precision is an outline" {
  (radius, sides) = (F32(each(0.05, 0.4, 30.0)), each(3..100))
  corners = List.filled_by(sides + 1, corner => {
    angle = F32(tau) * F32(corner) / F32(sides)
    Point { x: radius * angle.cos(), y: radius * angle.sin() }
  })

  expect Outline(corners) succeeds
}

// On so few pegs, edges often touch, overlap or share a corner.
type Along = Int where -3 <= it <= 3
data Peg { x: Along, y: Along }

// Whether two edges meet at one point that's an end of neither, in exact arithmetic.
fn do_edges_cross(pegs: [Peg], first: Int, second: Int) -> Bool {
  (a, b) = (pegs[first], pegs[(first + 1) % pegs.size])
  (c, d) = (pegs[second], pegs[(second + 1) % pegs.size])

  // Their lines meet `numerator / divisor` of the way along each.
  divisor = (b.x - a.x) * (d.y - c.y) - (b.y - a.y) * (d.x - c.x)
  numerators = [
    (c.x - a.x) * (d.y - c.y) - (c.y - a.y) * (d.x - c.x),
    (c.x - a.x) * (b.y - a.y) - (c.y - a.y) * (b.x - a.x),
  ]

  numerators.all(numerator => 0 < numerator * divisor < divisor * divisor)
}

// The corners are the pegs, wherever they've been put and in whatever unit.
fn expect_refused_only_if_crossed(pegs: [Peg], corners: [Point]) {
  _ = Outline(corners) catch :edges_cross(first, second) {
    expect do_edges_cross(pegs, first, second)
    return
  }

  for second in 0..pegs.size {
    for first in 0..second { expect not do_edges_cross(pegs, first, second) }
  }
}

test "an outline is refused exactly when its edges cross, in any unit" (pegs: [Peg; 7]) {
  unit = each(5e-324, 1e-300, 1e-162, 0.1, 1.0, 1e154, 1e300, 5e307)
  corners = pegs.map(peg => Point { x: F64(peg.x) * unit, y: F64(peg.y) * unit })
  for size in 1..=pegs.size {
    expect_refused_only_if_crossed(pegs[..size], corners[..size])
  }
}

// Each corner is rounded its own way, as it is when a caller works out the same place twice.
test "rounding doesn't make edges cross that only touch" (pegs: [Peg; 7], seed: u64) {
  var rng = random.new(seed)
  (unit, away) = (each(1e-300, 0.1, 1e300), each(0.0, 1e6))
  pose = Pose { x: away, y: -away, heading: tau * rng.float() }
  for size in 1..=pegs.size {
    placed = pegs[..size].map(peg => pose.place(Point { x: F64(peg.x), y: F64(peg.y) }))
    var error = 0.0
    for Point { x, y } in placed { error = max(error, 8.0 * F64.epsilon() * x.hypot(y)) }
    corners = placed.map(at => {
      Point { x: (at.x + error * rng.float()) * unit, y: (at.y + error * rng.float()) * unit }
    })

    expect_refused_only_if_crossed(pegs[..size], corners)
  }
}

// The longer side of the box around the corners.
fn size_of(corners: [Point]) -> F64 {
  var size = 0.0
  for a in corners {
    for b in corners { size = max(size, max(a.x - b.x, a.y - b.y)) }
  }

  size
}

// A box with a notch from the top, whose tip goes through the bottom by `depth`.
fn notched(height: F64, tip: F64, depth: F64) -> List<Point> {
  points([(0.0, 0.0), (1.0, 0.0), (1.0, height), (tip, -depth), (0.0, height)])
}

test "edges only touch if they cross by less than a millionth of the outline's size" (seed: u64) {
  var rng = random.new(seed)
  (millionths, unit, away) =
    (each(0.01, 0.99, 1.01, 100.0), each(1e-300, 1.0, 1e300), each(0.0, 1e4))
  (height, tip) = (0.01 + 3.0 * rng.float(), 0.1 + 0.8 * rng.float())
  pose = Pose { x: away, y: -away, heading: tau * rng.float() }
  size = size_of(notched(height, tip, 0.0).map(corner => pose.place(corner)))
  var corners = notched(height, tip, millionths * 1e-6 * size)
    .map(corner => pose.place(corner))
    .map(at => Point { x: at.x * unit, y: at.y * unit })
  if rng.chance(0.5) { corners.reverse() }
  first = rng.below(corners.size)
  listed = corners[first..] + corners[..first]
  if millionths < 1.0 {
    expect Outline(listed) succeeds
  } else {
    expect Outline(listed) fails :edges_cross(_, _)
  }
}

test "long edges that cross at a slight angle are measured by how far they part" {
  expect Outline(points([(0.0, 0.0), (1.0, 0.0), (1.0, 0.9e-6), (0.0, -0.1)])) succeeds
  expect Outline(points([(0.0, 0.0), (1.0, 0.0), (1.0, 1.1e-6), (0.0, -0.1)])) fails :edges_cross(
    0,
    2,
  )
}
