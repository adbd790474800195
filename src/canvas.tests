import random
import ./outline { Outline }
import ./plain { gap, points }

fn blank() -> Canvas { Canvas(Bounds { min_x: -6, min_y: -6, max_x: 6, max_y: 6 }) }

test "a square on the borders touches the cells all round it, even by a corner" {
  var canvas = blank()
  canvas.draw_polygon(points([(-0.5, -0.5), (0.5, -0.5), (0.5, 0.5), (-0.5, 0.5)]), 0.0, 0)
  expect canvas.trimmed_bounds() == Bounds { min_x: -1, min_y: -1, max_x: 1, max_y: 1 }
  expect canvas.step_at(each(-1, 0, 1), each(-1, 0, 1)) == 0
}

test "a cell keeps the first step that touched it" {
  var canvas = blank()
  expect canvas.trimmed_bounds() is none
  canvas.draw_hull(points([(0.0, 0.0), (1.0, 0.0)]), 0.0, 3)
  canvas.draw_hull(points([(1.0, 0.0), (2.0, 0.0)]), 0.0, 4)
  expect List.filled_by(4, x => canvas.step_at(x, 0)) == [3, 3, 4, none]
}

test "a margin reaches across a border on every side" {
  var canvas = blank()
  canvas.draw_hull(points([(-0.45, -0.45), (0.45, 0.45)]), 0.1, 0)
  expect canvas.trimmed_bounds() == Bounds { min_x: -1, min_y: -1, max_x: 1, max_y: 1 }
  expect canvas.step_at(-1, 1) is none and canvas.step_at(1, -1) is none
}

// Quarters of a cell often land exactly on a border or a cell's corner.
type Quarters = Int where -20 <= it <= 20

fn from_quarters(pairs: [(Quarters, Quarters)]) -> List<Point> {
  pairs.map(((x, y)) => Point { x: F64(x) / 4.0, y: F64(y) / 4.0 })
}

test "a polygon draws exactly the cells that it touches" (pairs: [(Quarters, Quarters); 6]) {
  for size in 1..=6 {
    outline = Outline(from_quarters(pairs[..size])) catch :edges_cross(_, _) { continue }
    var canvas = blank()
    canvas.draw_polygon(outline.corners, 1e-9, 0)
    for y in -6..=6 {
      for x in -6..=6 {
        expect (canvas.step_at(x, y) == 0) == (gap(outline.corners, x, y) == 0.0)
      }
    }
  }
}

test "a polygon that goes round twice isn't hollow" {
  triangle = from_quarters([(0, 2), (0, -5), (-17, 3)])
  var once = blank(), twice = blank()
  once.draw_polygon(triangle, 1e-9, 0)
  twice.draw_polygon(triangle + triangle, 1e-9, 0)
  expect twice == once
}

test "a hull draws exactly the cells that its triangles touch" (pairs: [(Quarters, Quarters); 4]) {
  corners = from_quarters(pairs)
  triangles = List.filled_by(4, skipped => corners[..skipped] + corners[skipped + 1..])
  var canvas = blank()
  canvas.draw_hull(corners, 1e-9, 0)
  for y in -6..=6 {
    for x in -6..=6 {
      expect (canvas.step_at(x, y) == 0) == triangles.any(triangle => gap(triangle, x, y) == 0.0)
    }
  }
}

// A point that's off a border by about the margin is one that rounding could decide either way.
test "hulls that are drawn side by side are the same as those drawn one by one" (seed: u64) {
  var rng = random.new(seed), together = blank(), apart = blank()
  margin = each(1e-6, 0.002)
  nudges = [0.0, margin, -margin, 1e-310, 1e-5, rng.float() / 4.0]
  var hulls = [Points { x: [0.0; lanes], y: [0.0; lanes] }; 4]
  for k in 0..lanes {
    size = 1 + rng.below(20)
    for edit corner in hulls {
      corner.x[k] = F64(rng.between(-size, size)) / 4.0 + nudges[rng.below(nudges.size)]
      corner.y[k] = F64(rng.between(-size, size)) / 4.0 + nudges[rng.below(nudges.size)]
    }

    apart.draw_hull(
      hulls.map(corner => Point { x: corner.x[k], y: corner.y[k] }),
      margin,
      u32(5 + k),
    )
  }

  together.draw_hulls(hulls, margin, 5)
  expect together == apart
}

// Each line passes through a cell's corner, once that's been moved out by the margin.
test "a line that only just comes within the margin is drawn the same side by side" (seed: u64) {
  var rng = random.new(seed)
  (margin, at) = (1e-6 + 0.002 * rng.float(), each(0, (1 << 20) - 1, -(1 << 20)))
  var together = Canvas(Bounds { min_x: at - 6, min_y: at - 6, max_x: at + 6, max_y: at + 6 })
  var apart = Canvas(together.bounds), hulls = [Points { x: [0.0; lanes], y: [0.0; lanes] }; 4]
  for k in 0..lanes {
    (x, y) = (F64(at) + 0.5 + margin, F64(at + k - 4) + 0.5 + margin)
    (across, up) = (4.0 * rng.float() - 2.0, rng.float())
    for edit corner in hulls {
      along = 2.0 * rng.float() - 1.0
      (corner.x[k], corner.y[k]) = (x + along * across, y + along * up)
    }

    apart.draw_hull(hulls.map(corner => Point { x: corner.x[k], y: corner.y[k] }), margin, u32(k))
  }

  together.draw_hulls(hulls, margin, 0)
  expect together == apart
}

test "an overlaid cell keeps the earlier of its two steps" {
  var canvas = blank(), other = blank()
  canvas.draw_hull(points([(0.0, 0.0), (3.0, 0.0)]), 0.0, 3)
  for x in 1..=4 { other.draw_polygon(points([(F64(x), 0.0)]), 0.0, u32(5 - x)) }
  sooner = canvas.overlay(other)
  expect List.filled_by(9, x => x).filter(x => sooner.has(x, 0)) == [3, 4]
  expect List.filled_by(6, x => canvas.step_at(x, 0)) == [3, 3, 3, 2, 1, none]
}
