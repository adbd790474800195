import ./outline { Outline }
import ./plain { gap, points }

test "a square on the borders touches the cells all round it, even by a corner" {
  var canvas = blank()
  canvas.draw_polygon(points([(-0.5, -0.5), (0.5, -0.5), (0.5, 0.5), (-0.5, 0.5)]), 0.0, 0)
  expect canvas.trimmed_bounds() == Bounds { min_x: -1, min_y: -1, max_x: 1, max_y: 1 }
  expect canvas.step_at(each(-1, 0, 1), each(-1, 0, 1)) == 0
}

test "a margin reaches across a border on every side" {
  var canvas = blank()
  canvas.draw_hull(points([(-0.45, -0.45), (0.45, 0.45)]), 0.1, 0)
  expect canvas.trimmed_bounds() == Bounds { min_x: -1, min_y: -1, max_x: 1, max_y: 1 }
  expect canvas.step_at(-1, 1) is none and canvas.step_at(1, -1) is none
}

// Quarters of a cell often land exactly on a border or a cell's corner.
type Quarters = Int where -20 <= it <= 20

fn from_quarters(pairs: [(Quarters, Quarters)]) -> List<Point> {
  pairs.map(((x, y)) => Point { x: F64(x) / 4.0, y: F64(y) / 4.0 })
}

test "a polygon draws exactly the cells that it touches" (pairs: [(Quarters, Quarters); 6]) {
  for size in 1..=6 {
    outline = Outline(from_quarters(pairs[..size])) catch :edges_cross(_, _) { continue }
    var canvas = blank()
    canvas.draw_polygon(outline.corners, 1e-9, 0)
    for y in -6..=6 {
      for x in -6..=6 {
        expect (canvas.step_at(x, y) == 0) == (gap(outline.corners, x, y) == 0.0)
      }
    }
  }
}

test "a polygon that goes round twice isn't hollow" {
  triangle = from_quarters([(0, 2), (0, -5), (-17, 3)])
  var once = blank(), twice = blank()
  once.draw_polygon(triangle, 1e-9, 0)
  twice.draw_polygon(triangle + triangle, 1e-9, 0)
  expect twice == once
}

test "a hull draws exactly the cells that its triangles touch" (pairs: [(Quarters, Quarters); 4]) {
  corners = from_quarters(pairs)
  triangles = List.filled_by(4, skipped => corners[..skipped] + corners[skipped + 1..])
  var canvas = blank()
  canvas.draw_hull(corners, 1e-9, 0)
  for y in -6..=6 {
    for x in -6..=6 {
      expect (canvas.step_at(x, y) == 0) == triangles.any(triangle => gap(triangle, x, y) == 0.0)
    }
  }
}
