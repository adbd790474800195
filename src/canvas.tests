import ./plain { points }

fn blank() -> Canvas { Canvas(Bounds { min_x: -6, min_y: -6, max_x: 6, max_y: 6 }) }

test "a cell keeps the first step that touched it" {
  var canvas = blank()
  expect canvas.trimmed_bounds() is none
  canvas.draw_hull(points([(0.0, 0.0), (1.0, 0.0)]), 0.0, 3)
  canvas.draw_hull(points([(1.0, 0.0), (2.0, 0.0)]), 0.0, 4)
  expect List.filled_by(4, x => canvas.step_at(x, 0)) == [3, 3, 4, none]
}

test "an overlaid cell keeps the earlier of its two steps" {
  var canvas = blank(), other = blank()
  canvas.draw_hull(points([(0.0, 0.0), (3.0, 0.0)]), 0.0, 3)
  for x in 1..=4 { other.draw_polygon(points([(F64(x), 0.0)]), 0.0, u32(5 - x)) }
  sooner = canvas.overlay(other)
  expect List.filled_by(9, x => x).filter(x => sooner.has(x, 0)) == [3, 4]
  expect List.filled_by(6, x => canvas.step_at(x, 0)) == [3, 3, 3, 2, 1, none]
}
