// Draws on a canvas in the plain way, one hull or polygon at a time.

part of canvas

// Draws each cell of row y that the span from `left` to `right` touches.
fn Canvas.draw_span(edit self, y: Int, left: F64, right: F64, step: u32) {
  claim if step == 0 and (old self).has_only_start() { @has_only_start() }

  (first, last) = touched_cells(left, right)
  (from, to) = (@bounds.index(first, y), @bounds.index(last, y))
  for edit earliest in @steps[from..=to] { earliest = min(earliest, step) }
}

// The first and last cells that an interval touches. An end that's on a border touches both sides.
fn touched_cells(low: F64, high: F64) -> (Int, Int) {
  (as_int((low - 0.5).ceil()), as_int((high + 0.5).floor()))
}

// Draws each cell that comes within `margin` of the convex hull of a few points, along both axes.
pub fn Canvas.draw_hull(edit self, points: [Point], margin: F64, step: u32) {
  claim if step == 0 and (old self).has_only_start() { @has_only_start() }

  (first_row, last_row) = touched_rows(points, margin)
  for y in first_row..=last_row {
    (bottom, top) = (F64(y) - 0.5 - margin, F64(y) + 0.5 + margin)

    // The hull's sides are among the lines between the points, and the other lines are inside it.
    var left = F64.infinity(), right = -F64.infinity()
    for index, a in points {
      for b in points[..index] {
        (from, to) = clip(a, b, bottom, top) else continue
        (left, right) = (min(left, min(from, to)), max(right, max(from, to)))
      }
    }

    if left <= right { @draw_span(y, left - margin, right + margin, step) }
  }
}

fn touched_rows(points: [Point], margin: F64) -> (Int, Int) {
  var low = points[0].y, high = points[0].y
  for point in points { (low, high) = (min(low, point.y), max(high, point.y)) }
  touched_cells(low - margin, high + margin)
}

// The x at each end of the part of a line that's between two heights, if any of it is.
fn clip(a: Point, b: Point, bottom: F64, top: F64) -> (F64, F64)? {
  (low, high) = if a.y <= b.y { (a, b) } else { (b, a) }
  if high.y < bottom or low.y > top { return none }
  from = if low.y < bottom { x_at(low, high, bottom) } else { low.x }
  to = if high.y > top { x_at(low, high, top) } else { high.x }
  (from, to)
}

fn x_at(a: Point, b: Point, y: F64) -> F64 { a.x + (y - a.y) / (b.y - a.y) * (b.x - a.x) }

// Draws each cell that a polygon covers, or that its edges come within `margin` of.
pub fn Canvas.draw_polygon(edit self, corners: [Point], margin: F64, step: u32) {
  claim if step == 0 and (old self).has_only_start() { @has_only_start() }

  edges = edges_of(corners)
  for edge in edges { @draw_hull([edge.from, edge.to], margin, step) }

  // Any other cell is wholly inside or outside, so the line through its center settles which.
  (first_row, last_row) = touched_rows(corners, 0.0)
  var crossings = List<Crossing>()
  for y in first_row..=last_row {
    crossings.clear()
    for Edge { from, to } in edges {
      winding = Int(to.y > F64(y)) - Int(from.y > F64(y))
      if winding != 0 {
        crossings.push(Crossing { x: x_at(from, to, F64(y)), winding })
      }
    }

    crossings.sort_by(crossing => crossing.x)
    var winding = 0
    for index, crossing in crossings {
      if winding != 0 { @draw_span(y, crossings[index - 1].x, crossing.x, step) }
      winding += crossing.winding
    }
  }
}

// Where an edge passes through a row's center line, going up (1) or down (-1).
data Crossing { x: F64, winding: Int }
