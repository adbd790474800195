// A scratch picture that records, for each cell, the first step of a move that touches it.
//
// Lengths here are in cells. Cell (x, y) is the square around that point, including its border.

import ./motion { Point }
import ./outline { Edge, edges_of }

pub data Cell { x: Int, y: Int }

// A cell's distance from a move's origin along one axis.
pub type Offset = Int where -(1 << 21) <= it <= 1 << 21

// A rectangle of cells, including all four of its ends.
pub data Bounds { min_x: Offset, min_y: Offset, max_x: Offset, max_y: Offset }
  where min_x <= max_x and min_y <= max_y

pub fn Bounds.width(self) -> Int { @max_x - @min_x + 1 }
pub fn Bounds.height(self) -> Int { @max_y - @min_y + 1 }

pub fn Bounds.has(self, x: Int, y: Int) -> Bool { @min_x <= x <= @max_x and @min_y <= y <= @max_y }

// The cell that holds a point, with one more all round to leave room for a margin.
pub fn Bounds.around(point: Point) -> Bounds {
  (x, y) = (whole(point.x.round()), whole(point.y.round()))
  Bounds { min_x: x - 1, min_y: y - 1, max_x: x + 1, max_y: y + 1 }
}

pub fn Bounds.union(self, other: Bounds) -> Bounds {
  Bounds {
    min_x: min(@min_x, other.min_x),
    min_y: min(@min_y, other.min_y),
    max_x: max(@max_x, other.max_x),
    max_y: max(@max_y, other.max_y),
  }
}

fn whole(number: F64) -> Int { number.to_int() else panic("only points in reach are drawn") }

pub const untouched = u32.max_value()

pub type Canvas { pub readonly bounds: Bounds, steps: List<u32> }

// Whatever is drawn has to fit within the bounds.
pub fn Canvas.new(bounds: Bounds) -> Canvas {
  Canvas { bounds, steps: List.filled(bounds.width() * bounds.height(), untouched) }
}

fn Canvas.index(self, x: Int, y: Int) -> Int {
  require @bounds.has(x, y)

  (y - @bounds.min_y) * @bounds.width() + (x - @bounds.min_x)
}

// The first step that touched a cell, if any did.
pub fn Canvas.step_at(self, x: Int, y: Int) -> u32? {
  if not @bounds.has(x, y) { return none }
  step = @steps[@index(x, y)]
  if step == untouched { none } else { step }
}

// For each cell of row y from column `x` on, the first step that touched it, or else `untouched`.
pub fn Canvas.row_from(self, x: Int, y: Int) -> [u32] {
  @steps[@index(x, y)..=@index(@bounds.max_x, y)]
}

// The smallest rectangle that has every touched cell.
pub fn Canvas.trimmed_bounds(self) -> Bounds? {
  var trimmed: Bounds? = none
  for y in @bounds.min_y..=@bounds.max_y {
    row = @row_from(@bounds.min_x, y)
    first = row.find_where(step => step != untouched) else continue
    last = row.find_last_where(step => step != untouched) else continue
    span = Bounds { min_x: @bounds.min_x + first, min_y: y, max_x: @bounds.min_x + last, max_y: y }
    trimmed = span.union(trimmed else span)
  }

  trimmed
}

// Draws each cell of row y that the span from `left` to `right` touches.
fn Canvas.draw_span(edit self, y: Int, left: F64, right: F64, step: u32) {
  (first, last) = touched_cells(left, right)
  (from, to) = (@index(first, y), @index(last, y))
  for edit earliest in @steps[from..=to] { earliest = min(earliest, step) }
}

// The first and last cells that an interval touches. An end that's on a border touches both sides.
fn touched_cells(low: F64, high: F64) -> (Int, Int) {
  (whole((low - 0.5).ceil()), whole((high + 0.5).floor()))
}

// Draws each cell that comes within `margin` of the convex hull of a few points, along both axes.
pub fn Canvas.draw_hull(edit self, points: [Point], margin: F64, step: u32) {
  (first_row, last_row) = touched_rows(points, margin)
  for y in first_row..=last_row {
    (bottom, top) = (F64(y) - 0.5 - margin, F64(y) + 0.5 + margin)

    // The hull's sides are among the lines between the points, and the other lines are inside it.
    var left = F64.infinity(), right = -F64.infinity()
    for index, a in points {
      for b in points[..index] {
        (from, to) = clip(a, b, bottom, top) else continue
        (left, right) = (min(left, min(from, to)), max(right, max(from, to)))
      }
    }

    if left <= right { @draw_span(y, left - margin, right + margin, step) }
  }
}

fn touched_rows(points: [Point], margin: F64) -> (Int, Int) {
  var low = points[0].y, high = points[0].y
  for point in points { (low, high) = (min(low, point.y), max(high, point.y)) }
  touched_cells(low - margin, high + margin)
}

// The x at each end of the part of a line that's between two heights, if any of it is.
fn clip(a: Point, b: Point, bottom: F64, top: F64) -> (F64, F64)? {
  (low, high) = if a.y <= b.y { (a, b) } else { (b, a) }
  if high.y < bottom or low.y > top { return none }
  from = if low.y < bottom { x_at(low, high, bottom) } else { low.x }
  to = if high.y > top { x_at(low, high, top) } else { high.x }
  (from, to)
}

fn x_at(a: Point, b: Point, y: F64) -> F64 { a.x + (y - a.y) / (b.y - a.y) * (b.x - a.x) }

// Draws each cell that a polygon covers, or that its edges come within `margin` of.
pub fn Canvas.draw_polygon(edit self, corners: [Point], margin: F64, step: u32) {
  edges = edges_of(corners)
  for edge in edges { @draw_hull([edge.from, edge.to], margin, step) }

  // Any other cell is wholly inside or outside, so the line through its center settles which.
  (first_row, last_row) = touched_rows(corners, 0.0)
  for y in first_row..=last_row {
    var crossings = List<Crossing>()
    for Edge { from, to } in edges {
      winding = Int(to.y > F64(y)) - Int(from.y > F64(y))
      if winding != 0 {
        crossings.push(Crossing { x: x_at(from, to, F64(y)), winding })
      }
    }

    crossings.sort_by(crossing => crossing.x)
    var winding = 0
    for index, crossing in crossings {
      if winding != 0 { @draw_span(y, crossings[index - 1].x, crossing.x, step) }
      winding += crossing.winding
    }
  }
}

// Where an edge passes through a row's center line, going up (1) or down (-1).
data Crossing { x: F64, winding: Int }
