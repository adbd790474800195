// A scratch picture that records, for each cell, the first step of a move that touches it.
//
// Lengths here are in cells. Cell (x, y) is the square around that point, including its border.

import masks
import ./bounds { Bounds, Offset, as_int }
import ./cell_set { CellSet }
import ./motion { Point }
import ./outline { Edge, edges_of }
import ./vectors { Lanes, Points, greater, lanes, lesser }
import ./proofs/slots { slot }

pub const untouched = u32.max_value()

pub type Canvas { pub readonly bounds: Bounds, steps: List<u32> }

// Whatever is drawn has to fit within the bounds.
pub fn Canvas.new(bounds: Bounds) -> Canvas {
  claim result.has_only_start()

  Canvas { bounds, steps: List.filled(bounds.width() * bounds.height(), untouched) }
}

// The first step that touched a cell, or else `untouched`.
pub spec fn Canvas.step(self, x: Int, y: Int) -> u32 {
  opaque

  claim result == untouched or @bounds.holds(x, y)

  at = slot(y - @bounds.min_y, x - @bounds.min_x, @bounds.width())
  if @bounds.holds(x, y) and 0 <= at < @steps.size { @steps[at] } else { untouched }
}

pub inline spec fn Canvas.has(self, x: Int, y: Int) -> Bool { @step(x, y) != untouched }

// Whether every touched cell is in a rectangle.
pub spec fn Canvas.is_within(self, bounds: Bounds) -> Bool {
  every x: Offset {
    every y: Offset {
      if @has(x, y) { bounds.holds(x, y) }
    }
  }
}

// Whether nothing has been drawn after step 0.
pub spec fn Canvas.has_only_start(self) -> Bool {
  every step in @steps { step == 0 or step == untouched }
}

// The first step that touched a cell, if any did.
pub fn Canvas.step_at(self, x: Int, y: Int) -> u32? {
  claim result == if @has(x, y) { some(@step(x, y)) } else { none }

  if not @bounds.has(x, y) { return none }
  step = @steps[@bounds.index(x, y)]
  if step == untouched { none } else { step }
}

// For each cell of row y from column `x` on, the first step that touched it, or else `untouched`.
pub fn Canvas.row_from(self, x: Int, y: Int) -> [u32] {
  claim result.size == @bounds.max_x + 1 - x
  claim every column in x..@bounds.max_x + 1 { @step(column, y) == result[column - x] }

  @steps[@bounds.index(x, y)..=@bounds.index(@bounds.max_x, y)]
}

// The smallest rectangle that has every touched cell.
pub fn Canvas.trimmed_bounds(self) -> Bounds? {
  claim if result is some(bounds) { @is_within(bounds) }

  var trimmed: Bounds? = none
  for y in @bounds.min_y..@bounds.max_y + 1 {
    invariant every column: Offset {
      every done in @bounds.min_y..y {
        if @has(column, done) { trimmed is some(bounds) and bounds.holds(column, done) }
      }
    }

    row = @row_from(@bounds.min_x, y)
    first = row.find_where(step => step != untouched) else continue
    last = row.find_last_where(step => step != untouched) else continue
    span = Bounds { min_x: @bounds.min_x + first, min_y: y, max_x: @bounds.min_x + last, max_y: y }
    trimmed = span.union(trimmed else span)
  }

  trimmed
}

pub simd fn Canvas.cell_set(self) -> CellSet {
  require @steps.size == @bounds.width() * @bounds.height()
  claim every x: Int {
    every y: Int { result.has(x, y) == @has(x, y) }
  }

  words = List.filled_by(@steps.size.ceil_div(64), index => touched_bits(@steps[64 * index..]))
  CellSet(@bounds, words)
}

// A bit for each of the first 64 cells, or as many as there are.
inline fn touched_bits(steps: [u32]) -> u64 {
  claim every k in 0..64 {
    has_bit(result, k) == (k < steps.size and steps[k] != untouched)
  }

  if steps.size >= 64 { return masks.bitmask_x64(k => steps[k] != untouched) }
  masks.bitmask_x64(k => k < steps.size and steps[k] != untouched)
}

// Rubs out each cell that isn't in a set, whose bounds may be different.
pub fn Canvas.keep_only(edit self, cells: CellSet) {
  claim every x: Int {
    every y: Int {
      @step(x, y) == if cells.has(x, y) { (old self).step(x, y) } else { untouched }
    }
  }

  claim if (old self).has_only_start() { @has_only_start() }

  for y in @bounds.min_y..@bounds.max_y + 1 {
    for x in @bounds.min_x..@bounds.max_x + 1 {
      invariant every column: Int {
        every row: Int {
          is_gone = (row < y or (row == y and column < x)) and not cells.has(column, row)
          @step(column, row) == if is_gone { untouched } else { (old self).step(column, row) }
        }
      }

      at = @bounds.index(x, y)
      if @steps[at] != untouched and not cells.has(x, y) { @steps[at] = untouched }
    }
  }
}

// Draws all that's on another canvas with the same bounds, and returns the cells that it touched
// sooner than this one.
pub fn Canvas.overlay(edit self, other: Canvas) -> CellSet {
  require other.bounds == @bounds, other.steps.size == @steps.size
  claim every x: Int {
    every y: Int {
      (before, added) = ((old self).step(x, y), other.step(x, y))
      @step(x, y) == min(before, added) and result.has(x, y) == (added < before)
    }
  }

  claim if (old self).has_only_start() and other.has_only_start() { @has_only_start() }

  var words = List.filled(@steps.size.ceil_div(64), u64(0))
  for at, step in other.steps {
    invariant every k in 0..64 * words.size {
      has_bit(words[k / 64], k % 64) == (k < at and other.steps[k] < (old @steps)[k])
    }

    words[at / 64] |= u64(step < @steps[at]) << (at % 64)
    @steps[at] = min(@steps[at], step)
  }

  CellSet(@bounds, words)
}

// Draws each cell of row y that the span from `left` to `right` touches.
fn Canvas.draw_span(edit self, y: Int, left: F64, right: F64, step: u32) {
  claim if step == 0 and (old self).has_only_start() { @has_only_start() }

  (first, last) = touched_cells(left, right)
  (from, to) = (@bounds.index(first, y), @bounds.index(last, y))
  for edit earliest in @steps[from..=to] { earliest = min(earliest, step) }
}

// The first and last cells that an interval touches. An end that's on a border touches both sides.
fn touched_cells(low: F64, high: F64) -> (Int, Int) {
  (as_int((low - 0.5).ceil()), as_int((high + 0.5).floor()))
}

// Draws each cell that comes within `margin` of the convex hull of a few points, along both axes.
pub fn Canvas.draw_hull(edit self, points: [Point], margin: F64, step: u32) {
  claim if step == 0 and (old self).has_only_start() { @has_only_start() }

  (first_row, last_row) = touched_rows(points, margin)
  for y in first_row..=last_row {
    (bottom, top) = (F64(y) - 0.5 - margin, F64(y) + 0.5 + margin)

    // The hull's sides are among the lines between the points, and the other lines are inside it.
    var left = F64.infinity(), right = -F64.infinity()
    for index, a in points {
      for b in points[..index] {
        (from, to) = clip(a, b, bottom, top) else continue
        (left, right) = (min(left, min(from, to)), max(right, max(from, to)))
      }
    }

    if left <= right { @draw_span(y, left - margin, right + margin, step) }
  }
}

fn touched_rows(points: [Point], margin: F64) -> (Int, Int) {
  var low = points[0].y, high = points[0].y
  for point in points { (low, high) = (min(low, point.y), max(high, point.y)) }
  touched_cells(low - margin, high + margin)
}

// The x at each end of the part of a line that's between two heights, if any of it is.
fn clip(a: Point, b: Point, bottom: F64, top: F64) -> (F64, F64)? {
  (low, high) = if a.y <= b.y { (a, b) } else { (b, a) }
  if high.y < bottom or low.y > top { return none }
  from = if low.y < bottom { x_at(low, high, bottom) } else { low.x }
  to = if high.y > top { x_at(low, high, top) } else { high.x }
  (from, to)
}

fn x_at(a: Point, b: Point, y: F64) -> F64 { a.x + (y - a.y) / (b.y - a.y) * (b.x - a.x) }

// Multiplying by a slope rounds differently from `x_at`, but by far less than this.
const doubt = 1e-7

// Draws exactly what `draw_hull` would for each lane's four points, with steps that count up from
// `first_step`.
pub simd fn Canvas.draw_hulls(edit self, points: [Points; 4], margin: F64, first_step: u32) {
  require margin > doubt

  lines = [
    Lines(points[0], points[1]),
    Lines(points[2], points[3]),
    Lines(points[0], points[2]),
    Lines(points[1], points[3]),
    Lines(points[0], points[3]),
    Lines(points[1], points[2]),
  ]

  var y: Lanes = [0.0; lanes], last_y: Lanes = [0.0; lanes]
  for k in 0..lanes {
    y[k] = (lesser(lines[0].low.y[k], lines[1].low.y[k]) - margin - 0.5).ceil()
    last_y[k] = (greater(lines[0].high.y[k], lines[1].high.y[k]) + margin + 0.5).floor()
  }

  var rows = 0.0
  for k in 0..lanes { rows = greater(rows, last_y[k] - y[k]) }

  (width, corner) = (F64(@bounds.width()), Point { x: F64(@bounds.min_x), y: F64(@bounds.min_y) })
  var doubts: Lanes = [0.0; lanes]
  for _ in 0..=as_int(rows) {
    var left = [F64.infinity(); lanes], right = [-F64.infinity(); lanes]
    for index in 0..6 {
      for k in 0..lanes {
        (bottom, top) = (y[k] - 0.5 - margin, y[k] + 0.5 + margin)
        (low, high) = (lines[index].low.y[k], lines[index].high.y[k])
        from = lines[index].low.x[k] + (greater(low, bottom) - low) * lines[index].slope[k]
        to = lines[index].high.x[k] - (high - lesser(high, top)) * lines[index].slope[k]
        is_in_row = (high >= bottom) & (low <= top)
        left[k] = if is_in_row { lesser(left[k], lesser(from, to)) } else { left[k] }
        right[k] = if is_in_row { greater(right[k], greater(from, to)) } else { right[k] }
      }
    }

    var firsts: Lanes = [0.0; lanes], lasts: Lanes = [0.0; lanes]
    for k in 0..lanes {
      (low, high) = (left[k] - (margin + 0.5), right[k] + (margin + 0.5))
      (first, last) = ((low + doubt).ceil(), (high - doubt).floor())
      is_in_doubt = (first != (low - doubt).ceil()) | (last != (high + doubt).floor())
      doubts[k] = if is_in_doubt { 1.0 } else { doubts[k] }
      start = (y[k] - corner.y) * width - corner.x
      is_drawn = (left[k] <= right[k]) & (y[k] <= last_y[k])
      firsts[k] = if is_drawn { start + first } else { -1.0 }
      lasts[k] = if is_drawn { start + last } else { -1.0 }
      y[k] += 1.0
    }

    // A span that the step before has covered needs no drawing.
    var to_draw: u64 = 0
    for k in 0..lanes {
      before = max(k - 1, 0)
      is_new = (k == 0) | (firsts[k] < firsts[before]) | (lasts[k] > lasts[before])
      to_draw |= if is_new & (firsts[k] >= 0.0) { u64(1) << k } else { 0 }
    }

    while to_draw != 0 {
      k = to_draw.trailing_zeros()
      @draw_indexed_span(as_int(firsts[k]), as_int(lasts[k]), first_step + u32(k))
      to_draw = masks.clear_first_set_bit(to_draw)
    }
  }

  // A cell that rounding could decide either way was left out, for the plain code to settle.
  for k in 0..lanes {
    if doubts[k] == 0.0 { continue }
    @draw_hull(
      points.map(each => Point { x: each.x[k], y: each.y[k] }),
      margin,
      first_step + u32(k),
    )
  }
}

// A line for each lane. The slope is how far x changes for each unit of y.
data Lines { low: Points, high: Points, slope: Lanes }

inline fn Lines.new(a: Points, b: Points) -> Lines {
  var lines = Lines { low: a, high: b, slope: [0.0; lanes] }
  for k in 0..lanes {
    is_rising = a.y[k] <= b.y[k]
    lines.low.x[k] = if is_rising { a.x[k] } else { b.x[k] }
    lines.low.y[k] = if is_rising { a.y[k] } else { b.y[k] }
    lines.high.x[k] = if is_rising { b.x[k] } else { a.x[k] }
    lines.high.y[k] = if is_rising { b.y[k] } else { a.y[k] }

    // A line that's this flat can't cross a row's border, and its slope might not be finite.
    rise = b.y[k] - a.y[k]
    lines.slope[k] = if rise.abs() < 1e-30 { 0.0 } else { (b.x[k] - a.x[k]) / rise }
  }

  lines
}

// Draws the cells from one index to another. Most spans have three at most, and take no loop.
inline fn Canvas.draw_indexed_span(edit self, first: Int, last: Int, step: u32) {
  edit span = @steps[first..=last]
  if span.size > 3 {
    for edit earliest in span { earliest = min(earliest, step) }
  } else {
    for at in [0, span.size / 2, span.size - 1] { span[at] = min(span[at], step) }
  }
}

// Draws each cell that a polygon covers, or that its edges come within `margin` of.
pub fn Canvas.draw_polygon(edit self, corners: [Point], margin: F64, step: u32) {
  claim if step == 0 and (old self).has_only_start() { @has_only_start() }

  edges = edges_of(corners)
  for edge in edges { @draw_hull([edge.from, edge.to], margin, step) }

  // Any other cell is wholly inside or outside, so the line through its center settles which.
  (first_row, last_row) = touched_rows(corners, 0.0)
  var crossings = List<Crossing>()
  for y in first_row..=last_row {
    crossings.clear()
    for Edge { from, to } in edges {
      winding = Int(to.y > F64(y)) - Int(from.y > F64(y))
      if winding != 0 {
        crossings.push(Crossing { x: x_at(from, to, F64(y)), winding })
      }
    }

    crossings.sort_by(crossing => crossing.x)
    var winding = 0
    for index, crossing in crossings {
      if winding != 0 { @draw_span(y, crossings[index - 1].x, crossing.x, step) }
      winding += crossing.winding
    }
  }
}

// Where an edge passes through a row's center line, going up (1) or down (-1).
data Crossing { x: F64, winding: Int }
