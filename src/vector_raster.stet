// Draws several hulls on a canvas at once, one in each lane of a vector.

part of canvas

// Multiplying by a slope rounds differently from `x_at`, but by far less than this.
const doubt = 1e-7

// Draws exactly what `draw_hull` would for each lane's four points, with steps that count up from
// `first_step`.
pub simd fn Canvas.draw_hulls(edit self, points: [Points; 4], margin: F64, first_step: u32) {
  require margin > doubt

  lines = [
    Lines(points[0], points[1]),
    Lines(points[2], points[3]),
    Lines(points[0], points[2]),
    Lines(points[1], points[3]),
    Lines(points[0], points[3]),
    Lines(points[1], points[2]),
  ]

  var y: Lanes = [0.0; lanes], last_y: Lanes = [0.0; lanes]
  for k in 0..lanes {
    y[k] = (lesser(lines[0].low.y[k], lines[1].low.y[k]) - margin - 0.5).ceil()
    last_y[k] = (greater(lines[0].high.y[k], lines[1].high.y[k]) + margin + 0.5).floor()
  }

  var rows = 0.0
  for k in 0..lanes { rows = greater(rows, last_y[k] - y[k]) }

  (width, corner) = (F64(@bounds.width()), Point { x: F64(@bounds.min_x), y: F64(@bounds.min_y) })
  var doubts: Lanes = [0.0; lanes]
  for _ in 0..=as_int(rows) {
    var left = [F64.infinity(); lanes], right = [-F64.infinity(); lanes]
    for index in 0..6 {
      for k in 0..lanes {
        (bottom, top) = (y[k] - 0.5 - margin, y[k] + 0.5 + margin)
        (low, high) = (lines[index].low.y[k], lines[index].high.y[k])
        from = lines[index].low.x[k] + (greater(low, bottom) - low) * lines[index].slope[k]
        to = lines[index].high.x[k] - (high - lesser(high, top)) * lines[index].slope[k]
        is_in_row = (high >= bottom) & (low <= top)
        left[k] = if is_in_row { lesser(left[k], lesser(from, to)) } else { left[k] }
        right[k] = if is_in_row { greater(right[k], greater(from, to)) } else { right[k] }
      }
    }

    var firsts: Lanes = [0.0; lanes], lasts: Lanes = [0.0; lanes]
    for k in 0..lanes {
      (low, high) = (left[k] - (margin + 0.5), right[k] + (margin + 0.5))
      (first, last) = ((low + doubt).ceil(), (high - doubt).floor())
      is_in_doubt = (first != (low - doubt).ceil()) | (last != (high + doubt).floor())
      doubts[k] = if is_in_doubt { 1.0 } else { doubts[k] }
      start = (y[k] - corner.y) * width - corner.x
      is_drawn = (left[k] <= right[k]) & (y[k] <= last_y[k])
      firsts[k] = if is_drawn { start + first } else { -1.0 }
      lasts[k] = if is_drawn { start + last } else { -1.0 }
      y[k] += 1.0
    }

    // A span that the step before has covered needs no drawing.
    var to_draw: u64 = 0
    for k in 0..lanes {
      before = max(k - 1, 0)
      is_new = (k == 0) | (firsts[k] < firsts[before]) | (lasts[k] > lasts[before])
      to_draw |= if is_new & (firsts[k] >= 0.0) { u64(1) << k } else { 0 }
    }

    while to_draw != 0 {
      k = to_draw.trailing_zeros()
      @draw_indexed_span(as_int(firsts[k]), as_int(lasts[k]), first_step + u32(k))
      to_draw = masks.clear_first_set_bit(to_draw)
    }
  }

  // A cell that rounding could decide either way was left out, for the plain code to settle.
  for k in 0..lanes {
    if doubts[k] == 0.0 { continue }
    @draw_hull(
      points.map(each => Point { x: each.x[k], y: each.y[k] }),
      margin,
      first_step + u32(k),
    )
  }
}

// A line for each lane. The slope is how far x changes for each unit of y.
data Lines { low: Points, high: Points, slope: Lanes }

inline fn Lines.new(a: Points, b: Points) -> Lines {
  var lines = Lines { low: a, high: b, slope: [0.0; lanes] }
  for k in 0..lanes {
    is_rising = a.y[k] <= b.y[k]
    lines.low.x[k] = if is_rising { a.x[k] } else { b.x[k] }
    lines.low.y[k] = if is_rising { a.y[k] } else { b.y[k] }
    lines.high.x[k] = if is_rising { b.x[k] } else { a.x[k] }
    lines.high.y[k] = if is_rising { b.y[k] } else { a.y[k] }

    // A line that's this flat can't cross a row's border, and its slope might not be finite.
    rise = b.y[k] - a.y[k]
    lines.slope[k] = if rise.abs() < 1e-30 { 0.0 } else { (b.x[k] - a.x[k]) / rise }
  }

  lines
}

// Draws the cells from one index to another. Most spans have three at most, and take no loop.
inline fn Canvas.draw_indexed_span(edit self, first: Int, last: Int, step: u32) {
  edit span = @steps[first..=last]
  if span.size > 3 {
    for edit earliest in span { earliest = min(earliest, step) }
  } else {
    for at in [0, span.size / 2, span.size - 1] { span[at] = min(span[at], step) }
  }
}
