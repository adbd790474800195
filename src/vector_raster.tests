import random

// A point that's off a border by about the margin is one that rounding could decide either way.
test "hulls that are drawn side by side are the same as those drawn one by one" (seed: u64) {
  var rng = random.new(seed), together = blank(), apart = blank()
  margin = each(1e-6, 0.002)
  nudges = [0.0, margin, -margin, 1e-310, 1e-5, rng.float() / 4.0]
  var hulls = [Points { x: [0.0; lanes], y: [0.0; lanes] }; 4]
  for k in 0..lanes {
    size = 1 + rng.below(20)
    for edit corner in hulls {
      corner.x[k] = F64(rng.between(-size, size)) / 4.0 + nudges[rng.below(nudges.size)]
      corner.y[k] = F64(rng.between(-size, size)) / 4.0 + nudges[rng.below(nudges.size)]
    }

    apart.draw_hull(
      hulls.map(corner => Point { x: corner.x[k], y: corner.y[k] }),
      margin,
      u32(5 + k),
    )
  }

  together.draw_hulls(hulls, margin, 5)
  expect together == apart
}

// Each line passes through a cell's corner, once that's been moved out by the margin.
test "a line that only just comes within the margin is drawn the same side by side" (seed: u64) {
  var rng = random.new(seed)
  (margin, at) = (1e-6 + 0.002 * rng.float(), each(0, (1 << 20) - 1, -(1 << 20)))
  var together = Canvas(Bounds { min_x: at - 6, min_y: at - 6, max_x: at + 6, max_y: at + 6 })
  var apart = Canvas(together.bounds), hulls = [Points { x: [0.0; lanes], y: [0.0; lanes] }; 4]
  for k in 0..lanes {
    (x, y) = (F64(at) + 0.5 + margin, F64(at + k - 4) + 0.5 + margin)
    (across, up) = (4.0 * rng.float() - 2.0, rng.float())
    for edit corner in hulls {
      along = 2.0 * rng.float() - 1.0
      (corner.x[k], corner.y[k]) = (x + along * across, y + along * up)
    }

    apart.draw_hull(hulls.map(corner => Point { x: corner.x[k], y: corner.y[k] }), margin, u32(k))
  }

  together.draw_hulls(hulls, margin, 0)
  expect together == apart
}
