import random
import ./bounds { Bounds }
import ./motion { Point }

// Among cells of one step, the order goes by patches of 16 by 32 cells, starting with the patch
// that's reached first, and then by row and by column.
fn in_order(drawn: [Hit], bounds: Bounds) -> List<Hit> {
  var earliest = Map<(Int, Int), Int>()
  for hit in drawn {
    edit step = earliest.get_or_insert(patch_of(hit.cell, bounds), hit.step)
    step = min(step, hit.step)
  }

  drawn.sorted_by(hit => {
    patch = patch_of(hit.cell, bounds)
    (
      hit.step,
      earliest.get(patch) else panic("each patch is listed"),
      patch,
      hit.cell.y,
      hit.cell.x,
    )
  })
}

fn patch_of(cell: Cell, bounds: Bounds) -> (Int, Int) {
  ((cell.y - bounds.min_y) / 32, (cell.x - bounds.min_x) / 16)
}

test "the first hit is one of the earliest cells that aren't free" (seed: u64) {
  var rng = random.new(seed)
  (across, up, latest) = (1 + rng.below(80), 1 + rng.below(40), 1 << rng.below(32))
  var canvas = Canvas(Bounds { min_x: -80, min_y: -40, max_x: 80, max_y: 40 })
  var drawn = List<Hit>()
  for _ in 0..=rng.below(100) {
    cell = Cell { x: rng.below(2 * across) - across, y: rng.below(2 * up) - up }
    step = rng.below(latest) >> rng.below(20)  // Many steps then share their top bits.
    canvas.draw_polygon([Point { x: F64(cell.x), y: F64(cell.y) }], 0.0, u32(step))
    drawn.push(Hit { cell, step })
  }

  var grid = Grid(rng.below(300), rng.below(120), :free)
  for _ in 0..grid.width * grid.height / (2 + rng.below(100)) {
    grid.set(
      rng.below(grid.width),
      rng.below(grid.height),
      if rng.chance(0.5) { :blocked } else { :unknown },
    )
  }

  timeline = Timeline(canvas)
  drawn = in_order(drawn, canvas.trimmed_bounds() else panic("nothing was drawn"))
  for _ in 0..200 {
    (x, y) = (rng.below(grid.width + 20) - 10, rng.below(grid.height + 4) - 2)
    hits = drawn
      .map(hit => Hit { ..hit, cell: Cell { x: x + hit.cell.x, y: y + hit.cell.y } })
      .filter(hit => grid.get(hit.cell.x, hit.cell.y) != :free)
    if timeline.first_hit(grid, x, y) is some(first) {
      expect hits.has(first) and hits.all(hit => hit.step >= first.step)
      expect first == hits[0]
    } else {
      expect hits.is_empty()
    }
  }
}
