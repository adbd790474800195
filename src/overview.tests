import random
import ./grid { Floor, Grid }

fn is_free(grid: Grid, left: Int, bottom: Int, width: Int, height: Int) -> Bool {
  for y in bottom..bottom + height {
    for x in left..left + width {
      if grid.get(x, y) != :free { return false }
    }
  }

  true
}

test "a box is shown as free only if it is, however the map has changed" (start: Floor, seed: u64) {
  var rng = random.new(seed)
  var grid = Grid(1 + rng.below(150), 1 + rng.below(150), start)
  for _ in 0..30 {
    floor: Floor = if rng.chance(0.6) {
      :free
    } else if rng.chance(0.5) {
      :blocked
    } else {
      :unknown
    }

    (x, y) = (rng.below(grid.width) >> rng.below(6), rng.below(grid.height) >> rng.below(6))
    if rng.chance(0.5) {
      grid.set(x, y, floor)
    } else {
      most = if floor == :free { 150 } else { 10 }
      grid.fill(
        x,
        y,
        min(rng.below(most), grid.width - x),
        min(rng.below(most), grid.height - y),
        floor,
      )
    }

    for _ in 0..10 {
      (left, bottom) = (rng.below(grid.width), rng.below(grid.height))
      (width, height) = (1 + rng.below(grid.width - left), 1 + rng.below(grid.height - bottom))
      if grid.overview.shows_free(Lookup(width, height), left, bottom) {
        expect is_free(grid, left, bottom, width, height)
      }
    }
  }
}

test "one closed cell anywhere along a box of any size is seen, until it's freed" {
  set_time_limit(120s)
  var grid = Grid(160, 160, :free)
  for size in 1..=120 {
    for start in 8..24 {
      (flat, tall) = (Lookup(size, 1), Lookup(1, size))
      for at in start..start + size {
        if size % 8 > 2 and at != start and at != start + size - 1 { continue }
        grid.set(at, 16, :blocked)
        expect not grid.overview.shows_free(flat, start, 16)
        grid.set(at, 16, :free)
        grid.fill(16, at, 1, 1, :unknown)
        expect not grid.overview.shows_free(tall, 16, start)
        grid.fill(16, at, 1, 1, :free)
      }

      expect grid.overview.shows_free(flat, start, 16) == (size <= 89)
      expect grid.overview.shows_free(tall, 16, start) == (size <= 113)
    }
  }
}

test "a map from bitmaps has an overview" {
  var blocked = List.filled(2 * 64, u64(0))
  blocked[2 * 40 + 1] = 1
  grid = Grid.from_bitmaps(128, 64, blocked, List.filled(2 * 64, u64(0)))
  expect grid.overview.shows_free(Lookup(30, 30), 50, 5)
  expect not grid.overview.shows_free(Lookup(30, 30), 50, 11)
}

test "each pair of rows has its own bit" (rows: [u8; 8]) {
  kept = each(0..16)
  bytes = List.filled_by(8, row => if (kept >> (row / 2)) & 1 == 1 { rows[row] } else { 0 })
  for pair in 0..4 {
    expect ((used_pairs(bytes.load_le64(0)) >> pair) & 1 == 1)
      == (bytes[2 * pair] | bytes[2 * pair + 1] != 0)
  }
}

// The last row of a strip is stored next to the first row of the next one.
test "a cell in the top row is seen, whatever is in the bottom row" {
  var grid = Grid(80, each(15, 16, 17), :free)
  top = grid.height - 1
  grid.set(8, 0, :blocked)
  grid.set(0, top, :blocked)
  expect not grid.overview.shows_free(Lookup(1, 1), 0, top)
  grid.set(8, 0, :free)
  expect not grid.overview.shows_free(Lookup(1, 1), 0, top)
}
