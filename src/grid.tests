import random

test "nothing is known about a new map" {
  expect Grid(70, 3).get(each(0, 63, 64, 69), each(0, 2)) == :unknown
}

test "anything beyond the edge is blocked" {
  grid = Grid(70, 3, :free)
  expect grid.get(each(Int.min_value(), -1, 70, 127, Int.max_value()), 1) == :blocked
  expect grid.get(1, each(Int.min_value(), -1, 3, Int.max_value())) == :blocked
  expect Grid(0, 0, :free).get(0, 0) == :blocked
}

data Patch { x: u8, y: u8, width: u8, height: u8, floor: Floor }

test "a map agrees with a plain list of cells" (start: Floor, patches: List<Patch>) {
  var grid = Grid(130, 3, start), model = List.filled(130 * 3, start)
  for patch in patches {
    (x, y) = (Int(patch.x) % 130, Int(patch.y) % 3)
    (width, height) = (min(Int(patch.width), 130 - x), min(Int(patch.height), 3 - y))
    grid.fill(x, y, width, height, patch.floor)
    for row in y..y + height {
      model[row * 130 + x..row * 130 + x + width].fill(patch.floor)
    }
  }

  for at, floor in model { expect grid.get(at % 130, at / 130) == floor }
}

test "bitmaps are read a row at a time, lowest bit first" {
  grid = Grid.from_bitmaps(66, 2, blocked: [0b011, 0, 0, 0b10], unknown: [0b110, 0b1, 0, 0])
  expect List.filled_by(4, x => grid.get(x, 0)) == [:blocked, :blocked, :unknown, :free]
  expect grid.get(64, 0) == :unknown and grid.get(65, 0) == :free
  expect grid.get(0, 1) == :free and grid.get(65, 1) == :blocked
}

test "every bit of a bitmap reaches its cell" (seed: u64, width: u8) {
  var rng = random.new(seed)
  row_size = Int(width).ceil_div(64)
  blocked = List.filled_by(3 * row_size, _ => rng.next())
  unknown = List.filled_by(3 * row_size, _ => rng.next())
  grid = Grid.from_bitmaps(width, 3, blocked, unknown)
  for y in 0..3 {
    for x in 0..Int(width) {
      (at, bit) = (y * row_size + x / 64, u64(1) << (x % 64))
      expect (grid.get(x, y) == :blocked) == (blocked[at] & bit != 0)
      expect (grid.get(x, y) == :free) == ((blocked[at] | unknown[at]) & bit == 0)
    }
  }
}

test "a bitmap of the wrong size is refused" {
  expect Grid.from_bitmaps(65, 1, [0], [0, 0]) fails WrongSize { expected: 2, found: 1 }
  expect Grid.from_bitmaps(65, 1, [0, 0], []) fails WrongSize { expected: 2, found: 0 }
}

test "a tile has the cells that aren't free, on the map or off it" (seed: u64, width: u8) {
  var rng = random.new(seed)
  height = rng.below(80)
  size = Int(width).ceil_div(64) * height
  blocked = List.filled_by(size, _ => rng.next() & rng.next())
  unknown = List.filled_by(size, _ => rng.next() & rng.next())
  grid = Grid.from_bitmaps(width, height, blocked, unknown)
  for _ in 0..40 {
    (x, y) = (rng.below(grid.width + 40) - 20, rng.below(height + 40) - 35)
    for row, word in grid.closed_tile(x, y) {
      for bit in 0..tile_width {
        expect ((word >> bit) & 1 == 1) == (grid.get(x + bit, y + row) != :free)
      }
    }
  }
}
