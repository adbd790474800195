import random
import ./grid { Floor }
import ./motion { Point }
import ./plain { any_polygon }

fn mask_of(cells: [Cell]) -> Mask {
  var canvas = Canvas(Bounds { min_x: -100, min_y: -40, max_x: 100, max_y: 40 })
  for cell in cells {
    canvas.draw_polygon([Point { x: F64(cell.x), y: F64(cell.y) }], 0.0, 0)
  }

  Mask(canvas)
}

fn Mask.bounds(self) -> Bounds {
  Bounds { min_x: -@shape.left, min_y: -@shape.below, max_x: @shape.right, max_y: @shape.above }
}

fn any_cells(edit rng: random.Rng) -> List<Cell> {
  (across, up) = (1 + rng.below(100), 1 + rng.below(40))
  List.filled_by(1 + rng.below(40), _ => {
    Cell { x: rng.below(2 * across) - across, y: rng.below(2 * up) - up }
  })
}

test "a mask has the cells that were drawn" (seed: u64) {
  var rng = random.new(seed)
  cells = any_cells(edit rng)
  expect mask_of(cells).cells() == Set.of(cells).keys().sorted_by(cell => (cell.y, cell.x))
}

test "a mask is clear exactly where each of its cells is free" (seed: u64) {
  var rng = random.new(seed)
  cells = any_cells(edit rng)
  mask = mask_of(cells)
  var grid =
    Grid(mask.bounds().width() + rng.below(140), mask.bounds().height() + rng.below(4), :free)
  for _ in 0..grid.width * grid.height / cells.size / 2 {
    floor: Floor = if rng.chance(0.5) { :blocked } else { :unknown }
    grid.set(rng.below(grid.width), rng.below(grid.height), floor)
  }

  for y in -mask.bounds().min_y - 2..grid.height - mask.bounds().max_y + 2 {
    for x in -mask.bounds().min_x - 2..grid.width - mask.bounds().max_x + 2 {
      expect mask.is_clear(grid, x, y)
        == cells.all(cell => grid.get(x + cell.x, y + cell.y) == :free)
    }
  }
}

test "each cell blocks a mask by itself, at every alignment" (seed: u64) {
  var rng = random.new(seed), grid = Grid(270, 90, :blocked)
  cells = any_cells(edit rng)
  mask = mask_of(cells)
  for x in 100..164 {
    for cell in cells { grid.set(x + cell.x, 45 + cell.y, :free) }
    expect mask.is_clear(grid, x, 45)
    for cell in cells {
      grid.set(x + cell.x, 45 + cell.y, :unknown)
      expect not mask.is_clear(grid, x, 45)
      grid.set(x + cell.x, 45 + cell.y, :free)
    }

    for cell in cells { grid.set(x + cell.x, 45 + cell.y, :blocked) }
  }
}

test "nothing is clear far from the map, or on a map with no cells" {
  mask = mask_of([Cell { x: -3, y: -3 }, Cell { x: 3, y: 3 }])
  far = each(Int.min_value(), Int.max_value())
  expect not mask.is_clear(Grid(9, 9, :free), far, 4)
  expect not mask.is_clear(Grid(9, 9, :free), 4, far)
  expect not mask.is_clear(Grid(0, 0, :free), 0, 0)
}

test "a mask keeps no words for its empty parts" {
  mask = mask_of([Cell { x: -100, y: -40 }, Cell { x: 100, y: 40 }])
  expect mask.bounds() == Bounds { min_x: -100, min_y: -40, max_x: 100, max_y: 40 }
  expect mask.panels.map(panel => (panel.width, panel.height)) == [(4, 1), (2, 1)]
  expect mask.alignment_size == 6
}

// Unlike scattered cells, a filled polygon has a core and fills whole words.
test "a solid mask is blocked by its own cells and no others, up to the map's edges" (seed: u64) {
  set_time_limit(120s)
  var rng = random.new(seed)
  var canvas = Canvas(Bounds { min_x: -70, min_y: -70, max_x: 70, max_y: 70 })
  canvas.draw_polygon(any_polygon(edit rng, 12.0 + 32.0 * rng.float()), 1e-6, 0)
  mask = Mask(canvas)
  bounds = mask.bounds()
  var grid = Grid(bounds.width() + rng.below(12), bounds.height() + rng.below(12), :free)
  x = rng.below(grid.width - bounds.width() + 1) - bounds.min_x
  y = rng.below(grid.height - bounds.height() + 1) - bounds.min_y
  for row in 0..grid.height {
    for column in 0..grid.width {
      grid.set(column, row, :unknown)
      expect mask.is_clear(grid, x, y) == (canvas.step_at(column - x, row - y) is none)
      grid.set(column, row, :free)
    }
  }
}

test "a solid mask is clear in a room of exactly its own shape, at every alignment" (seed: u64) {
  var rng = random.new(seed)
  var canvas = Canvas(Bounds { min_x: -40, min_y: -40, max_x: 40, max_y: 40 })
  canvas.draw_polygon(any_polygon(edit rng, 25.0), 1e-6, 0)
  mask = Mask(canvas)
  (cells, y) = (mask.cells(), 40 + rng.below(16))
  for x in 40..48 {
    var grid = Grid(90, 100, :blocked)
    for cell in cells { grid.set(x + cell.x, y + cell.y, :free) }
    expect mask.is_clear(grid, x, y)
  }
}
