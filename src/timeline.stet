// When a move first touches each of its cells, kept so that the earliest of many can be found a
// word at a time.
//
// The step numbers are sliced into planes: one word has the top bit of 16 cells' numbers, the next
// has their second bit, and so on. That's several times the size of a mask, so there's only one
// copy, and the map is shifted to meet it.

import masks
import ./canvas { Canvas, Cell, untouched }
import ./grid { Grid, Rows, tile_height, tile_width }

type PatchHeight = u8 where 1 <= it <= tile_height
type Depth = u8 where it <= 32

// Some cells of one tile, trimmed to the rows that have any. Its words are a plane that marks those
// cells, and then `depth` planes that say how long after `earliest` each is touched, from the
// highest bit down.
data Patch { x: i32, y: i32, earliest: u32, height: PatchHeight, depth: Depth }

fn Patch.size(self) -> Size { Int(@height) * (1 + Int(@depth)) }

// Most blocked moves are blocked where they start, so the cells of step 0 have the first
// `start_count` patches to themselves. A tie goes to the patch that's listed first. The patches'
// words are in the same order, with spare ones at the end so that any plane can be read as a whole
// tile.
pub type Timeline { start_count: Size, patches: List<Patch>, words: List<u16> }

pub data Hit { cell: Cell, step: Int }

// The steps of a tile's cells, row by row.
type Tile { x: i32, y: i32, steps: [u32; tile_width * tile_height] }

pub fn Timeline.new(canvas: Canvas) -> Timeline {
  bounds = canvas.trimmed_bounds() else panic("an outline always touches a cell")
  var corners = List<(u32, Cell)>()
  for y in bounds.min_y..=bounds.max_y by tile_height {
    for x in bounds.min_x..=bounds.max_x by tile_width {
      earliest = Tile(canvas, x, y).earliest()
      if earliest != untouched { corners.push((earliest, Cell { x, y })) }
    }
  }

  corners.sort_by(((earliest, _)) => earliest)
  var timeline = Timeline { start_count: 0, patches: [], words: [] }
  for (earliest, corner) in corners {
    if earliest == 0 { timeline.add_patch(Tile(canvas, corner.x, corner.y), 0, 0) }
  }

  timeline.start_count = timeline.patches.size
  for (_, corner) in corners {
    timeline.add_patch(Tile(canvas, corner.x, corner.y), 1, untouched - 1)
  }

  timeline.words.grow_by(tile_height, 0)
  Timeline { ..timeline, patches: copy timeline.patches, words: copy timeline.words }
}

simd fn Tile.new(canvas: Canvas, x: Int, y: Int) -> Tile {
  var steps = [untouched; tile_width * tile_height]
  for row in 0..min(tile_height, canvas.bounds.max_y + 1 - y) {
    drawn = canvas.row_from(x, y + row).first_items(tile_width)
    steps[row * tile_width..][..drawn.size].copy_from(drawn)
  }

  Tile { x: i32(x), y: i32(y), steps }
}

simd fn Tile.earliest(self) -> u32 {
  var earliest = untouched
  for step in @steps { earliest = min(earliest, step) }
  earliest
}

inline fn Tile.cells_where(self, row: Int, has: fn(u32) -> Bool) -> u16 {
  steps = @steps.chunk(row, tile_width)
  masks.bitmask_x16(k => has(steps[k]))
}

// Adds the tile's cells whose steps are from `first` to `last`, if it has any.
simd fn Timeline.add_patch(edit self, tile: Tile, first: u32, last: u32) {
  var cells: Rows = [0; tile_height], earliest = untouched, latest: u32 = 0
  for row in 0..tile_height {
    cells[row] = tile.cells_where(row, step => (step >= first) & (step <= last))
  }

  for step in tile.steps {
    is_included = (step >= first) & (step <= last)
    earliest = min(earliest, if is_included { step } else { untouched })
    latest = max(latest, if is_included { step } else { 0 })
  }

  low = cells.find_where(word => word != 0) else return
  high = cells.find_last_where(word => word != 0) else return
  depth = (latest - earliest).bit_width()
  @words.extend(cells[low..=high])
  for bit in reverse 0..depth {
    // This wraps only for cells that the patch doesn't have, whose bits are never looked at.
    for row in low..=high {
      @words.push(tile.cells_where(row, step => ((step -% earliest) >> bit) & 1 == 1))
    }
  }

  @patches.push(Patch {
    x: tile.x,
    y: tile.y + i32(low),
    earliest,
    height: u8(high + 1 - low),
    depth: u8(depth),
  })
}

// One of the earliest cells that isn't free, when the move's origin is at (x, y).
pub simd fn Timeline.first_hit(self, grid: Grid, x: Int, y: Int) -> Hit? {
  var at: Size = 0
  for patch in @patches[..@start_count] {
    met = patch.closed_cells(@words[at..], grid, x, y)
    if used_rows(met) != 0 { return Hit { cell: patch.first_cell(met, x, y), step: 0 } }
    at += patch.size()
  }

  // The rest is seldom in the cache, so its lines are fetched together and not one after another.
  for line in 0..12 { @words.prefetch(at + line * tile_height) }

  var first: Hit? = none
  for patch in @patches[@start_count..] {
    words = @words[at..]
    at += patch.size()
    if first is some(hit) and hit.step <= patch.earliest { continue }
    var met = patch.closed_cells(words, grid, x, y)
    if used_rows(met) == 0 { continue }
    step = patch.keep_earliest(edit met, words)
    if first is some(hit) and hit.step <= step { continue }
    first = Hit { cell: patch.first_cell(met, x, y), step }
  }

  first
}

// The patch's cells that aren't free.
inline fn Patch.closed_cells(self, words: [u16], grid: Grid, x: Int, y: Int) -> Rows {
  cells = words[..tile_height]
  var met = grid.closed_tile(x + @x, y + @y)
  for k in 0..tile_height {
    met[k] &= if u16(k) < u16(@height) { cells[k] } else { 0 }
  }

  met
}

// Narrows some cells to the earliest of them, and returns their step. From the top bit down, the
// cells that have a 0 are earlier than those that have a 1, if there are any.
inline fn Patch.keep_earliest(self, edit met: Rows, words: [u16]) -> Int {
  var delay = 0

  // Comparing rows is slow, so each row first finds its own earliest, for as many bits as a u16
  // holds.
  for start in 0..Int(@depth) by 16 {
    count = min(Int(@depth) - start, 16)
    var delays: Rows = [0; tile_height]
    for index in start..start + count {
      plane = words[(1 + index) * Int(@height)..][..tile_height]
      for k in 0..tile_height {
        early = met[k] & ~plane[k]
        met[k] = if early == 0 { met[k] } else { early }
        delays[k] = (delays[k] <<% 1) | u16(early == 0)
      }
    }

    // An empty row's delay is all ones, so it's never less than another's.
    var least = u16.max_value()
    for k in 0..tile_height { least = min(least, delays[k]) }
    for k in 0..tile_height {
      met[k] = if delays[k] == least { met[k] } else { 0 }
    }

    delay = (delay << count) + least
  }

  delay + @earliest
}

inline fn used_rows(rows: Rows) -> u32 { masks.bitmask_x32(k => rows[k] != 0) }

// The first of some of the patch's cells, by row and then from left to right.
inline fn Patch.first_cell(self, cells: Rows, x: Int, y: Int) -> Cell {
  row = used_rows(cells).trailing_zeros()
  Cell { x: x + @x + cells[row].trailing_zeros(), y: y + @y + row }
}
