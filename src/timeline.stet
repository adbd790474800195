// When a move first touches each of its cells, kept so that the earliest of many can be found a
// word at a time.
//
// The step numbers are sliced into planes: one word has the top bit of 16 cells' numbers, the next
// has their second bit, and so on. That's several times the size of a mask, so there's only one
// copy, and the map is shifted to meet it.

part proofs/timeline

import masks
import ./bounds { Cell, Offset }
import ./canvas { Canvas, untouched }
import ./grid { Coordinate, Grid, Rows, tile_height, tile_width }
import ./proofs/slots { slot }

type PatchHeight = u8 where 1 <= it <= tile_height
type Depth = u8 where it <= 32

// Some cells of one tile, trimmed to the rows that have any. Its words are a plane that marks those
// cells, and then `depth` planes that say how long after `earliest` each is touched, from the
// highest bit down.
data Patch { x: i32, y: i32, earliest: u32, height: PatchHeight, depth: Depth }

fn Patch.size(self) -> Size { Int(@height) * (1 + Int(@depth)) }

// Most blocked moves are blocked where they start, so the cells of step 0 have the first
// `start_count` patches to themselves. A tie goes to the patch that's listed first. The patches'
// words are in the same order, with spare ones at the end so that any plane can be read as a whole
// tile.
pub type Timeline {
  start_count: Size,
  patches: List<Patch>,
  words: List<u16>,
  pub readonly drawn: ProofOnly<Canvas>,  // The canvas that it was made from.
}
  claim @start_count <= @patches.size and @words.size == size_of(@patches) + tile_height

  // The patches have each cell that was drawn, with its step, and no other.
  claim has_patches(@words, @patches, @start_count, @drawn)
  claim every x: Offset {
    every y: Offset {
      if @drawn.has(x, y) { is_listed(@patches, @start_count, @drawn, x, y) }
    }
  }

pub data Hit { cell: Cell, step: Int }

pub type StepNumber = Int where 0 <= it < untouched

// The steps of a tile's cells, row by row.
type Tile { x: i32, y: i32, steps: [u32; tile_width * tile_height], drawn: ProofOnly<Canvas> }
  claim every row in 0..tile_height {
    every k in 0..tile_width {
      @steps[row * tile_width + k] == @drawn.step(@x + k, @y + row)
    }
  }

pub fn Timeline.new(canvas: Canvas) -> Timeline {
  claim identical(result.drawn, canvas)

  corners = corners_by_time(canvas)
  var patches = List<Patch>(), words = List<u16>()
  for index, (earliest, corner) in corners {
    invariant are_tiles_listed(corners[..index], patches, patches.size, canvas, true)

    if earliest == 0 {
      add_tile(edit patches, edit words, canvas, corner, true, proof_only(patches.size + 1))
    }
  }

  start_count = patches.size
  for index, (_, corner) in corners {
    invariant are_tiles_listed(corners[..index], patches, start_count, canvas, false)

    add_tile(edit patches, edit words, canvas, corner, false, proof_only(start_count))
  }

  spec planes = words
  words.grow_by(tile_height, 0)
  prove planes.is_prefix_of(words)
  Timeline { start_count, patches: copy patches, words: copy words, drawn: proof_only(canvas) }
}

// The lowest corner of each tile that has a cell, with its earliest step, and in that order.
fn corners_by_time(canvas: Canvas) -> List<(u32, Cell)> {
  claim every x: Offset {
    every y: Offset {
      if canvas.has(x, y) { is_tiled(result, canvas, x, y) }
    }
  }

  bounds = canvas.trimmed_bounds() else panic("an outline always touches a cell")
  var corners = List<(u32, Cell)>()
  for up in 0..bounds.height().ceil_div(tile_height) {
    for across in 0..bounds.width().ceil_div(tile_width) {
      spec bottom = bounds.min_y + up * tile_height

      invariant every x: Offset {
        every y: Offset {
          is_done =
            y < bottom or (y < bottom + tile_height and x < bounds.min_x + across * tile_width)
          if canvas.has(x, y) and is_done { is_tiled(corners, canvas, x, y) }
        }
      }

      corner = Cell { x: bounds.min_x + across * tile_width, y: bounds.min_y + up * tile_height }
      earliest = Tile(canvas, corner.x, corner.y).earliest()
      if earliest != untouched { corners.push((earliest, corner)) }
    }
  }

  corners.sort_by(((earliest, _)) => earliest)
  corners
}

simd fn Tile.new(canvas: Canvas, x: Int, y: Int) -> Tile {
  claim result.x == x and result.y == y and identical(result.drawn, canvas)

  var steps = [untouched; tile_width * tile_height]
  for row in 0..min(tile_height, canvas.bounds.max_y + 1 - y) {
    invariant every line in 0..tile_height {
      every k in 0..tile_width {
        steps[line * tile_width + k]
          == if line < row { canvas.step(x + k, y + line) } else { untouched }
      }
    }

    drawn = canvas.row_from(x, y + row).first_items(tile_width)
    steps[row * tile_width..][..drawn.size].copy_from(drawn)
  }

  Tile { x: i32(x), y: i32(y), steps, drawn: proof_only(canvas) }
}

simd fn Tile.earliest(self) -> u32 {
  claim every step in @steps { result <= step }

  var earliest = untouched
  for step in @steps { earliest = min(earliest, step) }
  earliest
}

inline fn Tile.cells_where(self, row: Int, has: fn(u32) -> Bool) -> u16 {
  steps = @steps.chunk(row, tile_width)
  masks.bitmask_x16(k => has(steps[k]))
}

// Adds a patch for the tile's cells of step 0, or else for its later ones, if it has any.
fn add_tile(
  edit patches: List<Patch>,
  edit words: List<u16>,
  canvas: Canvas,
  corner: Cell,
  is_start: Bool,
  start_count: ProofOnly<Int>,
) {
  spec is_next = is_start == (old patches.size < start_count)
  claim words.size - size_of(patches) == old words.size - size_of(old patches)
  claim if is_next
      and old words.size == size_of(old patches)
      and has_patches(old words, old patches, start_count, canvas) {
    has_patches(words, patches, start_count, canvas)
  }

  claim (old patches).is_prefix_of(patches) and patches.size <= old patches.size + 1
  claim every x: Offset {
    every y: Offset {
      if is_next and is_in_tile(corner, x, y) and is_included(canvas.step(x, y), is_start) {
        is_listed(patches, start_count, canvas, x, y)
      }
    }
  }

  tile = Tile(canvas, corner.x, corner.y)
  patch = tile.add_planes(is_start, edit words) else return
  patches.push(patch)
}

// Adds the words of such a patch, and returns it.
simd fn Tile.add_planes(self, is_start: Bool, edit words: List<u16>) -> Patch? {
  spec canvas = @drawn
  claim (old words).is_prefix_of(words)
  claim if result is some(patch) {
    words.size == old words.size + patch.word_count()
      and has_patch(words, old words.size, patch, canvas, is_start)
  } else {
    words == old words
  }

  claim every row in 0..tile_height {
    every k in 0..tile_width {
      if is_included(canvas.step(@x + k, @y + row), is_start) {
        result is some(patch) and patch.has(@x + k, @y + row)
      }
    }
  }

  (first, last): (u32, u32) = if is_start { (0, 0) } else { (1, untouched - 1) }
  var cells: Rows = [0; tile_height], earliest = untouched, latest: u32 = 0
  for row in 0..tile_height {
    invariant every done in 0..row { has_cells(cells[done], canvas, @x, @y + done, is_start) }

    cells[row] = @cells_where(row, step => (step >= first) & (step <= last))
  }

  for at, step in @steps {
    invariant every done in @steps[..at] {
      if first <= done <= last { earliest <= done <= latest }
    }

    is_in_patch = (step >= first) & (step <= last)
    earliest = min(earliest, if is_in_patch { step } else { untouched })
    latest = max(latest, if is_in_patch { step } else { 0 })
  }

  low = try cells.find_where(word => word != 0)
  high = try cells.find_last_where(word => word != 0)
  depth = (latest - earliest).bit_width()
  patch = Patch { x: @x, y: @y + i32(low), earliest, height: u8(high + 1 - low), depth: u8(depth) }
  spec start = words.size
  words.extend(cells[low..=high])
  for plane in 1..depth + 1 {
    invariant (old words).is_prefix_of(words) and words.size == start + slot(plane, 0, patch.height)

    for row in 0..Int(patch.height) {
      invariant has_words(words, start, words.size, patch, canvas, is_start)

      // This wraps only for cells that the patch doesn't have, whose bits are never looked at.
      word = @cells_where(low + row, step => ((step -% earliest) >> (depth - plane)) & 1 == 1)
      words.push(word)
    }
  }

  patch
}

// One of the earliest cells that isn't free, when the move's origin is at (x, y). Cells that are
// first touched after `last_step` don't count.
pub simd fn Timeline.first_hit(
  self,
  grid: Grid,
  x: Coordinate,
  y: Coordinate,
  last_step: StepNumber = untouched - 1,
) -> Hit? {
  claim never panics
  claim (result is none) == is_free_before(last_step + 1, @drawn, grid, x, y)
  claim if result is some(hit) { is_hit(hit, @drawn, grid, x, y) and hit.step <= last_step }
  claim if result is some(hit) { is_free_before(hit.step, @drawn, grid, x, y) }

  var at: Size = 0
  for index, patch in @patches[..@start_count] {
    invariant at == size_of(@patches[..index])
    invariant every done in @patches[..index] { done.is_free_before(1, @drawn, true, grid, x, y) }

    proof one_more_patch(@patches, index)
    proof slicing_keeps_a_patch(@words, at, patch, @drawn, true)
    met = patch.closed_cells(@words[at..], grid, x, y)
    prove patch.has_closed(met, @drawn, true, grid, x, y)
    if used_rows(met) != 0 { return Hit { cell: patch.first_cell(met, x, y), step: 0 } }
    at += patch.size()
  }

  // The rest is seldom in the cache, so its lines are fetched together and not one after another.
  for line in 0..12 { @words.prefetch(at + line * tile_height) }

  var first: Hit? = none, limit = last_step + 1
  for later, patch in @patches[@start_count..] {
    spec index = @start_count + later

    invariant at == size_of(@patches[..index])
    invariant if first is some(hit) {
      is_hit(hit, @drawn, grid, x, y) and hit.step == limit <= last_step
    } else {
      limit == last_step + 1
    }

    invariant every done in @patches[@start_count..index] {
      done.is_free_before(limit, @drawn, false, grid, x, y)
    }

    proof one_more_patch(@patches, index)
    proof slicing_keeps_a_patch(@words, at, patch, @drawn, false)
    words = @words[at..]
    at += patch.size()
    if limit <= patch.earliest { continue }
    var met = patch.closed_cells(words, grid, x, y)
    prove patch.has_closed(met, @drawn, false, grid, x, y)
    if used_rows(met) == 0 { continue }
    step = patch.keep_earliest(edit met, words, @drawn)
    prove patch.is_free_before(step, @drawn, false, grid, x, y)
    if limit <= step { continue }
    first = Hit { cell: patch.first_cell(met, x, y), step }
    limit = step
  }

  proof patches_leave_nothing_out(self, limit, grid, x, y)
  first
}

// Whether a hit's cell was drawn in its step, and isn't free.
pub spec fn is_hit(hit: Hit, canvas: Canvas, grid: Grid, x: Int, y: Int) -> Bool {
  hit.step != untouched
    and hit.step == canvas.step(hit.cell.x - x, hit.cell.y - y)
    and not grid.is_free(hit.cell.x, hit.cell.y)
}

// Whether each cell that was drawn before a step is on the map and free.
pub spec fn is_free_before(step: Int, canvas: Canvas, grid: Grid, x: Int, y: Int) -> Bool {
  every column: Offset {
    every row: Offset {
      if canvas.step(column, row) < step { grid.is_free(x + column, y + row) }
    }
  }
}

// The patch's cells that aren't free.
inline fn Patch.closed_cells(self, words: [u16], grid: Grid, x: Coordinate, y: Coordinate) -> Rows {
  claim every row in 0..tile_height {
    every k in 0..tile_width {
      has_bit(result[row], k)
        == (row < @height
          and has_bit(words.get(row) else 0, k)
          and not grid.is_free(x + @x + k, y + @y + row))
    }
  }

  cells = words[..tile_height]
  var met = grid.closed_tile(x + @x, y + @y)
  for k in 0..tile_height {
    met[k] &= if u16(k) < u16(@height) { cells[k] } else { 0 }
  }

  met
}

// Narrows some cells to the earliest of them, and returns their step. From the top bit down, the
// cells that have a 0 are earlier than those that have a 1, if there are any.
inline fn Patch.keep_earliest(
  self,
  edit met: Rows,
  words: [u16],
  canvas: ProofOnly<Canvas>,
) -> Int {
  spec is_valid = has_patch(words, 0, self, canvas, false) and @has_only_own(old met, canvas)
  claim has_any(met) == has_any(old met)
  claim if is_valid {
    every row in 0..tile_height {
      every k in 0..tile_width {
        step = canvas.step(@x + k, @y + row)
        has_bit(met[row], k) == (has_bit((old met)[row], k) and step == result)
          and if has_bit((old met)[row], k) { step >= result }
      }
    }
  }

  proof unfold has_patch(words, 0, self, canvas, false)
  var delay = 0

  // Comparing rows is slow, so each row first finds its own earliest, for as many bits as a u16
  // holds.
  var start = 0
  while start < Int(@depth) {
    invariant 0 <= start <= @depth and 0 <= delay < 1 << start and has_any(met) == has_any(old met)
    invariant every row in 0..tile_height {
      if is_valid {
        @has_least(met[row], (old met)[row], delay, canvas, row, start)
      }
    }

    count = min(Int(@depth) - start, 16)
    var delays: Rows = [0; tile_height]
    spec before = met
    spec var base = delay
    spec var unit = 1
    for index in start..start + count {
      invariant unit == 1 << (index - start) and base == delay << (index - start)
      invariant every row in 0..tile_height {
        (met[row] == 0) == (before[row] == 0)
          and delays[row] < unit
          and (met[row] != 0 or delays[row] == unit - 1)
      }

      invariant every row in 0..tile_height {
        if is_valid {
          @has_least(met[row], (old met)[row], base + delays[row], canvas, row, index)
        }
      }

      plane = words[(1 + index) * Int(@height)..][..tile_height]
      prove unit <= 1 << 15
      prove slot(1 + index, 0, @height) == (1 + index) * @height
      prove every row in 0..Int(@height) {
        if is_valid { has_digits(plane[row], self, canvas, row, 1 + index) }
      } by {
        prove slot(1 + index, row, @height) < @word_count()
      }

      spec (was_met, were_delays) = (met, delays)
      narrow_rows(edit met, edit delays, plane)
      prove every row in 0..tile_height {
        if is_valid {
          @has_least(met[row], (old met)[row], 2 * base + delays[row], canvas, row, index + 1)
        }
      } by {
        one_more_digit(
          self,
          was_met[row],
          (old met)[row],
          base + were_delays[row],
          plane[row],
          canvas,
          row,
          index,
        )
      }

      spec base *= 2
      spec unit *= 2
    }

    // An empty row's delay is all ones, so it's never less than another's.
    least = keep_least(edit met, delays)
    delay = (delay << count) + least
    start += count
  }

  delay + @earliest
}

// Keeps each row's cells that have a 0 in a plane, if it has any. If not, its delay gains a 1.
inline fn narrow_rows(edit met: Rows, edit delays: Rows, plane: [u16]) {
  require plane.size == tile_height
  claim every k in 0..tile_height {
    early = (old met)[k] & ~plane[k]
    met[k] == (if early == 0 { (old met)[k] } else { early })
      and if (old delays)[k] < 1 << 15 { delays[k] == 2 * (old delays)[k] + Int(early == 0) }
  }

  for k in 0..tile_height {
    early = met[k] & ~plane[k]
    met[k] = if early == 0 { met[k] } else { early }
    delays[k] = (delays[k] <<% 1) | u16(early == 0)
  }
}

// Keeps the rows that have the least delay, and returns that.
inline fn keep_least(edit met: Rows, delays: Rows) -> u16 {
  claim any delay in delays { delay == result }
  claim every k in 0..tile_height {
    result <= delays[k] and met[k] == if delays[k] == result { (old met)[k] } else { 0 }
  }

  var least = u16.max_value()
  for k in 0..tile_height { least = min(least, delays[k]) }
  for k in 0..tile_height {
    met[k] = if delays[k] == least { met[k] } else { 0 }
  }

  least
}

inline fn used_rows(rows: Rows) -> u32 {
  claim every k in 0..tile_height { has_bit32(result, k) == (rows[k] != 0) }
  claim (result != 0) == has_any(rows)

  masks.bitmask_x32(k => rows[k] != 0)
}

// The first of some of the patch's cells, by row and then from left to right.
inline fn Patch.first_cell(self, cells: Rows, x: Coordinate, y: Coordinate) -> Cell {
  spec k = result.x - x - @x
  spec line = result.y - y - @y
  claim if has_any(cells) {
    0 <= line < tile_height and 0 <= k < tile_width and has_bit(cells[line], k)
  }

  row = used_rows(cells).trailing_zeros()
  Cell { x: x + @x + cells[row].trailing_zeros(), y: y + @y + row }
}
