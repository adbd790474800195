// Random robots, moves and maps, whose answers are compared with the slow geometry or each other.

import random
import sweeps { Block, Cell, Grid, Move, Outline, Stop, end_of_step, prepare }
import ./helpers { is_near }
import ./scene { Awkward, Scene }
import /src/plain { any_moment, any_move, any_polygon, comes_near }
import /src/steps { Moment }

// This asks only about the outlines and the map, and knows nothing of masks.
test "a robot that does as it's told hits nothing, and isn't stopped for nothing" (seed: u64) {
  set_time_limit(120s)
  var rng = random.new(seed), map = Grid(70, 16, :free)
  polygons = [any_polygon(edit rng, 2.0), any_polygon(edit rng, 3.0)]
  move = any_move(edit rng, 3.0)
  sweep = prepare(polygons.map(polygon => Outline(polygon)), [move], 1.0)[0]
  for _ in 0..12 {
    map.set(rng.below(70), rng.below(16), if rng.chance(0.5) { :blocked } else { :unknown })
  }

  for _ in 0..6 {
    (x, y) = (rng.below(70), 3 + rng.below(10))
    var clear_until: F64? = F64(move.legs.size)
    if sweep.first_block(map, x, y) is some(Block { cell, last_clear, part }) {
      expect part == :robot
      expect map.get(cell.x, cell.y) != :free
      clear_until = last_clear.map(stop => F64(stop.leg) + stop.fraction)
      expect polygons.any(polygon => {
        comes_near(polygon, move, cell.x - x, cell.y - y, 0.02, F64(move.legs.size))
          and comes_near(polygon, move, cell.x - x, cell.y - y, 0.52, clear_until else 0.0)
      })
    }

    // The robot can't leave the map without touching the ring of cells around it.
    until = clear_until else continue
    for row in -1..=16 {
      for column in max(x - 20, -1)..=min(x + 20, 70) {
        if map.get(column, row) == :free { continue }
        expect not polygons.any(
          polygon => comes_near(polygon, move, column - x, row - y, 0.0, until)
        )
      }
    }
  }
}

fn any_cell_size(edit rng: random.Rng) -> F64 {
  [1e-300, 0.001, 0.05, 0.3, 25.0, 1e300][rng.below(6)]
}

test "an awkward move stops short of each post that it would touch, in any unit" (seed: u64) {
  set_time_limit(120s)
  var rng = random.new(seed)
  cell_size = any_cell_size(edit rng)
  Scene(each(Awkward.all), edit rng).expect_right_about_each_post(cell_size)
}

test "an awkward move with a load stops short of each post, and names a part that reaches it" (
  seed: u64,
) {
  set_time_limit(120s)
  var rng = random.new(seed)
  cell_size = any_cell_size(edit rng)
  Scene.loaded(each(Awkward.all), edit rng).expect_right_about_each_post(cell_size)
}

test "what's left of an awkward move stops short of each post in its way, and no other" (
  seed: u64,
) {
  set_time_limit(120s)
  var rng = random.new(seed)
  (cell_size, kind) = (any_cell_size(edit rng), each(Awkward.all))
  scene = if rng.chance(0.5) { Scene(kind, edit rng) } else { Scene.loaded(kind, edit rng) }
  if scene.move.legs.is_empty() { return }
  (leg, fraction) = any_moment(edit rng, scene.move)
  Scene { ..scene, from: Moment { leg, fraction } }.expect_right_about_each_post(cell_size)
}

test "among many posts, the load is named only if the robot meets none in that step" (seed: u64) {
  set_time_limit(120s)
  var rng = random.new(seed), scene = Scene.loaded(:nested, edit rng)
  if scene.move.legs.is_empty() { return }
  (leg, fraction) = any_moment(edit rng, scene.move)
  scene.from = each(none, some(Moment { leg, fraction }))
  sweep = scene.sweep(1.0)
  for _ in 0..10 {
    posts = sweep.cells().filter(_ => rng.chance(0.15))
    var map = Grid(100, 100, :free)
    for post in posts { map.set(50 + post.x, 50 + post.y, :blocked) }
    Block { cell, last_clear, part } = sweep.first_block(map, 50, 50) else continue
    until = last_clear.map(stop => end_of_step(sweep, stop)) else scene.since()
    expect scene.reaches(part, Cell { x: cell.x - 50, y: cell.y - 50 }, 0.02, until)
    expect part == :robot or not posts.any(post => scene.reaches(:robot, post, 0.0, until))
  }
}

test "a robot that's cut at each stop in turn is clear there, and never goes back" (seed: u64) {
  var rng = random.new(seed)
  whole = Scene.loaded(each(Awkward.nested, Awkward.spinning), edit rng).sweep(1.0)
  var rest = whole
  for _ in 0..10 {
    post = rng.choice(rest.cells()) else panic("a mask has a cell")
    var map = Grid(100, 100, :free)
    map.set(50 + post.x, 50 + post.y, :blocked)
    Stop { leg, fraction, .. } = rest.first_block(map, 50, 50)?.last_clear else continue
    rest = rest.remainder(leg, fraction)
    expect rest.first_block(map, 50, 50) is not some(Block { last_clear: none, .. })
    expect rest.cells() == whole.remainder(leg, fraction).cells()
  }
}

test "a move that starts from a stop is clear there, and carries on to the same end" (seed: u64) {
  var rng = random.new(seed)
  scene = Scene.loaded(:nested, edit rng)
  sweep = scene.sweep(1.0)
  for _ in 0..10 {
    post = rng.choice(sweep.cells()) else panic("a mask has a cell")
    var map = Grid(100, 100, :free)
    map.set(50 + post.x, 50 + post.y, :blocked)
    Stop { leg, fraction, pose } = sweep.first_block(map, 50, 50)?.last_clear else continue
    expect Scene { ..scene, move: Move { start: pose } }.sweep(1.0).is_clear(map, 50, 50)

    var rest = Move { start: pose, legs: copy scene.move.legs[leg..] }
    rest.legs[0] = rest.legs[0].part(1.0 - fraction)
    expect is_near(rest.end(), scene.move.end())
  }
}
