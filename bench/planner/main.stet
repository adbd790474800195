// Times a lattice planner's work in a warehouse of 200 by 100 meters, with cells of 5 centimeters.
//
// With the argument `across`, the racks run the other way. With `littered`, stray cells are strewn
// over the floor, so that little of it is plainly open.

import math { pi, tau }
import random
import sweeps { Block, Floor, Grid, Leg, Move, Outline, Point, Pose, Sweep }

const cell_size = 0.05
const width = 4000
const height = 2000
const headings = 32

const kinds = [
  Leg { forward: 0.25 },
  Leg { forward: 1.0 },
  Leg { forward: 2.0 },
  Leg { forward: -0.5 },
  Leg { left: 0.5 },
  Leg { forward: 1.0, turn: tau / 32.0 },
  Leg { forward: 1.0, turn: -tau / 32.0 },
  Leg { forward: 1.5, turn: tau / 8.0 },
  Leg { turn: pi / 2.0 },
  Leg { turn: -pi / 2.0 },
]

// A rack is 20 meters long and one pallet deep, and each aisle is 4 meters wide.
const rack_length = 400
const rack_depth = 24
const aisle = 80

data Rack { x: Int, y: Int }

type Warehouse { map: Grid, racks: List<Rack>, is_across: Bool }

fn Warehouse.new(edit rng: random.Rng, is_across: Bool, strays: Int) -> Warehouse {
  var warehouse = Warehouse { map: Grid(width, height, :free), racks: [], is_across }
  (along, across) = if is_across { (height, width) } else { (width, height) }
  for y in aisle + 3..across - aisle by rack_depth + aisle {
    for x in aisle + 3..along - rack_length by rack_length + aisle {
      warehouse.racks.push(Rack { x, y })
      warehouse.fill(x, y, rack_length, rack_depth, :blocked)
    }
  }

  for _ in 0..300 {
    warehouse.map.fill(rng.below(width - 20), rng.below(height - 20), 20, 20, :unknown)
  }

  for _ in 0..strays {
    warehouse.map.set(rng.below(width), rng.below(height), :unknown)
  }

  warehouse
}

// Here x runs along the racks.
fn Warehouse.fill(edit self, x: Int, y: Int, length: Int, depth: Int, floor: Floor) {
  if @is_across {
    @map.fill(y, x, depth, length, floor)
  } else {
    @map.fill(x, y, length, depth, floor)
  }
}

// Puts a pallet somewhere in a rack, or takes one out.
fn Warehouse.move_pallet(edit self, edit rng: random.Rng) {
  rack = @racks[rng.below(@racks.size)]
  floor: Floor = if rng.chance(0.7) { :blocked } else { :free }
  @fill(rack.x + rng.below(rack_length - 20), rack.y, 20, rack_depth, floor)
}

fn prepare_all() -> List<List<Sweep>> {
  robot = Outline(List.filled_by(24, corner => {
    angle = tau * F64(corner) / 24.0
    Point { x: 0.45 * angle.cos(), y: 0.45 * angle.sin() }
  }))

  moves = List.filled_by(headings * kinds.size, index => Move {
    start: Pose { heading: tau * F64(index / kinds.size) / F64(headings) },
    legs: [kinds[index % kinds.size]],
  })

  [
    sweeps.prepare([robot], moves, cell_size),
    sweeps.prepare([robot, Outline.rectangle(1.2, 1.0)], moves, cell_size),
    sweeps.prepare([robot, Outline.rectangle(2.4, 0.7)], moves, cell_size),
  ]
}

// The digest depends on all of each answer, so two builds can be compared by what they print.
type Tally { clear: Int = 0, blocked: Int = 0, digest: u64 = 0 }

fn Tally.add(edit self, block: Block) {
  @digest = @digest *% 31 +% u64.wrap(block.cell.y * width + block.cell.x)
  if block.last_clear is some(stop) {
    @digest +%= (stop.fraction + stop.pose.x + stop.pose.y + stop.pose.heading).bits()
  }
}

fn search(map: Grid, prepared: [Sweep], edit rng: random.Rng, edit tally: Tally) {
  var x = rng.below(width), y = rng.below(height)
  for _ in 0..5000 {
    x = (x + rng.below(41) - 20).clamp(0, width - 1)
    y = (y + rng.below(41) - 20).clamp(0, height - 1)
    for sweep in prepared.chunk(rng.below(headings), kinds.size) {
      if sweep.is_clear(map, x, y) {
        tally.clear += 1
      } else {
        tally.blocked += 1
        if tally.blocked % 10 == 0 {
          tally.add(sweep.first_block(map, x, y) else panic("it's blocked"))
        }
      }
    }
  }
}

fn main() {
  var rng = random.new(1), tally = Tally {}
  options = Env.args().map(arg => "{arg}")
  strays = if options.has("littered") { 3000 } else { 0 }
  var warehouse = Warehouse(edit rng, options.has("across"), strays)

  start = Clock.monotonic()
  sets = prepare_all()
  prepared_at = Clock.monotonic()
  for _ in 0..1000 {
    for _ in 0..20 { warehouse.move_pallet(edit rng) }
    search(warehouse.map, sets[rng.below(sets.size)], edit rng, edit tally)
  }

  Console.print("{tally.clear.with_commas()} clear, {tally.blocked.with_commas()} blocked")
  Console.print("digest {tally.digest}")
  Log.line("prepared in {(prepared_at - start).ms()} ms")
  Log.line("searched in {(Clock.monotonic() - prepared_at).ms()} ms")
}
