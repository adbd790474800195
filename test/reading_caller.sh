#!/bin/sh
# A caller that reads its map, move and placement from a file gives the compiler no constants to
# work with. The package's code that's inlined there has to check with no warning even so.
set -eu
package=$PWD
program=$(mktemp -d)
trap 'rm -rf "$program"' EXIT
cd "$program"

stet new . tool empty
stet add "$package" robots/sweeps
cat > src/main.stet <<'STET'
import io
import robots/sweeps { Coordinate, Grid, Leg, Move, Outline, Side }

data BadFile {}

fn main() {
  numbers = io.read_text("scene.txt").words().filter_map(word => word.to_int())
  [width, height, x, y, forward] = numbers else fail BadFile {}
  (some(across), some(up)) = (Side.of(width), Side.of(height)) else fail BadFile {}
  map = Grid(across, up, :free)
  moves = [Move { legs: [Leg { forward: F64(forward) }] }]
  for sweep in sweeps.prepare([Outline.rectangle(8.0, 6.0)], moves, cell_size: 1.0) {
    Console.print("{sweep.is_clear(map, x, y)}")
    (some(near_x), some(near_y)) = (Coordinate.of(x), Coordinate.of(y)) else fail BadFile {}
    Console.print("{sweep.first_block(map, near_x, near_y) is none}")
  }
}
STET

stet needs src/main.stet --fix
stet check -v > checked 2>&1 || { cat checked; exit 1; }
if grep warning checked; then exit 1; fi
