import random
import ./outline { Outline }
import ./plain { any_polygon, points }

test "the tree hides the same edges as trying every outline does" (seed: u64) {
  var rng = random.new(seed)
  polygons = List.filled_by(rng.below(80), _ => {
    (x, y, size) = (40.0 * rng.float(), 40.0 * rng.float(), 1.0 + 14.0 * rng.float())
    any_polygon(edit rng, size).map(corner => Point { x: corner.x + x, y: corner.y + y })
  })

  (covers, rims) = (Covers(polygons), polygons.map(polygon => edges_of(polygon)))
  for edge in rims.flatten() {
    expect covers.hide(edge)
      == rims.any(rim => is_deep_inside(edge.from, rim) and is_deep_inside(edge.to, rim))
  }
}

test "each of thousands of tiles is found to hide its own center" {
  centers = List.filled_by(3000, at => Point { x: 2.0 * F64(at % 50), y: 2.0 * F64(at / 50) })
  covers = Covers(centers.map(center => Outline.rectangle(2.0, 2.0, center).corners))
  expect centers.all(center => covers.hide(Edge { from: center, to: center }))
}

// They're refused as out of reach, but only once a move is divided into steps.
test "outlines that are infinitely many cells across hide nothing" {
  far = F64.infinity()
  covers = Covers(List.filled(5, points([(-far, -far), (far, -far), (0.0, far)])))
  expect not covers.hide(Edge { from: Point { x: 0.0, y: 0.0 }, to: Point { x: 1.0, y: 0.0 } })
}
