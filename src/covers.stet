// Finds the edges that are hidden inside another outline, which needn't be drawn.
//
// Lengths here are in cells.

import ./motion { Point }
import ./outline { Edge, Extent, edges_of }
import ./steps { max_travel }

// An edge that's this far inside an outline is hidden. All that it would draw in a step was under
// that outline when the step began, and so has been drawn already.
const hidden_depth = max_travel + 0.01

// In a deep pile of outlines, it's quicker to draw an edge than to try them all. Drawing one that's
// hidden changes nothing.
const max_tries = 256

// The outlines that are large enough to hide an edge, as a tree. A group of them is listed with its
// largest first, and then the others as two groups that lie side by side.
pub type Covers { tree: List<Cover> }

// An outline, and the group that it's the first of.
data Cover { rim: List<Edge>, extent: Extent, group_extent: Extent, group_size: Size }

pub fn Covers.new(polygons: [List<Point>]) -> Covers {
  var tree = List<Cover>()
  for polygon in polygons {
    extent = Extent(polygon)
    if min(extent.width(), extent.height()) > 2.0 * hidden_depth {
      tree.push(Cover { rim: edges_of(polygon), extent, group_extent: extent, group_size: 1 })
    }
  }

  arrange(edit tree)
  Covers { tree }
}

fn arrange(edit group: [Cover]) {
  claim terminates

  largest = group.find_max_by(cover => cover.extent.width() * cover.extent.height()) else return
  group.swap(0, largest)
  var around = group[0].extent
  for cover in group { around = around.union(cover.extent) }
  (group[0].group_extent, group[0].group_size) = (around, group.size)

  edit others = group[1..]
  is_wide = around.width() > around.height()
  others.sort_by(cover => if is_wide { cover.extent.low.x } else { cover.extent.low.y })
  half = others.size / 2
  for (start, end) in [(0, half), (half, others.size)] {
    // allow(deep-input): each level has at most half as many covers as the one before.
    arrange(edit others[start..end])
  }
}

// True only if the edge is well inside one of the outlines.
pub fn Covers.hide(self, edge: Edge) -> Bool {
  var at = 0
  for _ in 0..max_tries {
    cover = @tree.get(at) else break
    if not (is_deep_within(edge.from, cover.group_extent)
        and is_deep_within(edge.to, cover.group_extent)) {
      at += cover.group_size
    } else if is_deep_inside(edge.from, cover.rim) and is_deep_inside(edge.to, cover.rim) {
      return true
    } else {
      at += 1
    }
  }

  false
}

fn is_deep_within(point: Point, extent: Extent) -> Bool {
  extent.low.x + hidden_depth < point.x < extent.high.x - hidden_depth
    and extent.low.y + hidden_depth < point.y < extent.high.y - hidden_depth
}

// Whether a point is well to the same side of all of a polygon's edges. If two points are, then so
// is the line between them, even in a concave polygon.
fn is_deep_inside(point: Point, rim: [Edge]) -> Bool {
  var side = 0.0
  for Edge { from, to } in rim {
    if from == to { continue }
    (along_x, along_y) = (to.x - from.x, to.y - from.y)
    depth = (along_x * (point.y - from.y) - along_y * (point.x - from.x)) / along_x.hypot(along_y)
    if not (depth.abs() > hidden_depth and depth * side >= 0.0) { return false }
    side = depth
  }

  side != 0.0
}
