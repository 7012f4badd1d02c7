// Finds out whether an edge is hidden by polygons that may overlap.

import ./bounds { Shape, Tree, bounds_of }
import ./network { Point }
import ./rings { edges_of }

type DepthChange = Int where -1 <= it <= 1

pub type Mask { shapes: List<Shape>, tree: Tree } where tree.count == shapes.size

// The polygons run counterclockwise, and any holes in them clockwise. Searches are quick if
// neighbors in the list are near each other.
pub fn Mask.new(polygons: [List<Point>]) -> Mask {
  Mask {
    shapes: polygons.map(polygon => Shape(polygon)),
    tree: Tree(polygons.map(polygon => bounds_of(polygon))),
  }
}

// Whether the polygons hide what's just to the right of an edge, all the way along it. Gaps that
// add up to no more than `tolerance` don't count.
pub fn Mask.hides(self, from: Point, to: Point, tolerance: F64) -> Bool {
  (to - from).length() - @hidden_length(from, to, tolerance) <= tolerance
}

// Whether they hide more of it than `tolerance`.
pub fn Mask.hides_some(self, from: Point, to: Point, tolerance: F64) -> Bool {
  @hidden_length(from, to, tolerance) > tolerance
}

fn Mask.hidden_length(self, from: Point, to: Point, tolerance: F64) -> F64 {
  length = (to - from).length()
  direction = (to - from) / length

  // Where the line that's `tolerance` to the right of the edge goes into or out of a polygon.
  var crossings = List<(F64, DepthChange)>()
  area = bounds_of([from, to], 2.0 * tolerance)
  for at in @tree.items_in(area) {
    ring = @shapes[at].near(area).map(corner => Point {
      x: direction.dot(corner - from),
      y: direction.cross(corner - from) + tolerance,
    })

    for (start, end) in edges_of(ring) {
      if start.y > 0.0 >= end.y { crossings.push((crossing_span(start, end, tolerance).0, 1)) }
      if end.y > 0.0 >= start.y { crossings.push((crossing_span(end, start, tolerance).1, -1)) }
    }
  }

  crossings.sort_by(((distance, _)) => distance)
  var depth = 0, entered = 0.0, hidden = 0.0
  for (distance, change) in crossings {
    if depth == 0 { entered = distance.clamp(0.0, length) }
    depth += change
    if depth == 0 and change < 0 { hidden += distance.clamp(0.0, length) - entered }
  }

  hidden
}

// Returns the least and the greatest x at which an edge is within rounding of the x axis. At a
// grazing angle, rounding could otherwise open a long gap between two polygons that touch.
fn crossing_span(above: Point, below: Point, tolerance: F64) -> (F64, F64) {
  (a, b) = (x_at(above, below, tolerance / 10.0), x_at(above, below, -tolerance / 10.0))
  (min(a, b), max(a, b))
}

fn x_at(above: Point, below: Point, y: F64) -> F64 {
  above.x + (below.x - above.x) * ((above.y - y) / (above.y - below.y)).clamp(0.0, 1.0)
}
