// Finds out whether an edge is hidden by polygons that may overlap.

import ./network { Point }
import ./rings { edges_of }

type DepthChange = Int where -1 <= it <= 1

data Bounds { low: Point, high: Point }

fn Bounds.union(self, other: Bounds) -> Bounds {
  Bounds { low: @low.min(other.low), high: @high.max(other.high) }
}

fn Bounds.meets(self, other: Bounds) -> Bool {
  @low.x <= other.high.x
    and other.low.x <= @high.x
    and @low.y <= other.high.y
    and other.low.y <= @high.y
}

fn bounds_of(points: [Point], margin: F64) -> Bounds {
  far = Point { x: F64.infinity(), y: F64.infinity() }
  var low = far, high = -far
  for point in points { (low, high) = (low.min(point), high.max(point)) }
  Bounds { low: low.map(it => it - margin), high: high.map(it => it + margin) }
}

// `bounds` is a binary tree. Its root is at 1, the children of n are at 2n and 2n + 1, and the
// second half of the list has the polygons' own bounds.
pub type Cover { polygons: List<List<Point>>, bounds: List<Bounds> }
  where bounds.size == 2 * polygons.size

// The polygons run counterclockwise. Searches are quick if neighbors in the list are near each
// other.
pub fn Cover.new(take polygons: List<List<Point>>) -> Cover {
  count = polygons.size
  var bounds = List.filled(2 * count, bounds_of([], 0.0))
  for at, polygon in polygons { bounds[count + at] = bounds_of(polygon, 0.0) }
  for at in reverse 1..count { bounds[at] = bounds[2 * at].union(bounds[2 * at + 1]) }
  Cover { polygons, bounds }
}

// Whether the polygons cover what's just to the right of an edge, all the way along it. Gaps that
// add up to no more than `tolerance` don't count.
pub fn Cover.hides(self, from: Point, to: Point, tolerance: F64) -> Bool {
  (to - from).length() - @hidden_length(from, to, tolerance) <= tolerance
}

// Whether they cover more of it than `tolerance`.
pub fn Cover.hides_some(self, from: Point, to: Point, tolerance: F64) -> Bool {
  @hidden_length(from, to, tolerance) > tolerance
}

fn Cover.hidden_length(self, from: Point, to: Point, tolerance: F64) -> F64 {
  length = (to - from).length()
  direction = (to - from) / length

  // Where the line that's `tolerance` to the right of the edge goes into or out of a polygon.
  var crossings = List<(F64, DepthChange)>()
  for at in @polygons_in(bounds_of([from, to], 2.0 * tolerance)) {
    ring = @polygons[at].map(corner => Point {
      x: direction.dot(corner - from),
      y: direction.cross(corner - from) + tolerance,
    })

    for (start, end) in edges_of(ring) {
      if start.y > 0.0 >= end.y { crossings.push((crossing_span(start, end, tolerance).0, 1)) }
      if end.y > 0.0 >= start.y { crossings.push((crossing_span(end, start, tolerance).1, -1)) }
    }
  }

  crossings.sort_by(((distance, _)) => distance)
  var depth = 0, entered = 0.0, hidden = 0.0
  for (distance, change) in crossings {
    if depth == 0 { entered = distance.clamp(0.0, length) }
    depth += change
    if depth == 0 and change < 0 { hidden += distance.clamp(0.0, length) - entered }
  }

  hidden
}

// Returns the least and the greatest x at which an edge is within rounding of the x axis. At a
// grazing angle, rounding could otherwise open a long gap between two polygons that touch.
fn crossing_span(above: Point, below: Point, tolerance: F64) -> (F64, F64) {
  (a, b) = (x_at(above, below, tolerance / 10.0), x_at(above, below, -tolerance / 10.0))
  (min(a, b), max(a, b))
}

fn x_at(above: Point, below: Point, y: F64) -> F64 {
  above.x + (below.x - above.x) * ((above.y - y) / (above.y - below.y)).clamp(0.0, 1.0)
}

// Returns the positions of the polygons whose bounds meet `area`.
fn Cover.polygons_in(self, area: Bounds) -> List<Size> {
  claim never panics
  claim every at in result { at < @polygons.size }

  count = @polygons.size
  var found = List<Size>(), waiting = List<Size>()
  if count > 0 { waiting.push(1) }
  while waiting.pop() is some(at) {
    if not @bounds[at].meets(area) { continue }
    if at >= count { found.push(at - count) } else { waiting.extend([2 * at, 2 * at + 1]) }
  }

  found
}
