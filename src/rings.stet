// A ring is a closed loop of points. Its first point isn't repeated at its end.

import ./network { Point }

// Returns the area inside a ring, which is negative if the ring runs clockwise.
pub fn signed_area(ring: [Point]) -> F64 {
  // Measuring from one of its points keeps the digits of a small ring that's far from the origin.
  // It's the point with the smallest coordinates, since the tip of a long miter would lose them.
  anchor = ring.min_by(point => point.max_abs_component()) else return 0.0
  var twice = 0.0, previous = ring[ring.size - 1] - anchor
  for point in ring {
    twice += previous.cross(point - anchor)
    previous = point - anchor
  }

  twice / 2.0
}

pub fn edges_of(ring: [Point]) -> List<(Point, Point)> {
  List.filled_by(ring.size, at => (ring[at], ring[(at + 1) % ring.size]))
}

// Only `==` matches 0 with -0, and only `identical` matches a NaN with itself.
pub spec fn are_same(a: Point, b: Point) -> Bool { a == b or identical(a, b) }

pub spec fn has_corner(ring: [Point], point: Point) -> Bool {
  any corner in ring { are_same(corner, point) }
}

// Each of the points is a copy of one of the originals.
pub spec fn are_from(points: [Point], originals: [Point]) -> Bool {
  every point in points {
    any original in originals { identical(point, original) }
  }
}

// Returns the ring without its edges of no length.
pub fn without_repeats(ring: [Point]) -> List<Point> {
  claim every point in ring { has_corner(result, point) }
  claim are_from(result, ring)

  var kept = List<Point>()
  for point in ring {
    if kept.last() != point { kept.push(point) }
  }

  if kept.size > 1 and kept.last() == kept[0] { _ = kept.pop() }
  kept
}

// Makes each run of neighbors that differ only by rounding exactly equal. `tolerance` says how near
// the point at a position has to be to the one before it.
pub fn weld(edit ring: [Point], tolerance: fn(Size) -> F64) {
  claim ring.size == (old ring).size and are_from(ring, old ring)

  for at in 1..ring.size {
    if are_near(ring[at], ring[at - 1], tolerance(at)) { ring[at] = ring[at - 1] }
  }

  // The last run may continue into the first.
  last = ring.last() else return
  if not are_near(last, ring[0], tolerance(0)) { return }
  for at in reverse 1..ring.size {
    if ring[at] != last { break }
    ring[at] = ring[0]
  }
}

fn are_near(a: Point, b: Point, tolerance: F64) -> Bool { (a - b).max_abs_component() <= tolerance }

// Whether `middle` is on the straight line from `from` to `to`, and isn't at either end.
pub fn is_between(from: Point, middle: Point, to: Point, tolerance: F64) -> Bool {
  (middle - from).dot(to - middle) > 0.0
    and (to - from).cross(middle - from).abs() <= tolerance * (to - from).length()
}

// Puts the end of an edge that's nearer to the origin first. Measuring from the tip of a long miter
// would lose the digits that matter.
pub fn near_first(a: Point, b: Point) -> (Point, Point) {
  if a.max_abs_component() <= b.max_abs_component() { (a, b) } else { (b, a) }
}

// Returns how far a point is from the edge between two others.
pub fn distance_to(from: Point, to: Point, point: Point) -> F64 {
  (near, far) = near_first(from - point, to - point)
  span = far - near
  if near.dot(span) >= 0.0 { near.length() } else { near.cross(span).abs() / span.length() }
}

// Returns the points at which a path from `from` to `to` really turns. It leaves out repeats,
// spurs, and points where the path runs straight on.
pub fn turns_between(from: Point, points: [Point], to: Point, tolerance: F64) -> List<Point> {
  claim never panics
  claim are_from(result, points)

  var turns = List<Point>()
  for at in 0..=points.size {
    point = points.get(at) else to
    while turns.last() is some(last)
        and is_flat(turns.get(turns.size - 2) else from, last, point, tolerance) {
      _ = turns.pop()
    }

    if at < points.size { turns.push(point) }
  }

  turns
}

// Whether a triangle is no thicker than `tolerance`.
fn is_flat(a: Point, b: Point, c: Point, tolerance: F64) -> Bool {
  min(distance_to(a, b, c), min(distance_to(b, c, a), distance_to(c, a, b))) <= tolerance
}
