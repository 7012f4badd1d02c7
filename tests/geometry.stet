// Plain geometry for the tests and the scripts. It works nothing out with the package's own, so
// that one slip can't change both.

import math { tau }
import random { Rng }
import thicken { Outline, Point, point }

pub fn points(pairs: [(F64, F64)]) -> List<Point> { pairs.map(((x, y)) => point(x, y)) }

pub fn heading(angle: F64) -> Point { point(angle.cos(), angle.sin()) }

// Returns a rectangle, counterclockwise.
pub fn box(left: F64, bottom: F64, right: F64, top: F64) -> List<Point> {
  points([(left, bottom), (right, bottom), (right, top), (left, top)])
}

pub fn edges_of(polygon: [Point]) -> List<(Point, Point)> {
  List.filled_by(polygon.size, at => (polygon[at], polygon[(at + 1) % polygon.size]))
}

// Returns how many times a polygon winds counterclockwise around a point.
pub fn winding(polygon: [Point], point: Point) -> Int {
  var turns = 0
  for at, from in polygon {
    to = polygon[(at + 1) % polygon.size]
    side = (from - point).cross(to - point)
    if from.y <= point.y < to.y and side > 0.0 { turns += 1 }
    if to.y <= point.y < from.y and side < 0.0 { turns -= 1 }
  }

  turns
}

pub fn is_covered(point: Point, polygons: [List<Point>]) -> Bool {
  polygons.any(polygon => winding(polygon, point) > 0)
}

pub fn distance_to(from: Point, to: Point, point: Point) -> F64 {
  // Measuring from the tip of a long miter would lose the digits that matter.
  (near, far) = if (point - to).length() < (point - from).length() {
    (to, from)
  } else {
    (from, to)
  }

  along = ((point - near).dot(far - near) / (far - near).length_squared()).clamp(0.0, 1.0)
  (point - near.mix(far, along)).length()
}

pub fn distance_from(path: [Point], point: Point) -> F64 {
  edges = edges_of(path)[..path.size - 1].filter(((from, to)) => from != to)
  edges.map(((from, to)) => distance_to(from, to, point)).min() else panic("the path has no length")
}

pub fn is_on_path(path: [Point], point: Point, error: F64) -> Bool {
  path.any(corner => (corner - point).length() <= error)
    or edges_of(path)[..path.size - 1].any(((from, to)) => distance_to(from, to, point) <= error)
}

// Whether two edges cross, with the ends of each farther than `margin` from the other's line.
pub fn do_cross(a: (Point, Point), b: (Point, Point), margin: F64) -> Bool {
  straddles(a, b, margin) and straddles(b, a, margin)
}

fn straddles(edge: (Point, Point), line: (Point, Point), margin: F64) -> Bool {
  span = line.1 - line.0
  (a, b) = (span.cross(edge.0 - line.0), span.cross(edge.1 - line.0))
  min(-min(a, b), max(a, b)) > margin * span.length()
}

// Splits an edge wherever another one crosses it, and returns a point at `offset` to the right of
// each piece.
pub fn probes_beside(from: Point, to: Point, polygons: [List<Point>], offset: F64) -> List<Point> {
  start = from - (to - from).perpendicular() * (offset / (to - from).length())
  var splits: List<F64> = [0.0, 1.0]
  for (a, b) in polygons.flat_map(polygon => edges_of(polygon)) {
    along = (a - start).cross(b - start) / (to - from).cross(b - a)
    if 0.0 < along < 1.0 { splits.push(along) }
  }

  splits.sort()
  middles = List.filled_by(splits.size - 1, at => (splits[at] + splits[at + 1]) / 2.0)
  middles.map(along => start + (to - from) * along)
}

// Whether some of an edge has open space on its right, with no other edge within rounding of it.
pub fn is_exposed(from: Point, to: Point, polygons: [List<Point>], slack: F64) -> Bool {
  others = polygons.flat_map(polygon => edges_of(polygon)).filter(edge => edge != (from, to))
  probes_beside(from, to, polygons, slack).any(probe => {
    not is_covered(probe, polygons) and others.all(((a, b)) => distance_to(a, b, probe) > slack)
  })
}

// Returns the area inside a ring, which is negative if it runs clockwise.
fn area_of(ring: [Point]) -> F64 {
  near = ring.min_by(corner => corner.length()) else return 0.0
  edges_of(ring).sum(((from, to)) => (from - near).cross(to - near)) / 2.0
}

// Returns the area of some polygons, less that of the holes among them.
pub fn total_area(rings: [List<Point>]) -> F64 { rings.sum(ring => area_of(ring)) }

pub fn area_inside(outlines: [Outline]) -> F64 {
  total_area(outlines.map(outline => outline.polygon()))
}

// Whether a polygon has exactly these corners in this order, starting from any of them.
pub fn is_ring(polygon: [Point], pairs: [(F64, F64)]) -> Bool {
  is_rotation(polygon, points(pairs))
}

pub fn is_rotation<T: Equal + Copy>(found: [T], expected: [T]) -> Bool {
  any at in 0..expected.size { found == expected[at..] + expected[..at] }
}

// Whether a ring has the same area as another, and keeps to its edges.
pub fn is_like(ring: [Point], other: [Point], error: F64) -> Bool {
  area_of(ring).is_near(area_of(other), 100.0 * error) and ring.all(corner => {
    edges_of(other).any(((from, to)) => distance_to(from, to, corner) <= error)
  })
}

// Returns rings whose corners are on a small grid, and are shaken by about the tolerance.
pub fn shaken_rings(edit rng: Rng, tolerance: F64) -> List<List<Point>> {
  (angle, shake) = (tau * rng.float(), tolerance * F64(10).pow(3.0 * rng.float() - 2.0))
  List.filled_by(1 + rng.below(8), _ => List.filled_by(3 + rng.below(3), _ => {
    cell = point(F64(rng.below(4)), F64(rng.below(4)))
    cell.rotate(heading(angle)) + point(rng.float(), rng.float()) * shake
  }))
}
