// Cuts shapes off square along a link, and finds where they touch it.

import ./network { Arm, Point }
import ./regions { Region }
import ./rings { near_first }

// A range of distances along an arm.
pub data Span { start: F64, end: F64 }

// Returns the part of a ring that's no farther along an arm than `distance`. If that's in several
// pieces, edges with no area join them.
pub fn cut_off(ring: [Point], arm: Arm, distance: F64) -> List<Point> {
  claim never panics

  measured = ring.map(point => arm.measure(point))
  if measured.all(point => point.x <= distance) { return copy ring }
  up_to(measured, distance).map(point => arm.point(point.x, point.y))
}

// Returns the part of a ring that's in the rectangle of an arm's link.
pub fn part_in(ring: [Point], arm: Arm) -> List<Point> {
  claim never panics

  var kept = ring.map(point => arm.measure(point))

  // Each quarter turn brings the next edge of the rectangle to the front.
  for distance in [arm.length, arm.right, 0.0, arm.left] {
    kept = up_to(kept, distance).map(point => point.perpendicular())
  }

  kept.map(point => arm.point(point.x, point.y))
}

fn up_to(ring: [Point], x: F64) -> List<Point> {
  var kept = List<Point>(), previous = ring.last() else return []
  for point in ring {
    if (previous.x <= x) != (point.x <= x) { kept.push(point_at(previous, point, x)) }
    if point.x <= x { kept.push(point) }
    previous = point
  }

  kept
}

fn point_at(from: Point, to: Point, x: F64) -> Point {
  (near, far) = near_first(from, to)
  Point { x, y: near.mix(far, (x - near.x) / (far.x - near.x)).y }
}

// Whether an edge of a ring passes through the rectangle of an arm's link, by more than rounding.
pub fn enters(ring: [Point], arm: Arm) -> Bool {
  claim never panics

  along = Span { start: arm.tolerance, end: arm.length - arm.tolerance }
  across = Span { start: arm.tolerance - arm.right, end: arm.left - arm.tolerance }
  var previous = arm.measure(ring.last() else return false)
  for corner in ring {
    point = arm.measure(corner)
    if edge_in(previous, point, along, across, 0.0) is not none { return true }
    previous = point
  }

  false
}

// Returns the stretch of a band from the first to the last place where a region overlaps it or lies
// along its side. The band is the part of an arm's link that's in `along`.
pub fn contact_with(region: Region, arm: Arm, along: Span, tolerance: F64) -> Span? {
  claim never panics

  across = Span { start: -arm.right, end: arm.left }
  measured = region.map(ring => ring.map(point => arm.measure(point)))
  var start = along.end, end = along.start
  for ring in measured {
    for at, point in ring {
      (a, b) = edge_in(point, ring[(at + 1) % ring.size], along, across, tolerance) else continue
      is_across =
        (a.y - b.y).abs() > tolerance and along.start + tolerance < a.x < along.end - tolerance
      if is_across or (a.x - b.x).abs() > tolerance {
        (start, end) = (min(start, min(a.x, b.x)), max(end, max(a.x, b.x)))
      }
    }
  }

  // Where the band has no edge in it, the region covers all of its width or none.
  middle = (across.start + across.end) / 2.0
  if covers(measured, Point { x: (along.start + start) / 2.0, y: middle }) { start = along.start }
  if covers(measured, Point { x: (end + along.end) / 2.0, y: middle }) { end = along.end }
  if start < end { Span { start, end } } else { none }
}

// Returns the part of an edge that's in a box, or on its border. An end that's within `tolerance`
// of the border is on it.
fn edge_in(from: Point, to: Point, xs: Span, ys: Span, tolerance: F64) -> (Point, Point)? {
  (a, b) = try edge_between(from, to, xs, tolerance)
  (c, d) = try edge_between(flipped(a), flipped(b), ys, tolerance)
  (flipped(c), flipped(d))
}

fn flipped(point: Point) -> Point { Point { x: point.y, y: point.x } }

fn edge_between(from: Point, to: Point, xs: Span, tolerance: F64) -> (Point, Point)? {
  (a, b) = (snapped(from, xs, tolerance), snapped(to, xs, tolerance))
  (low, high) = if a.x <= b.x { (a, b) } else { (b, a) }
  if high.x < xs.start or low.x > xs.end { return none }
  (
    if low.x < xs.start { point_at(low, high, xs.start) } else { low },
    if high.x > xs.end { point_at(low, high, xs.end) } else { high },
  )
}

fn snapped(point: Point, xs: Span, tolerance: F64) -> Point {
  nearest = if point.x - xs.start < xs.end - point.x { xs.start } else { xs.end }
  if point.x.is_near(nearest, tolerance) { Point { x: nearest, y: point.y } } else { point }
}

// Whether a region reaches farther than `distance` from the middle of an arm's link, to either
// side.
pub fn is_wider_than(region: Region, arm: Arm, distance: F64) -> Bool {
  claim never panics

  measured = region.map(ring => ring.map(point => arm.measure(point)))
  [distance, -distance].any(y => covers(measured, Point { x: arm.length / 2.0, y }))
}

fn covers(region: Region, point: Point) -> Bool {
  var depth = 0.0
  for ring in region {
    for at, from in ring {
      to = ring[(at + 1) % ring.size]
      if (from.x <= point.x) != (to.x <= point.x) and point_at(from, to, point.x).y < point.y {
        depth += (to.x - from.x).sign()
      }
    }
  }

  depth > 0.0
}
