// Finds the rooms whose walls touch or overlap, so that they have no space left to outline.

import ./frame { Frame }
import ./mask { Mask }
import ./network { Point, link_of, opposite }
import ./polygons { band_ring, junction_around }
import ./rings { edges_of, signed_area }

// Whether a loop's centerlines run clockwise, taking a straight line across any merged junction.
pub fn is_room(frame: Frame, arms: [Size]) -> Bool {
  proved require every arm in arms { arm < frame.ends.size }

  claim never panics

  var ring = List<Point>()
  for arm in arms {
    far = frame.ends[opposite(arm)].arm
    ring.push(frame.ends[arm].arm.origin)
    if frame.merged.has(far.node) { ring.push(far.origin) }
  }

  signed_area(ring) < 0.0
}

// Whether a loop is a room's, and its border is hidden inside the walls. The border is then flat or
// inside out, but that alone can't tell: part of the room may be open, or a wall may stick out
// through another.
pub fn is_filled_room(frame: Frame, arms: [Size], border: [Point]) -> Bool {
  proved require every arm in arms { arm < frame.ends.size }

  claim never panics
  claim not result or is_room(frame, arms)

  var tolerance = 0.0, perimeter = 0.0
  for arm in arms { tolerance = max(tolerance, frame.ends[arm].arm.tolerance) }
  for at in 1..border.size { perimeter += (border[at] - border[at - 1]).length() }
  if signed_area(border) < -tolerance * perimeter or not is_room(frame, arms) { return false }

  edges = edges_of(border)
  walls = walls_along(frame, arms, border, 2.0 * tolerance)
  mask = Mask(walls)
  if not edges.all(((from, to)) => mask.hides(from, to, tolerance)) { return false }

  // If the overlap reaches into the next room, it's this border that cancels that room's.
  overlap = Mask([copy border])
  not far_sides(walls, edges).any(((from, to)) => overlap.hides_some(from, to, tolerance))
}

// Returns the bands and junctions of a loop, as far as they matter within `margin` of its border.
fn walls_along(frame: Frame, arms: [Size], border: [Point], margin: F64) -> List<List<Point>> {
  proved require every arm in arms { arm < frame.ends.size }

  var walls = List<List<Point>>(), nodes = Set<Size>()
  for arm in arms {
    node = frame.ends[arm].arm.node
    if nodes.add(node) {
      walls.extend(frame.merged.get(node) else [junction_around(frame, node, border, margin)])
    }

    walls.push(band_ring(frame, link_of(arm)))
  }

  walls
}

// Returns the edges of a room's walls that face neither the room nor another of its walls.
fn far_sides(walls: [List<Point>], border: [(Point, Point)]) -> List<(Point, Point)> {
  edges = walls.flat_map(wall => edges_of(wall))
  var inner = Set.of(border.map(((from, to)) => key_of(from, to)))
  for (from, to) in edges { _ = inner.add(key_of(to, from)) }
  edges.filter(((from, to)) => not inner.has(key_of(from, to)))
}

// Adding 0 turns -0 into 0.
fn key_of(from: Point, to: Point) -> [u64; 4] {
  [(from.x + 0.0).bits(), (from.y + 0.0).bits(), (to.x + 0.0).bits(), (to.y + 0.0).bits()]
}
