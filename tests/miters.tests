// Compares the corners of random networks with a plain model, which intersects two lines by
// Cramer's rule. It shares no code with the package.

import random
import thicken { Junction, Link, Point }
import ./networks { cases_per_seed, mixed_case }
import ./rules { Case, distance_to, edges_of }

// Where the left side of a link crosses the right side of the next one.
data Crossing {
  point: Point,
  along_first: F64,
  along_second: F64,
  is_beveled: Bool,
  error: F64,  // How far rounding may have moved the point.
}

// Returns none if the sides are so nearly parallel, or the corner is so near the limit, that
// rounding decides.
fn crossing_after(case: Case, node: Int, id: Int) -> Crossing? {
  first = case.seen_from(node, id)
  second = case.seen_from(node, case.neighbor(node, id, 1))
  origin = case.nodes[node]
  u = (case.nodes[first.to] - origin) / case.length_of(first)
  v = (case.nodes[second.to] - origin) / case.length_of(second)
  sine = u.cross(v)
  if sine.abs() < 1e-4 or case.is_nearly_straight(first, second) { return none }

  (start, other_start) = (u.perpendicular() * first.left, v.perpendicular() * -second.right)
  along_first = (other_start - start).cross(v) / sine
  along_second = (other_start - start).cross(u) / sine
  offset = start + u * along_first
  wider = max(first.left, second.right)
  error = case.slack() + 1e-14 * wider / (sine * sine)

  // Each of these is positive if it's a reason to keep the miter.
  inside_fork = min(along_first, along_second)
  under_limit = if wider == 0.0 { 1.0 } else { case.limit * wider - offset.length() }
  margin = max(inside_fork, under_limit)
  if margin.abs() <= error { return none }
  Crossing { point: origin + offset, along_first, along_second, is_beveled: margin < 0.0, error }
}

fn expect_corner_after(case: Case, junction: Junction, id: Int) {
  (node, next) = (junction.node, case.neighbor(junction.node, id, 1))
  crossing = crossing_after(case, node, id) else return
  if case.is_short(id) or case.is_short(next) { return }

  // The rim follows one side in and the other out, and turns in between only as the model says.
  rim = case.rim_after(junction, id)
  turns = if crossing.is_beveled { bevel_after(case, node, id) } else { [crossing.point] }
  expected = [rim[0]] + turns + [rim[rim.size - 1]]
  expect rim.all(corner => is_on_path(expected, corner, crossing.error))
  expect expected.all(corner => is_on_path(rim, corner, crossing.error))
}

// A bevel starts square with the node on the wider side. It runs to the narrower side's own square
// end, unless it stands out from that side. Then it slopes in at 45 degrees, or along the wider
// side if that's steeper, and it's drawn out if it would cut into the next link.
fn bevel_after(case: Case, node: Int, id: Int) -> List<Point> {
  first = case.seen_from(node, id)
  second = case.seen_from(node, case.neighbor(node, id, 1))
  origin = case.nodes[node]
  u = (case.nodes[first.to] - origin) / case.length_of(first)
  v = (case.nodes[second.to] - origin) / case.length_of(second)
  (first_end, second_end) = (u.perpendicular() * first.left, v.perpendicular() * -second.right)
  if first.left >= second.right {
    beyond = case.seen_from(node, case.neighbor(node, id, 2))
    exit = exit_from(case, beyond, -beyond.right, second_end, v)
    landing = landing_of(first_end - second_end, u, v, -v.perpendicular(), exit)
    [origin + first_end, origin + second_end + v * landing]
  } else {
    beyond = case.seen_from(node, case.neighbor(node, id, -1))
    exit = exit_from(case, beyond, beyond.left, first_end, u)
    landing = landing_of(second_end - first_end, v, u, u.perpendicular(), exit)
    [origin + first_end + u * landing, origin + second_end]
  }
}

// `start` is measured from the narrower side's square end, and `outward` points out of that side.
fn landing_of(
  start: Point,
  wide_direction: Point,
  direction: Point,
  outward: Point,
  exit: (F64, F64)?,
) -> F64 {
  height = start.dot(outward)
  if height <= 0.0 { return 0.0 }
  (fall, run) = (wide_direction.dot(outward), -wide_direction.dot(direction))
  landing = max(0.0, start.dot(direction) + height * if fall > run { run / fall } else { 1.0 })
  (distance, saved) = exit else return landing
  distance.clamp(landing, landing + 10.0 * saved)
}

// Follows a ray out through the side of a band that's `offset` to the left of its link, and returns
// how far along the ray and along the link that is. `start` is measured from the link's node.
fn exit_from(case: Case, link: Link, offset: F64, start: Point, direction: Point) -> (F64, F64)? {
  along = (case.nodes[link.to] - case.nodes[link.from]) / case.length_of(link)
  from = Point { x: along.dot(start), y: along.cross(start) }
  step = Point { x: along.dot(direction), y: along.cross(direction) }
  distance = (offset - from.y) / step.y
  crossing = from + step * distance
  if step.y * offset > 0.0 and crossing.x > 0.0 { (distance, crossing.x) } else { none }
}

fn is_on_path(path: [Point], point: Point, error: F64) -> Bool {
  path.any(corner => (corner - point).length() <= error)
    or edges_of(path)[..path.size - 1].any(((from, to)) => distance_to(from, to, point) <= error)
}

test "a corner is mitered where its sides cross, and beveled only past the limit" (seed: u64) {
  var rng = random.new(seed)
  for _ in 0..cases_per_seed {
    case = mixed_case(edit rng)
    for junction in case.layout.junctions {
      for id in junction.links { expect_corner_after(case, junction, id) }
    }
  }
}

// Returns how much of a link the junction at a node takes up, and how far off that may be.
fn setback_at(case: Case, node: Int, id: Int) -> (F64, F64)? {
  if case.links_at(node).size == 1 { return (0.0, case.slack()) }
  previous = case.neighbor(node, id, -1)
  (left, right) = (try crossing_after(case, node, id), try crossing_after(case, node, previous))
  stops = [
    if left.is_beveled { bevel_after(case, node, id)[0] } else { left.point },
    if right.is_beveled { bevel_after(case, node, previous)[1] } else { right.point },
  ].map(stop => case.relative_to(case.seen_from(node, id), stop).x)

  (max(0.0, max(stops[0], stops[1])), left.error + right.error)
}

test "a link of any widths is trimmed to its farthest corners, or reported if they meet" (
  seed: u64,
) {
  var rng = random.new(seed)
  for _ in 0..cases_per_seed {
    case = mixed_case(edit rng)
    for id, link in case.links {
      (start, start_error) = setback_at(case, link.from, id) else continue
      (end, end_error) = setback_at(case, link.to, id) else continue
      (length, error) = (case.length_of(link), start_error + end_error)
      if case.layout.short_links.first_where(short => short.link == id) is some(short) {
        expect start + end >= length - error and short.needed.is_near(start + end, error)
      } else {
        band = case.layout.bands[id]
        expect case.relative_to(link, band.from.left).x.is_near(start, error)
        expect case.relative_to(link, band.to.left).x.is_near(length - end, error)
      }
    }
  }
}
