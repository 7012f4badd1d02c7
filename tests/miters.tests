// Compares the corners of random networks with a plain model, which intersects two lines by
// Cramer's rule. A node covers what each set of its wider links would, so the model finds their
// corners too. It shares no code with the package.

import random { Rng }
import thicken { Junction, Link, Point, Side }
import ./geometry { distance_from, edges_of, is_on_path, probes_beside, winding }
import ./networks { Network }
import ./random_networks { mixed_network, networks_per_seed, random_junction }
import ./rules { Plain }

// Where the left side of a link crosses the right side of the next one.
data Crossing {
  point: Point,
  along_first: F64,
  along_second: F64,
  is_beveled: Bool,
  error: F64,  // How far rounding may have moved the point.
}

// Returns none if the sides are so nearly parallel, or the corner is so near the limit, that
// rounding decides.
fn crossing_after(network: Network, node: Int, id: Int) -> Crossing? {
  first = network.seen_from(node, id)
  second = network.seen_from(node, network.neighbor(node, id, 1))
  origin = network.nodes[node]
  u = (network.nodes[first.to] - origin) / network.length_of(first)
  v = (network.nodes[second.to] - origin) / network.length_of(second)
  sine = u.cross(v)
  if sine.abs() < 1e-4 or network.is_nearly_straight(first, second) { return none }

  (start, other_start) = (u.perpendicular() * first.left, v.perpendicular() * -second.right)
  along_first = (other_start - start).cross(v) / sine
  along_second = (other_start - start).cross(u) / sine
  offset = start + u * along_first
  wider = max(first.left, second.right)
  error = network.slack() + 1e-14 * wider / (sine * sine)

  // Each of these is positive if it's a reason to keep the miter.
  inside_fork = min(along_first, along_second)
  under_limit = if wider == 0.0 { 1.0 } else { network.limit * wider - offset.length() }
  margin = max(inside_fork, under_limit)
  if margin.abs() <= error { return none }
  Crossing { point: origin + offset, along_first, along_second, is_beveled: margin < 0.0, error }
}

// Runs in along the left side of a link, around its corner, and far out along the next link.
pub data Border { path: List<Point>, error: F64 }

pub fn border_after(network: Network, node: Int, id: Int) -> Border? {
  first = network.seen_from(node, id)
  second = network.seen_from(node, network.neighbor(node, id, 1))
  direction = network.relative_to(first, network.nodes[second.to]) / network.length_of(second)
  (turns, error) = if direction.x < 0.0 and direction.y.abs() < 5e-10 {
    (
      bevel_after(network, node, id),
      network.slack() + direction.y.abs() * max(first.left, second.right),
    )
  } else {
    crossing = try crossing_after(network, node, id)
    (turns_after(network, node, id, crossing), crossing.error)
  }

  (start, end) =
    (network.point_on(first, 1e7, first.left), network.point_on(second, 1e7, -second.right))
  Border { path: [start] + turns + [end], error }
}

fn turns_after(network: Network, node: Int, id: Int, crossing: Crossing) -> List<Point> {
  if crossing.is_beveled { bevel_after(network, node, id) } else { [crossing.point] }
}

// All that has to be covered on the left of a link: its own border, and those of wider links.
data Union { center: Point, paths: List<List<Point>>, error: F64 }

fn union_after(network: Network, node: Int, id: Int) -> Union? {
  var union = Union { center: network.nodes[node], paths: [], error: 0.0 }
  for (wider, first) in [(network, id)] + network.wider_gaps(node, id) {
    border = try border_after(wider, node, first)
    union.paths.push(border.path)
    union.error = max(union.error, border.error)
  }

  union
}

// Returns how far a point is outside all the borders, or inside any of them.
fn Union.distance_to_edge(self, point: Point) -> F64 {
  var outside = F64.infinity(), inside = 0.0
  for path in @paths {
    outside = min(outside, distance_from(path, point))
    is_on_centerline = distance_from([path[0], @center, path[path.size - 1]], point) <= @error
    if is_on_centerline or winding([@center] + path, point) > 0 {
      inside = max(inside, distance_from(path, point))
    }
  }

  max(outside, inside)
}

fn expect_corner_after(plain: Plain, junction: Junction, id: Int) {
  network = plain.network
  (node, next) = (junction.node, network.neighbor(junction.node, id, 1))
  if not network.wider_gaps(node, id).is_empty() { return expect_union_after(plain, junction, id) }
  crossing = crossing_after(network, node, id) else return
  if plain.is_short(id) or plain.is_short(next) { return }

  // The rim follows one side in and the other out, and turns in between only as the model says.
  rim = plain.rim_after(junction, id)
  expected = [rim[0]] + turns_after(network, node, id, crossing) + [rim[rim.size - 1]]
  expect rim.all(corner => is_on_path(expected, corner, crossing.error))
  expect expected.all(corner => is_on_path(rim, corner, crossing.error))
}

// The rim takes nothing away from the union, and adds nothing to it. A notch may stay beside a link
// that's too short, or in it.
fn expect_union_after(plain: Plain, junction: Junction, id: Int) {
  network = plain.network
  node = junction.node
  union = union_after(network, node, id) else return
  for (wider, first) in [(network, id)] + network.wider_gaps(node, id) {
    pair = [wider.links[first], wider.links[wider.neighbor(node, first, 1)]]
    if plain.layout.short_links.any(short => pair.has(network.links[short.link])) { return }
  }

  rim = plain.rim_after(junction, id)
  middles = edges_of(rim)[..rim.size - 1]
    .flat_map(((from, to)) => { probes_beside(from, to, union.paths, 0.0) })

  expect (rim + middles).all(point => union.distance_to_edge(point) <= union.error)
}

// A bevel starts square with the node on the wider side. It runs to the narrower side's own square
// end, unless it stands out from that side. Then it slopes in at 45 degrees, or along the wider
// side if that's steeper, and it's drawn out if it would cut into the next link.
pub fn bevel_after(network: Network, node: Int, id: Int) -> List<Point> {
  first = network.seen_from(node, id)
  second = network.seen_from(node, network.neighbor(node, id, 1))
  origin = network.nodes[node]
  u = (network.nodes[first.to] - origin) / network.length_of(first)
  v = (network.nodes[second.to] - origin) / network.length_of(second)
  (first_end, second_end) = (u.perpendicular() * first.left, v.perpendicular() * -second.right)
  if first.left >= second.right {
    beyond = network.seen_from(node, network.neighbor(node, id, 2))
    exit = exit_from(network, beyond, -beyond.right, second_end, v)
    landing =
      landing_of(first_end - second_end, u, v, -v.perpendicular(), exit, network.length_of(second))
    [origin + first_end, origin + second_end + v * landing]
  } else {
    beyond = network.seen_from(node, network.neighbor(node, id, -1))
    exit = exit_from(network, beyond, beyond.left, first_end, u)
    landing =
      landing_of(second_end - first_end, v, u, u.perpendicular(), exit, network.length_of(first))
    [origin + first_end + u * landing, origin + second_end]
  }
}

// `start` is measured from the narrower side's square end, and `outward` points out of that side.
fn landing_of(
  start: Point,
  wide_direction: Point,
  direction: Point,
  outward: Point,
  exit: (F64, F64)?,
  length: F64,
) -> F64 {
  height = start.dot(outward)
  if height <= 0.0 { return 0.0 }
  (fall, run) = (wide_direction.dot(outward), -wide_direction.dot(direction))
  landing = max(0.0, start.dot(direction) + height * if fall > run { run / fall } else { 1.0 })
  (distance, saved) = exit else return landing
  min(distance, length).clamp(landing, landing + 10.0 * saved)
}

// Follows a ray out through the side of a band that's `offset` to the left of its link, and returns
// how far along the ray and along the link that is. `start` is measured from the link's node.
fn exit_from(
  network: Network,
  link: Link,
  offset: F64,
  start: Point,
  direction: Point,
) -> (F64, F64)? {
  along = (network.nodes[link.to] - network.nodes[link.from]) / network.length_of(link)
  from = Point { x: along.dot(start), y: along.cross(start) }
  step = Point { x: along.dot(direction), y: along.cross(direction) }
  distance = (offset - from.y) / step.y
  crossing = from + step * distance
  if step.y * offset > 0.0 and crossing.x > 0.0 { (distance, crossing.x) } else { none }
}

fn random_networks(edit rng: Rng) -> List<Network> {
  List.filled_by(networks_per_seed, _ => mixed_network(edit rng))
    + [1.0, 100.0, 100.0].map(length => random_junction(edit rng, length))
}

test "a corner is mitered where its sides cross, and beveled only past the limit" (seed: u64) {
  var rng = random.new(seed)
  for network in random_networks(edit rng) {
    plain = Plain(network)
    for junction in plain.layout.junctions {
      for id in junction.links { expect_corner_after(plain, junction, id) }
    }
  }
}

// Returns how near to its node a side stays on the edge of a union, and how far off that may be.
// Returns none if the side only grazes the edge somewhere.
fn stop_on(network: Network, link: Link, side: Side, union: Union) -> (F64, F64)? {
  (across, outward) = if side == :left { (link.left, 1.0) } else { (-link.right, -1.0) }
  var splits: List<F64> = [0.0]
  for path in union.paths {
    corners = path.map(corner => network.relative_to(link, corner) - Point { x: 0.0, y: across })
    for (a, b) in edges_of(corners) {
      (near, far) = if a.length() < b.length() { (a, b) } else { (b, a) }
      splits.extend([a.x, near.mix(far, near.y / (near.y - far.y)).x])
    }
  }

  splits = splits.filter(split => 0.0 <= split < 1e6).sorted()
  for at in reverse 1..splits.size {
    (near, far) = (splits[at - 1], splits[at])
    if far - near <= network.slack() { continue }
    middle = (near + far) / 2.0
    off = union.distance_to_edge(network.point_on(link, middle, across)) - 1e-14 * far
    if off > union.error { return (far, union.error * max(1.0, (far - near) / off)) }
    if off > network.slack() / 1000.0 { return none }

    // Another border may lie along the side and face it. Rounding then decides if there's a crack.
    beside = network.point_on(link, middle, across + outward * 2.0 * union.error)
    if union.paths.any(path => winding([union.center] + path, beside) > 0) { return none }
  }

  (0.0, union.error)
}

// Returns how much of a link the junction at a node takes up, and how far off that may be.
fn setback_at(network: Network, node: Int, id: Int) -> (F64, F64)? {
  if network.links_at(node).size == 1 { return (0.0, network.slack()) }
  previous = network.neighbor(node, id, -1)
  (left, right) =
    (try crossing_after(network, node, id), try crossing_after(network, node, previous))
  if network.without_narrowest(node).size >= 2 {
    link = network.seen_from(node, id)
    on_left = try stop_on(network, link, :left, try union_after(network, node, id))
    on_right = try stop_on(network, link, :right, try union_after(network, node, previous))

    // Behind the inside of a fork, a side leaves the gap that its union is about.
    forks = [(left.along_first, left.along_second), (right.along_second, right.along_first)]
    stops = [on_left.0, on_right.0] + forks.filter(fork => fork.1 >= 0.0).map(fork => fork.0)
    return (stops.max() else 0.0, on_left.1 + on_right.1)
  }

  stops = [
    if left.is_beveled { bevel_after(network, node, id)[0] } else { left.point },
    if right.is_beveled { bevel_after(network, node, previous)[1] } else { right.point },
  ].map(stop => network.relative_to(network.seen_from(node, id), stop).x)

  (max(0.0, max(stops[0], stops[1])), left.error + right.error)
}

test "a link of any widths is trimmed to its farthest corners, or reported if they meet" (
  seed: u64,
) {
  var rng = random.new(seed)
  for network in random_networks(edit rng) {
    plain = Plain(network)
    for id, link in network.links {
      (start, start_error) = setback_at(network, link.from, id) else continue
      (end, end_error) = setback_at(network, link.to, id) else continue
      (length, error) = (network.length_of(link), start_error + end_error)
      if plain.layout.short_links.first_where(short => short.link == id) is some(short) {
        expect start + end >= length - error and short.needed.is_near(start + end, error)
      } else {
        band = plain.layout.bands[id]
        expect network.relative_to(link, band.from.left).x.is_near(start, error)
        expect network.relative_to(link, band.to.left).x.is_near(length - end, error)
      }
    }
  }
}
