// Merges large networks with the built code, and checks their counts and areas.

import math { tau }
import random
import thicken { Link, MergedLayout, Point, point, signed_area }
import ./checks { check }
import /tests/geometry { area_inside, heading }
import /tests/networks { Network }

fn line_through(nodes: [Point], left: F64 = 2.0, right: F64 = 2.0) -> Network {
  links = List.filled_by(nodes.size - 1, at => Link { from: at, to: at + 1, left, right })
  Network { nodes, links }
}

fn timed_merge(
  network: Network,
  name: Str,
  min_hole_area: F64 = 0.0,
  time_limit: Duration = 120s,
) -> MergedLayout {
  started = Clock.monotonic()
  layout = network.merge(min_hole_area)
  taken = Clock.monotonic() - started
  swallowed = layout.bodies.count(body => body is :swallowed(_, _))
  Console.print("{name}: {network.links.size} links, {swallowed} swallowed, in {taken.ms()} ms")
  check(taken < time_limit, "the time for {name}")
  layout
}

// Crooked avenues and streets cross at map coordinates, with a vertex close to each crossing on all
// four sides.
fn check_city(side: Size) {
  var rng = random.new(1), city = Network {}
  for at in 0..side * side {
    cell = point(F64(at % side), F64(at / side)) + point(rng.float(), rng.float()) * 0.2
    city.nodes.push(point(5e5, 5e6) + cell * 100.0)
  }

  for at in 0..side * side {
    for (next, width) in [(at + 1, 8.0), (at + side, 4.0)] {
      if next >= side * side or (next == at + 1 and next % side == 0) { continue }
      (from, to) = (city.nodes[at], city.nodes[next])
      direction = (to - from) / (to - from).length()
      var last: Int = at
      for (end, way) in [(from, 1.0), (to, -1.0)] {
        offset = direction * way * (2.0 + 2.0 * rng.float())
          + direction.perpendicular() * (rng.float() - 0.5)
        last = city.extend(last, end + offset, width)
      }

      city.join(last, next, width)
    }
  }

  layout = timed_merge(city, "a city")
  check(layout.merged_junctions.size >= side * side - 4, "the city's junctions")
  check(layout.outlines.size == (side - 1).pow(2) + 1, "the city's blocks")
}

// Every other spoke is too short, and they all overlap at the hub.
fn check_hub(spokes: Size) {
  var hub = Network { nodes: [point(0, 0)] }
  for at in 0..spokes {
    angle = tau * F64(at) / F64(spokes)
    length = if at % 2 == 0 { F64(spokes) } else { 10.0 }
    _ = hub.extend(0, heading(angle) * length, 1.0 + F64(at % 3) / 10.0)
  }

  layout = timed_merge(hub, "a hub")
  check(layout.merged_junctions[0].links.size == spokes / 2, "the hub's links")
  check(layout.outlines.size == 1, "the hub's outlines")
}

// A wide road has thin side roads so close together that all of it is one junction.
fn check_comb(teeth: Size) {
  var comb = Network { nodes: [point(0, 0)] }, last = 0
  for at in 1..=teeth {
    last = comb.extend(last, point(0, 3.0 * F64(at)), 4.0)
    _ = comb.extend(last, point(if at % 2 == 0 { 20.0 } else { -20.0 }, 3.0 * F64(at)), 2.0)
  }

  _ = comb.extend(last, point(0, 3.0 * F64(teeth + 1)), 4.0)
  layout = timed_merge(comb, "a comb")
  check(layout.merged_junctions.size == 1, "the comb's junctions")
  check(area_inside(layout.outlines).is_near(24.0 + 88.0 * F64(teeth), 1e-6), "the comb's area")
}

// A hairpin's two sides overlap all the way along, so each round swallows just a link or two more.
fn check_zipper(steps: Size) {
  var zipper = Network { nodes: [point(0, 0)] }
  for (start, y) in [(0, 0.0), (zipper.extend(0, point(0, 1), 1.0), 1.0)] {
    var last = start
    for at in 1..=steps { last = zipper.extend(last, point(5.0 * F64(at), y), 1.0) }
  }

  layout = timed_merge(zipper, "a zipper")
  check(layout.merged_junctions[0].swallowed.size == zipper.links.size, "the zipper's links")
  check(area_inside(layout.outlines) == 3.0 + 15.0 * F64(steps), "the zipper's area")
}

// A grid's links are so wide that they fill it.
fn check_lattice(side: Size) {
  var lattice = Network {
    nodes: List.filled_by(side * side, at => point(F64(at % side), F64(at / side))),
  }

  for at in 0..side * side {
    if at % side + 1 < side { lattice.join(at, at + 1, 0.6) }
    if at + side < side * side { lattice.join(at, at + side, 0.6) }
  }

  layout = timed_merge(lattice, "a lattice")
  check(layout.merged_junctions[0].polygon.size == 4, "the lattice's corners")
}

// A stub in the middle of each street makes a grid one junction, with a hole in each block. The
// holes' areas are 1 and 1.5, in alternate columns.
fn check_sieve(side: Size) {
  var sieve = Network {
    nodes: List.filled_by(side * side, at => {
      point(3.0 * F64(at % side) + 0.5 * F64(at % side / 2), 3.0 * F64(at / side))
    }),
  }

  for at in 0..side * side {
    for next in [at + 1, at + side] {
      if next >= side * side or (next == at + 1 and next % side == 0) { continue }
      (from, to) = (sieve.nodes[at], sieve.nodes[next])
      middle = sieve.extend(at, from.mix(to, 0.5), 1.0)
      sieve.join(middle, next, 1.0)
      _ = sieve.extend(middle, from.mix(to, 0.5) + (to - from).perpendicular() * 0.125, 1.0)
    }
  }

  layout = timed_merge(sieve, "a sieve", min_hole_area: 1.5)
  holes = layout.merged_junctions[0].holes
  check(holes.size == (side - 1) * ((side - 1) / 2), "the sieve's holes")
  check(holes.all(hole => signed_area(hole) == -1.5), "the areas of the sieve's holes")
  check(layout.outlines.size == holes.size + 1, "the sieve's outlines")
}

fn tangle(links: Size) -> List<Point> {
  List.filled_by(links + 1, at => point(F64(at.pow(2) % 997), F64(at.pow(3) % 1009)) / 100.0)
}

// A trace keeps crossing itself, as it does while a GPS receiver stands still.
fn check_trace() {
  layout = timed_merge(line_through(tangle(2999)), "a trace")
  junction = layout.merged_junctions[0]
  check(junction.swallowed.size == 2999 and junction.holes.is_empty(), "the trace's junction")
  check(area_inside(layout.outlines).is_near(397.15, 0.005), "the trace's area")
  _ = timed_merge(line_through(tangle(5999)), "a longer trace", time_limit: 10s)
}

// Links cross each other millions of times in all of these, which leaves time only for work that
// grows with their square.
fn check_tangles() {
  var rng = random.new(1), drift: List<Point> = [point(0, 0)]
  for at in 0..14400 {
    noise = heading(tau * rng.float()) * (-2.0 * (1.0 - rng.float()).ln()).sqrt()
    drift.push(drift[at] * 0.9 + noise * 1.3)
  }

  // The spokes keep their bands, and it's their cut-off ends that cross.
  var spokes = line_through(tangle(2000))
  for at in 0..2000 { _ = spokes.extend(at, heading(tau * rng.float()) * 1e7, 2.0) }

  for (name, network) in [
    ("a drifting trace", line_through(drift)),
    ("a one-sided trace", line_through(tangle(4000), right: 0.0)),
    ("a trace at map coordinates", line_through(tangle(4000).map(it => it + point(5e5, 5e6)))),
    ("a trace with spokes", spokes),
  ] {
    layout = timed_merge(network, name, time_limit: 15s)
    check(layout.merged_junctions.size == 1, "the junctions of {name}")
  }
}

// Thin wires cross a ring at random, and leave its junction a hole for nearly every crossing.
fn net_of(wires: Size) -> Network {
  var rng = random.new(1), ends = List.filled_by(2 * wires, at => Int(at))
  var net = line_through(
    ends.map(at => heading(tau * F64(at) / F64(2 * wires)) * (F64(wires) / 8.0 + F64(at % 2) / 2.0))
  )

  rng.shuffle(edit ends)
  for at in 0..wires {
    if (ends[2 * at] - ends[2 * at + 1]).abs() > 1 {
      net.join(ends[2 * at], ends[2 * at + 1], 0.01)
    }
  }

  net
}

// A slow machine gets more time, but less than the 64 times as much that the cube would need.
fn check_net(wires: Size) {
  time_limit = max(25s, time_to_merge(net_of(wires / 4)) * 40)
  layout = timed_merge(net_of(wires), "a net", time_limit: time_limit)
  check(layout.merged_junctions[0].holes.size > wires * wires / 10, "the net's holes")
}

fn zigzag(links: Size) -> Network {
  line_through(List.filled_by(links + 1, at => point(F64(at), F64(at % 2))))
}

fn turned(network: Network, degrees: F64) -> Network {
  Network {
    ..network,
    nodes: network.nodes.map(node => node.rotate(heading(degrees.to_radians()))),
  }
}

fn time_to_merge(network: Network) -> Duration {
  started = Clock.monotonic()
  _ = network.merge()
  Clock.monotonic() - started
}

// A busy machine can slow any one run, so the two get a few tries, side by side.
fn check_time_when_turned(name: Str, network: Network, degrees: F64) {
  other = turned(network, degrees)
  is_as_quick = any _ in 0..5 { time_to_merge(other) < time_to_merge(network) * 3 }
  check(is_as_quick, "the time for {name} at {degrees} degrees")
}

fn check_zigzag() {
  for degrees in [0.0, 27.0, 117.0] {
    layout = timed_merge(turned(zigzag(20000), degrees), "a zigzag at {degrees} degrees")
    check(layout.merged_junctions.size == 1, "the zigzag's junctions")
    check(area_inside(layout.outlines).is_near(113139.43, 0.005), "the zigzag's area")
    check_time_when_turned("a zigzag", zigzag(20000), degrees)
  }
}

// No direction is slow, even for a junction whose legs run in several at once.
fn check_directions() {
  for degrees in 1..180 {
    check_time_when_turned("a zigzag", zigzag(2500), F64(degrees))
  }

  var star = Network { nodes: [point(0, 0)] }
  for degrees in [0.0, 90.0, 135.0, 210.0] {
    var last = 0
    for node in turned(zigzag(5000), degrees).nodes[1..] { last = star.extend(last, node, 2.0) }
  }

  for degrees in 9..180 by 18 { check_time_when_turned("a star", star, F64(degrees)) }
}

fn main() {
  check_city(317)
  check_hub(4000)
  check_comb(4000)
  check_zipper(4000)
  check_lattice(64)
  check_sieve(65)
  check_tangles()
  check_trace()
  check_net(1200)
  check_zigzag()
  check_directions()
}
