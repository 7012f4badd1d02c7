// Lays out large networks with the built code, and checks their counts and areas. Work that grew
// with the square of their size would take far longer than the time that's allowed.

import math { pi, tau }
import thicken { Layout, Link, Point, lay_out, point, signed_area }
import ./checks { check }
import /tests/geometry { area_inside, heading }
import /tests/networks { Network }

const time_limit = 60s

fn timed_layout(name: Str, nodes: [Point], links: [Link], limit: Duration = time_limit) -> Layout {
  started = Clock.monotonic()
  layout = lay_out(nodes, links)
  taken = Clock.monotonic() - started
  Console.print("{name}: {links.size} links in {taken.ms()} ms")
  check(taken < limit, "the time for {name}")
  layout
}

fn wall(from: Int, to: Int) -> Link { Link { from, to, left: 1.0, right: 1.0 } }

fn check_grid(side: Size) {
  nodes = List.filled_by(side * side, at => point(F64(at % side), F64(at / side)) * 10.0)
  var links = List<Link>()
  for at in 0..nodes.size {
    if at % side + 1 < side { links.push(wall(at, at + 1)) }
    if at + side < nodes.size { links.push(wall(at, at + side)) }
  }

  layout = timed_layout("a grid", nodes, links)
  rooms = layout.outlines.count(outline => signed_area(outline.polygon()) == -64.0)
  check(rooms == (side - 1).pow(2) and layout.outlines.size == rooms + 1, "the grid's rooms")
  check(layout.junctions.size == nodes.size, "the grid's junctions")
  check(layout.short_links.is_empty(), "the grid's short links")
}

// Two walls run side by side around a half circle, so near each other that they leave no room.
fn check_filled_corridor(steps: Size) {
  radius = F64(steps)
  nodes = List.filled_by(2 * steps, at => {
    angle = pi * F64(min(at, 2 * steps - 1 - at)) / radius
    heading(angle) * if at < steps { radius + 1.5 } else { radius }
  })

  links = List.filled_by(nodes.size, at => wall(at, (at + 1) % nodes.size))
  check(timed_layout("a corridor", nodes, links).outlines.size == 1, "the corridor's outlines")
}

fn check_wheel(spokes: Size) {
  rim = List.filled_by(spokes, at => tau * F64(at) / F64(spokes))
  nodes = rim.map(angle => heading(angle) * F64(spokes)) + [point(0, 0)]
  links = List.filled_by(spokes, at => wall(spokes, at))
    + List.filled_by(spokes, at => wall(at, (at + 1) % spokes))
  check(timed_layout("a wheel", nodes, links).outlines.size == spokes + 1, "the wheel's rooms")
}

// At every node of a long wall, two partitions leave it in a V.
fn check_partitions(count: Size) {
  var nodes = List.filled_by(count + 2, at => point(20.0 * F64(at), 0))
  var links = List.filled_by(count + 1, at => wall(at, at + 1))
  for at in 1..=count {
    for x in [-6.0, 6.0] {
      links.push(Link { from: at, to: nodes.size, left: 0.1, right: 0.1 })
      nodes.push(nodes[at] + point(x, 8))
    }
  }

  layout = timed_layout("a wall with partitions", nodes, links)
  area = area_inside(layout.outlines)
  check(area.is_near(40.0 + 43.5 * F64(count), 0.01), "the wall's area")
}

// Lays out ever larger networks whose rooms are all filled. Each gets time in proportion to its
// size, so work that grows with the square fails while it's still quick to try.
fn check_growth(name: Str, largest: Size, network_of: fn(Size) -> Network) {
  for size in [largest / 256, largest / 64, largest / 16, largest / 4, largest] {
    Network { nodes, links, .. } = network_of(size)
    layout = timed_layout(name, nodes, links, 5s + 200us * links.size)
    check(layout.outlines.size == 1, "the outlines of {name}")
  }
}

// The spokes are so near each other that they leave no room.
fn filled_wheel(spokes: Size, left: F64, right: F64) -> Network {
  angles = List.filled_by(spokes, at => tau * F64(at) / F64(spokes))
  tips = angles.map(angle => heading(angle) * (F64(spokes) / 10.0))
  Network {
    nodes: tips + [point(0, 0)],
    links: List.filled_by(spokes, at => Link { from: spokes, to: at, left, right })
      + List.filled_by(spokes, at => wall(at, (at + 1) % spokes)),
  }
}

// Every spoke has a width of its own, so each that's taken away leaves another network to cover.
// They widen all the way around, and so each of those networks spans the gaps of all the last.
fn graded_wheel(spokes: Size) -> Network {
  var wheel = filled_wheel(spokes, 1.0, 1.0)
  for at in 0..spokes { wheel.links[at].left += F64(at) / F64(spokes) }
  wheel
}

// A filled corridor winds outward, so tightly that each turn overlaps the one before.
fn filled_spiral(steps: Size) -> Network {
  angles = List.filled_by(steps, at => (400.0 + 12.0 * F64(at)).sqrt())
  inner = angles.map(angle => heading(angle) * (angle * 3.2 / tau))
  nodes = inner.map(node => node * (1.0 + 1.5 / node.length())) + inner.reversed()
  Network { nodes, links: List.filled_by(nodes.size, at => wall(at, (at + 1) % nodes.size)) }
}

fn main() {
  check_grid(500)
  check_filled_corridor(100_000)
  check_wheel(100_000)
  check_partitions(100_000)

  // Spokes may be centered, lopsided or drawn along either face.
  for (left, right) in [(1.0, 1.0), (1.0, 0.5), (1.0, 0.0), (0.0, 1.0)] {
    check_growth("a filled wheel", 64_000, size => filled_wheel(size, left, right))
  }

  check_growth("a graded wheel", 64_000, graded_wheel)
  check_growth("a filled spiral", 16_000, filled_spiral)
}
