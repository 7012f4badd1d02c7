// Lays out large networks with the built code, and checks their counts and areas. Work that grew
// with the square of their size would take far longer than the time that's allowed.

import math { pi, tau }
import thicken { Layout, Link, Point, lay_out, point, signed_area }

const time_limit = 60s

type Mismatch { what: Text }

Mismatch is Shown {
  fn text(self) -> Text { "something's wrong with {@what}" }
}

fn check(holds: Bool, what: Str) {
  if not holds { fail Mismatch { what } }
}

fn timed_layout(name: Str, nodes: [Point], links: [Link]) -> Layout {
  started = Clock.monotonic()
  layout = lay_out(nodes, links)
  taken = Clock.monotonic() - started
  Console.print("{name}: {links.size} links in {taken.ms()} ms")
  check(taken < time_limit, "the time for {name}")
  layout
}

fn wall(from: Int, to: Int) -> Link { Link { from, to, left: 1.0, right: 1.0 } }

fn check_grid(side: Size) {
  nodes = List.filled_by(side * side, at => point(F64(at % side), F64(at / side)) * 10.0)
  var links = List<Link>()
  for at in 0..nodes.size {
    if at % side + 1 < side { links.push(wall(at, at + 1)) }
    if at + side < nodes.size { links.push(wall(at, at + side)) }
  }

  layout = timed_layout("a grid", nodes, links)
  rooms = layout.outlines.count(outline => signed_area(outline.polygon()) == -64.0)
  check(rooms == (side - 1).pow(2) and layout.outlines.size == rooms + 1, "the grid's rooms")
  check(layout.junctions.size == nodes.size, "the grid's junctions")
  check(layout.short_links.is_empty(), "the grid's short links")
}

// Two walls run side by side around a half circle, so near each other that they leave no room.
fn check_filled_corridor(steps: Size) {
  radius = F64(steps)
  nodes = List.filled_by(2 * steps, at => {
    angle = pi * F64(min(at, 2 * steps - 1 - at)) / radius
    point(angle.cos(), angle.sin()) * if at < steps { radius + 1.5 } else { radius }
  })

  links = List.filled_by(nodes.size, at => wall(at, (at + 1) % nodes.size))
  check(timed_layout("a corridor", nodes, links).outlines.size == 1, "the corridor's outlines")
}

fn check_wheel(spokes: Size) {
  rim = List.filled_by(spokes, at => tau * F64(at) / F64(spokes))
  nodes = rim.map(angle => point(angle.cos(), angle.sin()) * F64(spokes)) + [point(0, 0)]
  links = List.filled_by(spokes, at => wall(spokes, at))
    + List.filled_by(spokes, at => wall(at, (at + 1) % spokes))
  check(timed_layout("a wheel", nodes, links).outlines.size == spokes + 1, "the wheel's rooms")
}

// The spokes are drawn along one face, and are so near each other that they leave no room.
fn check_filled_wheel(spokes: Size) {
  rim = List.filled_by(spokes, at => tau * F64(at) / F64(spokes))
  nodes = rim.map(angle => point(angle.cos(), angle.sin()) * (F64(spokes) / 10.0)) + [point(0, 0)]
  links = List.filled_by(spokes, at => Link { from: spokes, to: at, left: 1.0, right: 0.0 })
    + List.filled_by(spokes, at => wall(at, (at + 1) % spokes))
  check(timed_layout("a filled wheel", nodes, links).outlines.size == 1, "the wheel's outlines")
}

fn main() {
  check_grid(500)
  check_filled_corridor(100_000)
  check_wheel(100_000)
  check_filled_wheel(1500)
}
