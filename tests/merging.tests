// Examples of merging short links.

import math { tau }
import random
import thicken {
  Band, Link, MergedJunction, MergedLayout, Outline, Point, lay_out, lay_out_merged, point,
  signed_area,
}
import ./geometry { area_inside, do_cross, edges_of, heading, is_ring, total_area }
import ./merged_rules { rings_in }
import ./networks { Network, link }
import ./shapes { v_with_miter_at }

fn MergedLayout.band(self, link: Int) -> Band {
  :band(band) = @bodies[link] else panic("the link was swallowed")
  band
}

pub fn only_merged(layout: MergedLayout) -> MergedJunction {
  [junction] = layout.merged_junctions.values() else panic("there isn't just one merged junction")
  junction
}

// The polygons and the outlines both have this area, and no outline crosses itself.
pub fn expect_area(layout: MergedLayout, area: F64, outline_count: Int = 1) {
  expect total_area(rings_in(layout)).is_near(area, 1e-9)
  expect area_inside(layout.outlines).is_near(area, 1e-9)
  expect layout.outlines.size == outline_count and not cross(layout.outlines)
}

// Whether any two edges cross by more than rounding.
fn cross(outlines: [Outline]) -> Bool {
  edges = outlines.flat_map(outline => edges_of(outline.polygon()))
  edges.any(a => edges.any(b => do_cross(a, b, 1e-7)))
}

test "a stub that ends inside a wall leaves no notch" {
  network = Network {}.add(1.0, [(-10, 0), (0, 0), (10, 0)]).add(0.25, [(0, 0), (0, 0.5)])
  layout = network.merge()
  expect layout.short_links.map(short => (short.link, short.needed)) == [(2, 1.0)]
  expect layout.bodies[2] == :swallowed("1 to 3", 1)
  expect layout.bodies.map(body => copy body.label()) == ["0 to 1", "1 to 2", "1 to 3"]

  junction = layout.merged_junctions[1]
  expect junction.node == 1 and junction.nodes == [1, 3] and junction.swallowed == [2]
  expect is_ring(junction.polygon, [(-0.25, -1), (0.25, -1), (0.25, 1), (-0.25, 1)])
  expect_area(layout, 40.0)
  expect signed_area(network.lay_out().outlines[0].polygon()) < 39.9
}

test "a street that bends inside an avenue starts at its edge" {
  network = Network {}.add(8.0, [(-30, 0), (0, 0), (30, 0)]).add(3.0, [(0, 0), (3, 4), (3, 30)])
  (layout, plain) = (network.merge(), network.lay_out())
  expect layout.band(0) == plain.bands[0] and layout.band(1) == plain.bands[1]
  expect layout.band(3).polygon == [point(0, 8), point(6, 8), point(6, 30), point(0, 30)]

  junction = only_merged(layout)
  corners = [point(0, 8), point(0, -8), point(9.75, -8), point(9.75, 8), point(6, 8)]
  expect junction.swallowed == [2] and junction.polygon.size == corners.size
  expect every at, corner in corners { (junction.polygon[at] - corner).length() < 1e-12 }
  expect_area(layout, 1092.0)
}

test "a staggered crossing is one junction, which swallows a link that isn't short" {
  layout = Network {}
    .add(8.0, [(-30, 0), (-2, 0), (0, 0), (2, 0), (3.5, 0), (30, 0)])
    .add(4.0, [(0, 0), (0, 30)])
    .add(4.0, [(-2, 0), (-2, -30)])
    .merge()
  expect layout.short_links.map(short => short.link) == [1, 2]

  junction = only_merged(layout)
  expect junction.node == 1 and junction.nodes == [1, 2, 3, 4] and junction.swallowed == [1, 2, 3]
  expect is_ring(junction.polygon, [(-6, -8), (2, -8), (4, -8), (4, 8), (-4, 8), (-6, 8)])
  expect junction.links == [0, 6, 4, 5] and layout.junctions.is_empty()
  expect_area(layout, 1312.0)
}

test "a slip road and its main road are both cut back to where they part" {
  layout =
    Network {}.add(6.0, [(-40, 0), (0, 0), (60, 0)]).add(2.0, [(0, 0), (4, 3), (52, 17)]).merge()
  junction = only_merged(layout)
  expect junction.swallowed == [2] and signed_area(junction.polygon).is_near(1992.0 / 7.0, 1e-9)

  (main, slip) = (layout.band(1).from, layout.band(3).from)
  expect (slip.left.mix(slip.right, 0.5) - point(4, 3)).length().is_near(123.0 / 7.0, 1e-9)
  expect main.left.x.is_near(150.0 / 7.0, 1e-9) and main.left == slip.right
  expect layout.band(0).to.left.x == 0.0
  expect_area(layout, 9500.0 / 7.0)
}

// The roads end this far from the middle, and the island runs from (-2, -2) to (2, 2).
pub fn roundabout(first_end: F64 = 20.0, other_ends: F64 = 20.0) -> Network {
  Network {}
    .add(1.0, [(3, 0), (3, 3), (0, 3), (-3, 3), (-3, 0), (-3, -3), (0, -3), (3, -3), (3, 0)])
    .add(2.5, [(3, 0), (first_end, 0)])
    .add(2.5, [(0, 3), (0, other_ends)])
    .add(2.5, [(-3, 0), (-other_ends, 0)])
    .add(2.5, [(0, -3), (0, -other_ends)])
}

test "a roundabout keeps its island as a hole" {
  layout = roundabout().merge()
  junction = only_merged(layout)
  expect junction.node == 0 and junction.swallowed == [0, 1, 2, 3, 4, 5, 6, 7]
  expect junction.polygon.size == 12 and junction.polygon.all(it => it.max_abs_component() == 4.0)
  expect signed_area(junction.polygon) == 64.0 and junction.holes.size == 1
  expect is_ring(junction.holes[0], [(-2, -2), (-2, 2), (2, 2), (2, -2)])

  expect_area(layout, 368.0, outline_count: 2)
  expect layout.outlines[1].polygon() == junction.holes[0]
  expect layout.outlines[1].edges.all(edge => edge.source == :node(0))
}

test "a small ring on its own is one solid junction" {
  layout = Network {}.add(1.0, [(0, 0), (1, 0), (1, 1), (0, 1), (0, 0)]).merge()
  junction = only_merged(layout)
  expect is_ring(junction.polygon, [(-1, -1), (2, -1), (2, 2), (-1, 2)])
  expect junction.holes.is_empty() and junction.links.is_empty()
  expect layout.bodies.all(body => body is :swallowed(_, 0))
  expect_area(layout, 9.0)
}

test "a thick wall doesn't poke through a thin one at a merged junction" {
  layout =
    Network {}.add(0.1, [(-10, 0), (0, 0), (0.5, 0), (10, 0)]).add(1.0, [(0, 0), (6, 8)]).merge()
  expect only_merged(layout).swallowed == [1] and layout.band(2).from.left.x.is_near(1.325, 1e-12)
  expect layout.outlines[0].polygon().all(corner => corner.y >= -0.1 - 1e-12)
  expect_area(layout, 23.75)
}

test "a taper stops at the end of a swallowed link" {
  layout = Network {}.add(3.0, [(-10, 0), (0, 0)]).add(1.0, [(0, 0), (1, 0)]).merge()
  expect only_merged(layout).swallowed == [1]
  expect is_ring(only_merged(layout).polygon, [(0, -3), (1, -2), (1, 2), (0, 3)])
  expect_area(layout, 65.0)
}

test "a link that lies along another for its whole length is swallowed" {
  layout = Network {}.add(1.0, [(10, 0), (0, 0), (0, 2), (6, 2)]).merge()
  expect layout.short_links.map(short => short.link) == [1]
  expect only_merged(layout).swallowed == [1, 2]
  expect is_ring(layout.band(0).polygon, [(10, -1), (10, 1), (6, 1), (6, -1)])
  expect is_ring(only_merged(layout).polygon, [(-1, -1), (6, -1), (6, 1), (6, 3), (-1, 3)])
  expect_area(layout, 36.0)
}

test "a crossing of streets with a vertex every 3 to 20 m has one clean outline" {
  var rng = random.new(1), tangled = 0
  for _ in 0..200 {
    var nodes: List<Point> = [point(5e5, 5e6)], links = List<Link>()
    turn = tau * rng.float()
    for street in 0..4 {
      width = if street % 2 == 0 { 8.0 } else { 4.0 }
      var angle = turn + tau * (F64(street) + 0.4 * rng.float()) / 4.0, last = 0
      for _ in 0..6 {
        angle += 0.2 * (rng.float() - 0.5)
        links.push(link(last, nodes.size, width, width))
        nodes.push(nodes[last] + heading(angle) * (3.0 + 17.0 * rng.float()))
        last = nodes.size - 1
      }
    }

    if cross(lay_out(nodes, links).outlines) { tangled += 1 }
    layout = lay_out_merged(nodes, links)
    expect layout.outlines.size == 1 and not cross(layout.outlines)
  }

  expect tangled > 100
}

test "a room beside a merged junction has an outline only if it's open" {
  // The room is an octagon, and a stub is hidden in one of its walls.
  (width, swallowed_count, outline_count) = each((9.0, 1, 2), (10.0, 9, 1))
  corners = List.filled_by(8, at => tau * F64(at) / 8.0).map(it => heading(it) * 10.0)
  links = List.filled_by(8, at => link(at, (at + 1) % 8, width, 1.0)) + [link(0, 8, 0.1, 0.1)]
  layout = lay_out_merged(corners + [point(10.5, 0)], links)
  expect only_merged(layout).swallowed.size == swallowed_count
  expect layout.outlines.size == outline_count
}

test "the limit is 4 when merging too, unless the caller gives one" {
  (nodes, links) = v_with_miter_at(each(3.999, 4.001))
  expect lay_out_merged(nodes, links).junctions == lay_out(nodes, links, 4.0).junctions
}

test "merging refuses what's refused without it" {
  expect lay_out_merged([], [], 0.5) fails :bad_miter_limit
  expect lay_out_merged([point(0, 0)], [link(0, 1)]) fails :unknown_node(0, 1)
  expect lay_out_merged([], []).outlines.is_empty()
}
