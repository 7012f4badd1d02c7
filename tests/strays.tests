// Examples of merging stray vertices.

import math { tau }
import thicken { MergedLayout, Point, ShortLink, point, signed_area }
import ./geometry { area_inside, points, total_area, winding }
import ./merged_rules { rings_in }
import ./networks { link, road }

fn MergedLayout.has_area(self, area: F64) -> Bool { area_inside(@outlines).is_near(area, 0.005) }

fn MergedLayout.covers(self, point: Point) -> Bool {
  @outlines.sum(outline => winding(outline.polygon(), point)) > 0
}

// Just these links are reported and swallowed, by one junction that has these nodes.
fn MergedLayout.expect_swallowed(self, links: [Int], nodes: [Int]) {
  expect @merged_junctions.keys() == nodes[..1]
  junction = @merged_junctions[nodes[0]]
  expect junction.nodes == nodes and junction.swallowed == links
  expect signed_area(junction.polygon) > 0.0
  expect @short_links.map(short => short.link) == links
  for id, body in @bodies { expect (body is :band(_)) != links.has(id) }
}

fn has_corners(polygon: [Point], pairs: [(F64, F64)], error: F64) -> Bool {
  polygon.size == pairs.size
    and points(pairs).all(corner => polygon.any(it => (it - corner).length() <= error))
}

// The junction of a road of width 4 that runs (-50, 0), (0, 0), (40, 30).
const bend_corners: List<(F64, F64)> = [
  (-4.0 / 3.0, 4),
  (-4.0 / 3.0, -4),
  (4.0 / 3.0, -4),
  (52.0 / 15.0, -2.4),
]

test "a vertex that's repeated leaves the bend whole" {
  count = each(2, 3)
  network = road(4.0, [(-50.0, 0.0)] + List.filled(count, (0.0, 0.0)) + [(40.0, 30.0)])
  layout = network.merge()
  if count == 2 {
    layout.expect_swallowed([1], [1, 2])
  } else {
    layout.expect_swallowed([1, 2], [1, 2, 3])
  }

  expect has_corners(layout.merged_junctions[1].polygon, bend_corners, 1e-12)
    and layout.has_area(800.0)
  expect network.lay_out() fails :no_length(1)
}

test "a stray link's own widths add nothing to its junction" {
  var network = road(4.0, [(-50, 0), (0, 0), (0, 0), (40, 30)])
  network.links[1] = link(1, 2, 20.0, 20.0)
  layout = network.merge()
  expect layout.short_links == [ShortLink { link: 1, length: 0.0, needed: 0.4 }]
  expect has_corners(layout.merged_junctions[1].polygon, bend_corners, 1e-12)
  expect total_area(rings_in(layout)).is_near(800.0, 1e-9)
}

test "a vertex that steps straight back leaves the bend whole" {
  network = road(4.0, [(-50, 0), (0, 0), (-0.01, 0), (40, 30)])
  layout = network.merge()
  layout.expect_swallowed([1], [1, 2])
  expect layout.covers(point(0.5, -1.5)) and layout.has_area(799.99)
  expect network.lay_out() fails :same_direction(1, 0, 1)
}

test "a street may join an avenue at a repeated vertex" {
  var network = road(8.0, [(-30, 0), (0, 0), (0, 0), (30, 0)])
  network.nodes.push(point(0, 30))
  network.links.push(link(2, 4, 3.0, 3.0))
  layout = network.merge()
  layout.expect_swallowed([1], [1, 2])
  expect has_corners(layout.merged_junctions[1].polygon, [(-3, -8), (3, -8), (3, 8), (-3, 8)], 0.0)
  expect layout.merged_junctions[1].links == [0, 2, 3] and layout.has_area(1092.0)
}

test "a repeated vertex has a junction with an area, where the road runs straight on or ends" {
  straight = road(4.0, [(-50, 0), (0, 0), (0, 0), (50, 0)]).merge()
  straight.expect_swallowed([1], [1, 2])
  expect straight.has_area(800.0)

  dead_end = road(4.0, [(-50, 0), (0, 0), (0, 0)]).merge()
  dead_end.expect_swallowed([1], [1, 2])
  expect dead_end.has_area(400.0)
}

test "a repeated vertex has a junction with an area, on a road that's barely wider than rounding" {
  road(3e-6, [(5e5, 5e6), (500010, 5e6), (500010, 5e6)]).merge().expect_swallowed([1], [1, 2])
}

test "a step back is refused if it's a hundredth of its width or longer" {
  network = road(4.0, [(-50, 0), (0, 0), (each(-1.0, -0.08), 0), (40, 30)])
  expect network.merge() fails :same_direction(1, 0, 1)
}

test "merging refuses a link from a node to itself, and one with no length that joins no other" {
  var looped = road(4.0, [(-50, 0), (0, 0)])
  looped.links.push(link(1, 1))
  expect looped.merge() fails :no_length(1)
  expect road(4.0, List.filled(each(2, 3), (1.0, 1.0))).merge() fails :no_length(0)
}

test "a link needs a width, and is at fault by its own number, beside a repeated vertex too" {
  var network = road(4.0, [(-50, 0), (0, 0), (0, 0), (-20, 0)])
  expect network.merge() fails :same_direction(1, 0, 2)
  network.links[1] = link(1, 2, 0.0, 1e-120)
  network.nodes = network.nodes.map(node => node + point(1, 1))
  expect network.merge() fails :no_width(1)
}

test "a link that has no length or steps back is said to need a hundredth of its total width" {
  layout = road(4.0, [(-50, 0), (0, 0), (-0.01, 0), (40, 30), (40, 30)]).merge()
  expect layout.short_links.map(it => (it.link, it.length, it.needed))
    == [(1, 0.01, 0.08), (3, 0.0, 0.08)]
}

// Returns points that are a centimetre apart, along the x axis.
fn steps(centimetres: [Int]) -> List<(F64, F64)> { centimetres.map(x => (F64(x) / 100.0, 0.0)) }

test "a line may take a few steps out and back, but can't retrace itself for long" {
  layout = road(4.0, steps([-5000, 0, 1, 2, 3, 2, 1, 0, 5000])).merge()
  expect layout.has_area(800.0) and layout.merged_junctions.size == 1

  out = List.filled_by(30, x => Int(x))
  expect road(4.0, steps([-5000] + out + out.reversed() + [5000])).merge() fails :same_direction(
    _, _, _,
  )
}

test "a long line may step back again and again" {
  layout = road(4.0, steps(List.filled_by(200, at => at + 2 * (at % 2)) + [300])).merge()
  expect layout.has_area(24.0) and layout.short_links.size == 99
}

test "a cut that makes room for a junction leaves a tiny link its band" {
  layout = road(4.0, [(-50, 0), (0, 0), (0, 0), (0.01, 0), (50, 0)]).merge()
  layout.expect_swallowed([1], [1, 2])
  expect layout.has_area(800.0)
}

test "a vertex that's a centimetre out of place doesn't crack a bend" {
  network = road(4.0, [(-50, 0), (0, 0), (-0.01, 0.001), (40, 30)])
  layout = network.merge()
  layout.expect_swallowed([1], [1, 2])
  expect layout.covers(point(0.5, -1.5)) and layout.has_area(799.99)
  expect network.lay_out().short_links.has(layout.short_links[0])
}

test "a vertex that's a centimetre out of place doesn't barb a corner" {
  layout = road(4.0, [(-15, 0), (0, 0), (-0.01, -0.01), (0, 15)]).merge()
  layout.expect_swallowed([1], [1, 2])
  expect has_corners(layout.merged_junctions[1].polygon, [(-4, -4), (4, -4), (4, 4), (-4, 4)], 0.01)
  expect not layout.covers(point(8, 3)) and layout.has_area(240.0)
}

test "a vertex that's a centimetre out of place doesn't barb a dead end" {
  layout = road(4.0, [(-50, 0), (0, 0), (0, 0.01)]).merge()
  layout.expect_swallowed([1], [1, 2])
  expect layout.has_area(400.0)
}

test "the junction at the far end of a link moves to suit where a stray link is shrunk to" {
  layout = road(4.0, [(-15, 0), (0, 0), (-0.01, -0.01), (0, 15), (15, 15)]).merge()
  shrunk = road(4.0, [(-15, 0), (-0.005, -0.005), (0, 15), (15, 15)]).lay_out()
  [junction] = layout.junctions else panic("there isn't just one unmerged junction")
  expect junction.node == 3 and shrunk.junctions[1].node == 2
  expect junction.polygon == shrunk.junctions[1].polygon
  expect junction.polygon.any(corner => (corner - point(-3.9987, 19)).max_abs_component() < 5e-5)
}

test "a link that fits isn't stray, and nor is one that's a hundredth of its width or longer" {
  straight = road(4.0, [(-50, 0), (0, 0), (0.01, 0), (50, 0)]).merge()
  expect straight.short_links.is_empty() and straight.bodies.all(body => body is :band(_))
  expect road(4.0, [(-50, 0), (0, 0), (0, 0.1), (40, 30)]).merge().has_area(802.73)
}

test "a tiny link that fits changes nothing in the report of other short links" {
  network = road(4.0, [(-50, 0), (0, 0), (0.01, 0), (50, 0), (50, 1), (90, 1)])
  expect network.merge().short_links.map(short => short.link) == [3]
  expect network.merge().short_links == network.lay_out().short_links
}

test "a finely sampled ring keeps its shape" {
  angles = List.filled_by(400, at => tau * F64(at) / 400.0)
  var ring = road(2.0, angles.map(angle => (angle.cos(), angle.sin())))
  ring.links.push(link(399, 0, 2.0, 2.0))
  layout = ring.merge()
  expect layout.merged_junctions[0].swallowed.size == 400 and layout.has_area(28.27)
}

test "a finely sampled corner keeps its shape, even if a vertex is repeated there" {
  first = each(0, 1)
  across = steps(List.filled_by(51, at => at - 50))
  up = List.filled_by(50, at => (0.0, F64(first + at) / 100.0))
  layout = road(4.0, [(-15.0, 0.0)] + across + up + [(0.0, 15.0)]).merge()
  expect layout.covers(point(3.99, -3.99)) and layout.has_area(240.0)
}

test "a tight curve keeps its shape, unless it's within a two-hundredth of its width of a point" {
  (radius, is_round) = each((1.0, true), (0.06, true), (0.05, false))
  angles = List.filled_by(41, at => tau / 4.0 * F64(at) / 40.0)
  curve = angles.map(angle => (radius * (angle.sin() - 1.0), radius * (1.0 - angle.cos())))
  layout = road(4.0, [(-15.0, 0.0)] + curve + [(0.0, 15.0)]).merge()
  expect layout.covers(point(3.9, -3.9)) != is_round and layout.covers(point(2.4, -2.4))
}

test "a stray link isn't shrunk if two others would then lie on each other, but the rest are" {
  var network = road(4.0, [(-15, 0), (0, 0), (-0.01, -0.01), (0, 15), (0, 60), (0.01, 60)])
  network.links.push(link(5, 3, 4.0, 4.0))
  layout = network.merge()
  expect layout.merged_junctions.values().map(it => it.swallowed) == [[1], [3, 4, 5]]
  expect not layout.covers(point(8, 3)) and layout.covers(point(0, 59))
}

test "stray links that join no other link aren't shrunk" {
  layout = road(4.0, [(0, 0), (0.01, 0), (0.01, 0.01)]).merge()
  layout.expect_swallowed([0, 1], [0, 1, 2])
  expect layout.covers(point(3.9, -3.9))
}
