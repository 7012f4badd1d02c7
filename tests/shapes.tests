// Small networks whose polygons were worked out by hand.

import thicken { Corners, Layout, Link, Point, ShortLink, lay_out, point, signed_area }
import ./geometry { is_ring, is_rotation, points, total_area }
import ./merged_rules { rings_in }
import ./networks { Network, link }
import ./rules { Plain }

test "nodes without links draw nothing" {
  layout = lay_out(each(points([]), points([(1, 2)])), [])
  expect layout.bands.is_empty() and layout.junctions.is_empty()
}

test "a lone link is a rectangle with its own widths and label" {
  layout = lay_out(points([(0, 0), (10, 0)]), [link(0, 1, left: 1.0, right: 2.0)])
  band = layout.bands[0]
  expect band.label == "0 to 1"
  expect is_ring(band.polygon, [(0, -2), (10, -2), (10, 1), (0, 1)])
  expect band.from == Corners { left: point(0, 1), right: point(0, -2) }
  expect band.to == Corners { left: point(10, 1), right: point(10, -2) }
  expect layout.junctions.is_empty() and layout.short_links.is_empty()
}

test "a thin wall meets a thick one in a T" {
  nodes = points([(-10, 0), (0, 0), (10, 0), (0, 10)])
  layout = lay_out(nodes, [link(0, 1, 2.0, 3.0), link(1, 2, 2.0, 3.0), link(3, 1)])
  expect layout.junctions.map(junction => junction.node) == [1]
  expect layout.junctions[0].links == [0, 1, 2]
  expect is_ring(layout.junctions[0].polygon, [(-1, -3), (1, -3), (1, 2), (-1, 2)])
  expect is_ring(layout.bands[0].polygon, [(-10, -3), (-1, -3), (-1, 2), (-10, 2)])
  expect is_ring(layout.bands[2].polygon, [(-1, 2), (1, 2), (1, 10), (-1, 10)])
}

test "a junction lists its links counterclockwise, whatever their numbers and directions" {
  // The links lead north, south, west and east.
  nodes = points([(0, 0), (0, 10), (0, -10), (-10, 0), (10, 0)])
  layout = lay_out(nodes, [link(0, 1), link(2, 0), link(0, 3), link(4, 0)])
  expect is_rotation(layout.junctions[0].links, [3, 0, 2, 1])
}

test "a right angle is mitered or beveled, depending on the limit" {
  (nodes, links) = (points([(10, 0), (0, 0), (0, 10)]), [link(0, 1), link(1, 2)])
  mitered = lay_out(nodes, links, miter_limit: 1.42)
  expect is_ring(mitered.junctions[0].polygon, [(-1, -1), (1, -1), (1, 1), (-1, 1)])
  beveled = lay_out(nodes, links, miter_limit: 1.41)
  expect is_ring(beveled.junctions[0].polygon, [(-1, 0), (0, -1), (1, -1), (1, 1), (-1, 1)])
}

// Returns a V whose sides are 1 wide, and whose miter would be at `reach` to the west of its node.
pub fn v_with_miter_at(reach: F64) -> (List<Point>, List<Link>) {
  run = (reach * reach - 1.0).sqrt()
  (points([(10.0 * run, 10), (0, 0), (10.0 * run, -10)]), [link(0, 1), link(1, 2)])
}

fn reach_to_west(layout: Layout) -> F64 {
  layout.junctions[0].polygon.map(corner => -corner.x).max() else panic("it has no corners")
}

test "the limit is 4 unless the caller gives one" {
  (nodes, links) = v_with_miter_at(3.999)
  expect reach_to_west(lay_out(nodes, links)).is_near(3.999, 1e-9)
  (sharper_nodes, _) = v_with_miter_at(4.001)
  expect reach_to_west(lay_out(sharper_nodes, links)).is_near(1.0 / 4.001, 1e-9)
}

test "a corner is mitered right up to the caller's limit, however high that is" {
  reach = each(1.5, 4.5, 10.0, 1e3, 1e6)
  (nodes, links) = v_with_miter_at(reach)
  mitered = lay_out(nodes, links, each(reach * 1.001, F64.infinity()))
  expect reach_to_west(mitered).is_near(reach, 1e-9 * reach)
  expect reach_to_west(lay_out(nodes, links, reach * 0.999)).is_near(1.0 / reach, 1e-9)
}

test "wide sides on the inside of a turn don't raise the limit on its outside" {
  nodes = points([(20, 0), (0, 0), (0, 20)])
  (first, second) = each((5.0, 1.0), (1.0, 5.0), (5.0, 5.0))
  layout = lay_out(nodes, [link(0, 1, 1.0, first), link(1, 2, 1.0, second)], miter_limit: 1.41)
  outside = layout.junctions[0].polygon.filter(corner => corner.x <= 0.0 and corner.y <= 0.0)
  expect is_ring(outside, [(-1, 0), (0, -1)])
}

test "a wall can be drawn along either of its faces" {
  nodes = points([(10, 0), (0, 0), (0, 10)])
  outside = lay_out(nodes, [link(0, 1, 2.0, 0.0), link(1, 2, 2.0, 0.0)])
  expect is_ring(outside.junctions[0].polygon, [(-2, -2), (0, -2), (0, 0), (-2, 0)])
  inside = lay_out(nodes, [link(0, 1, 0.0, 2.0), link(1, 2, 0.0, 2.0)])
  expect is_ring(inside.junctions[0].polygon, [(0, 0), (2, 0), (2, 2), (0, 2)])
}

test "bands that run straight on meet each other, with no junction" {
  layout = lay_out(points([(0.1, 0.3), (0.2, 0.6), (0.9, 2.7)]), [link(0, 1), link(1, 2)])
  expect layout.bands[0].to == layout.bands[1].from
  expect layout.junctions.is_empty() and layout.short_links.is_empty()
}

test "a channel that narrows has a tapered junction" {
  layout = lay_out(points([(-10, 0), (0, 0), (10, 0)]), [link(0, 1, 3.0, 1.0), link(1, 2)])
  expect is_ring(layout.junctions[0].polygon, [(0, -1), (2, -1), (2, 1), (0, 3)])
}

test "with no limit, a slight bend at a change of width has a huge miter, unless it's merged" {
  var wall = Network {}.add(0.1, [(0, 0), (8.66, 5)]).add(0.2, [(8.66, 5), (17.321, 10)])
  limited = Plain(wall)
  expect limited.layout.short_links.is_empty()
  expect total_area(limited.polygons()).is_near(6.01, 0.005)

  wall.limit = F64.infinity()
  unlimited = Plain(wall)
  expect unlimited.layout.short_links.map(short => short.link) == [0, 1]
  expect unlimited.layout.short_links.all(short => short.needed.is_near(2000.09, 0.005))
  expect total_area(unlimited.polygons()).is_near(303.02, 0.005)

  merged = wall.merge()
  expect merged.bodies.all(body => body is :swallowed(_, _))
  expect total_area(rings_in(merged)).is_near(6.0, 0.005)
}

test "a slip road that leaves at a shallow angle takes no bite out of the main road" {
  nodes = points([(-100, 0), (0, 0), (100, 0), (100, 15)])
  layout = lay_out(nodes, [link(0, 1, 6.0, 6.0), link(1, 2, 6.0, 6.0), link(1, 3, 1.5, 1.5)])
  expect layout.short_links.is_empty()
  expect layout.junctions[0].polygon.all(corner => corner.y.abs() > 5.999)
}

test "a taper hardly changes if a third link is just off square with it" {
  nodes = points([(0, 0), (-10, 0), (10, 0), (each(0.0, 1e-6, -1e-6), -10)])

  // If the tapered link is the narrowest, the corner of the other two covers the taper.
  (width, area) = each((2.0, 15.5), (1.0, 12.0))
  layout = lay_out(nodes, [link(1, 0), link(0, 2, 0.0, width), link(0, 3, 3.0, 3.0)])
  expect signed_area(layout.junctions[0].polygon).is_near(area, 1e-5)
}

test "a link between two turns that are too close is reported, and keeps a band" {
  nodes = points([(0, 20), (0, 0), (3, 0), (3, 20)])
  layout = lay_out(nodes, [link(0, 1, 3.0, 3.0), link(1, 2, 3.0, 3.0), link(2, 3, 3.0, 3.0)])
  expect layout.short_links == [ShortLink { link: 1, length: 3.0, needed: 6.0 }]
  expect is_ring(layout.bands[1].polygon, [(0, -3), (3, -3), (2, 0), (1.5, 1.5), (1, 0)])
}

test "a very sharp fork doesn't reach beyond its links" {
  layout = lay_out(points([(0, 0), (10, 0), (10, 1e-6)]), [link(0, 1), link(0, 2)])
  expect layout.short_links.map(short => short.link) == [0, 1]
  expect layout.junctions[0].polygon.all(corner => corner.length() < 10.1)
}

test "a side with no width stops where its short neighbor does" {
  // The two sides would cross at (-5 / 3, 0), but the short link's shrinks to (-1.25, 0).
  (y, wall) = each((-0.6, link(0, 1, 0.0, 1.0)), (0.6, link(0, 1, 1.0, 0.0)))
  layout = lay_out(points([(0, 0), (10, 0), (-0.8, y)]), [wall, link(0, 2)])
  expect reach_to_west(layout).is_near(1.25, 1e-12)
}

test "the miter limit has to be at least 1" {
  expect lay_out([], [], miter_limit: each(0.99, -4.0, F64.nan())) fails :bad_miter_limit
}
