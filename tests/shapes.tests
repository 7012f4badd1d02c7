// Small networks whose polygons were worked out by hand.

import thicken { Corners, Layout, Link, Point, ShortLink, lay_out, point, signed_area }
import ./geometry { is_ring, is_rotation, points }
import ./networks { link }

test "nodes without links draw nothing" {
  layout = lay_out(each(points([]), points([(1, 2)])), [])
  expect layout.bands.is_empty() and layout.junctions.is_empty()
}

test "a lone link is a rectangle with its own widths and label" {
  layout = lay_out(points([(0, 0), (10, 0)]), [link(0, 1, left: 1.0, right: 2.0)])
  band = layout.bands[0]
  expect band.label == "0 to 1"
  expect is_ring(band.polygon, [(0, -2), (10, -2), (10, 1), (0, 1)])
  expect band.from == Corners { left: point(0, 1), right: point(0, -2) }
  expect band.to == Corners { left: point(10, 1), right: point(10, -2) }
  expect layout.junctions.is_empty() and layout.short_links.is_empty()
}

test "a thin wall meets a thick one in a T" {
  nodes = points([(-10, 0), (0, 0), (10, 0), (0, 10)])
  layout = lay_out(nodes, [link(0, 1, 2.0, 3.0), link(1, 2, 2.0, 3.0), link(3, 1)])
  expect layout.junctions.map(junction => junction.node) == [1]
  expect layout.junctions[0].links == [0, 1, 2]
  expect is_ring(layout.junctions[0].polygon, [(-1, -3), (1, -3), (1, 2), (-1, 2)])
  expect is_ring(layout.bands[0].polygon, [(-10, -3), (-1, -3), (-1, 2), (-10, 2)])
  expect is_ring(layout.bands[2].polygon, [(-1, 2), (1, 2), (1, 10), (-1, 10)])
}

test "a junction lists its links counterclockwise, whatever their numbers and directions" {
  // The links lead north, south, west and east.
  nodes = points([(0, 0), (0, 10), (0, -10), (-10, 0), (10, 0)])
  layout = lay_out(nodes, [link(0, 1), link(2, 0), link(0, 3), link(4, 0)])
  expect is_rotation(layout.junctions[0].links, [3, 0, 2, 1])
}

test "a right angle is mitered or beveled, depending on the limit" {
  (nodes, links) = (points([(10, 0), (0, 0), (0, 10)]), [link(0, 1), link(1, 2)])
  mitered = lay_out(nodes, links, miter_limit: 1.42)
  expect is_ring(mitered.junctions[0].polygon, [(-1, -1), (1, -1), (1, 1), (-1, 1)])
  beveled = lay_out(nodes, links, miter_limit: 1.41)
  expect is_ring(beveled.junctions[0].polygon, [(-1, 0), (0, -1), (1, -1), (1, 1), (-1, 1)])
}

// Returns a V whose sides are 1 wide, and whose miter would be at `reach` to the west of its node.
fn v_with_miter_at(reach: F64) -> (List<Point>, List<Link>) {
  run = (reach * reach - 1.0).sqrt()
  (points([(10.0 * run, 10), (0, 0), (10.0 * run, -10)]), [link(0, 1), link(1, 2)])
}

fn reach_to_west(layout: Layout) -> F64 {
  layout.junctions[0].polygon.map(corner => -corner.x).max() else panic("it has no corners")
}

test "the limit is 4 unless the caller gives one" {
  (nodes, links) = v_with_miter_at(3.999)
  expect reach_to_west(lay_out(nodes, links)).is_near(3.999, 1e-9)
  (sharper_nodes, _) = v_with_miter_at(4.001)
  expect reach_to_west(lay_out(sharper_nodes, links)).is_near(1.0 / 4.001, 1e-9)
}

test "a corner is mitered right up to the caller's limit, however high that is" {
  reach = each(1.5, 4.5, 10.0, 1e3, 1e6)
  (nodes, links) = v_with_miter_at(reach)
  mitered = lay_out(nodes, links, each(reach * 1.001, F64.infinity()))
  expect reach_to_west(mitered).is_near(reach, 1e-9 * reach)
  expect reach_to_west(lay_out(nodes, links, reach * 0.999)).is_near(1.0 / reach, 1e-9)
}

test "wide sides on the inside of a turn don't raise the limit on its outside" {
  nodes = points([(20, 0), (0, 0), (0, 20)])
  (first, second) = each((5.0, 1.0), (1.0, 5.0), (5.0, 5.0))
  layout = lay_out(nodes, [link(0, 1, 1.0, first), link(1, 2, 1.0, second)], miter_limit: 1.41)
  outside = layout.junctions[0].polygon.filter(corner => corner.x <= 0.0 and corner.y <= 0.0)
  expect is_ring(outside, [(-1, 0), (0, -1)])
}

test "a wall can be drawn along either of its faces" {
  nodes = points([(10, 0), (0, 0), (0, 10)])
  outside = lay_out(nodes, [link(0, 1, 2.0, 0.0), link(1, 2, 2.0, 0.0)])
  expect is_ring(outside.junctions[0].polygon, [(-2, -2), (0, -2), (0, 0), (-2, 0)])
  inside = lay_out(nodes, [link(0, 1, 0.0, 2.0), link(1, 2, 0.0, 2.0)])
  expect is_ring(inside.junctions[0].polygon, [(0, 0), (2, 0), (2, 2), (0, 2)])
}

test "bands that run straight on meet each other, with no junction" {
  layout = lay_out(points([(0.1, 0.3), (0.2, 0.6), (0.9, 2.7)]), [link(0, 1), link(1, 2)])
  expect layout.bands[0].to == layout.bands[1].from
  expect layout.junctions.is_empty() and layout.short_links.is_empty()
}

test "a channel that narrows has a tapered junction" {
  layout = lay_out(points([(-10, 0), (0, 0), (10, 0)]), [link(0, 1, 3.0, 1.0), link(1, 2)])
  expect is_ring(layout.junctions[0].polygon, [(0, -1), (2, -1), (2, 1), (0, 3)])
}

test "a slip road that leaves at a shallow angle takes no bite out of the main road" {
  nodes = points([(-100, 0), (0, 0), (100, 0), (100, 15)])
  layout = lay_out(nodes, [link(0, 1, 6.0, 6.0), link(1, 2, 6.0, 6.0), link(1, 3, 1.5, 1.5)])
  expect layout.short_links.is_empty()
  expect layout.junctions[0].polygon.all(corner => corner.y.abs() > 5.999)
}

test "a taper hardly changes if a third link is just off square with it" {
  nodes = points([(0, 0), (-10, 0), (10, 0), (each(0.0, 1e-6, -1e-6), -10)])

  // If the tapered link is the narrowest, the corner of the other two covers the taper.
  (width, area) = each((2.0, 15.5), (1.0, 12.0))
  layout = lay_out(nodes, [link(1, 0), link(0, 2, 0.0, width), link(0, 3, 3.0, 3.0)])
  expect signed_area(layout.junctions[0].polygon).is_near(area, 1e-5)
}

test "a link between two turns that are too close is reported, and keeps a band" {
  nodes = points([(0, 20), (0, 0), (3, 0), (3, 20)])
  layout = lay_out(nodes, [link(0, 1, 3.0, 3.0), link(1, 2, 3.0, 3.0), link(2, 3, 3.0, 3.0)])
  expect layout.short_links == [ShortLink { link: 1, length: 3.0, needed: 6.0 }]
  expect is_ring(layout.bands[1].polygon, [(0, -3), (3, -3), (2, 0), (1.5, 1.5), (1, 0)])
}

test "a very sharp fork doesn't reach beyond its links" {
  layout = lay_out(points([(0, 0), (10, 0), (10, 1e-6)]), [link(0, 1), link(0, 2)])
  expect layout.short_links.map(short => short.link) == [0, 1]
  expect layout.junctions[0].polygon.all(corner => corner.length() < 10.1)
}

test "a one-sided link that almost lies on its neighbor keeps a thin band" {
  nodes = points([
    (499996.84762742656, 5000000.25010462),
    (499997.8183492304, 5000000.490311062),
    (499999.75979344535, 5000000.970721894),
  ])

  layout = lay_out(nodes, [link(2, 0, 1.0, 0.5), link(1, 0, 0.3863955504578397, 0.0)])
  expect layout.bands[1].polygon.size == 3
}

test "such a link also keeps its band if another one follows it" {
  nodes = points([
    (500011.11106393137, 4999989.923082086),
    (500004.393117384, 4999982.515705071),
    (500001.03414663207, 4999978.812016992),
    (500004.0484024874, 4999989.57836606),
  ])

  layout = lay_out(nodes, [link(0, 1, 0.33, 0.0), link(2, 0), link(3, 1, 0.33, 0.0)], 1.0)
  expect layout.bands[0].polygon.size == 3
}

test "a junction with a very long miter isn't taken for one with no area" {
  nodes = points([
    (6.313375379699307, 3.4844355841014707),
    (8.088764419068594, 2.563569818532555),
    (5.3261671178735375, -2.762597298550156),
    (4.537986339530736, 4.40530135260277),
  ])

  links = [link(3, 0, 0.5, 1.0), link(1, 3, 0.5, 1.0), link(3, 2, 0.0, 1.0), link(0, 1, 1.0, 0.0)]
  layout = lay_out(nodes, links, F64.infinity())
  expect layout.junctions.map(junction => junction.node) == [0, 1, 3]
}

test "a side with no width stops where its short neighbor does" {
  // The two sides would cross at (-5 / 3, 0), but the short link's shrinks to (-1.25, 0).
  (y, wall) = each((-0.6, link(0, 1, 0.0, 1.0)), (0.6, link(0, 1, 1.0, 0.0)))
  layout = lay_out(points([(0, 0), (10, 0), (-0.8, y)]), [wall, link(0, 2)])
  expect reach_to_west(layout).is_near(1.25, 1e-12)
}

test "a thin junction isn't lost in the rounding of a long spur" {
  nodes = points([
    (500030.0000345202, 5000000.000032687),
    (500000.00002666254, 5000060.000024334),
    (500090.0000319555, 5000060.000016357),
    (500060.0000028613, 5000060.000024028),
  ])

  links = [
    link(1, 2, 1.0000000001032212, 1.0),
    link(3, 1, 1.6633681989658333, 0.0),
    link(2, 0, 1.0000000001032212, 0.0),
    link(2, 3, 1.0000000001032212, 0.5),
  ]

  layout = lay_out(nodes, links, F64.infinity())
  expect layout.junctions.map(junction => junction.node) == [1, 2, 3]
}

test "a change of width tapers if the line is straight to within its coordinates' rounding" {
  nodes = points([(5e6 - 0.1, 5e6), (5e6, 5e6), (5e6 + 0.1, 5e6 + each(1e-9, -1e-9))])
  layout = lay_out(nodes, [link(0, 1, 0.01, 0.0), link(1, 2, 0.02, 0.0)], F64.infinity())
  expect layout.short_links.is_empty()
  expect layout.junctions[0].polygon.all(corner => (corner - nodes[1]).length() < 0.021)
}

test "the inside of a bend that counts as straight is trimmed, even if its widths barely differ" {
  nodes = points([
    (499999.59355520265, 5000000.913676397),
    (500000.5072294963, 5000001.32012115),
    (500002.33457922516, 5000002.13301479),
  ])

  links = [link(1, 2, 1.0000000000000318, 0.0), link(0, 1, 1.0, 0.0)]
  expect lay_out(nodes, links, 1.5).junctions.size == 1
}

test "it's enough that the line is straight over the shorter of its two links" {
  nodes = points([(5e6 - 1000.0, 5e6), (5e6, 5e6), (5e6 + 0.1, 5e6 + 1e-6)])
  (left, right) = each((0.01, 0.0), (0.0, 0.01))
  links = [link(0, 1, left, right), link(1, 2, 2.0 * left, 2.0 * right)]
  layout = lay_out(nodes, links, F64.infinity())
  expect layout.junctions[0].polygon.all(corner => (corner - nodes[1]).length() < 0.021)
}

test "with no limit, a change of width is mitered at a bend of over 1e-9 radians" {
  (bend, is_mitered) = each((1.1e-9, true), (0.9e-9, false))
  nodes = points([(-10, 0), (0, 0), (10, 10.0 * bend)])
  layout = lay_out(nodes, [link(0, 1, 2.0, 1.0), link(1, 2)], F64.infinity())
  expect layout.short_links.any(short => short.needed > 1e8) == is_mitered
}

test "a one-sided link keeps its band where its line is straight to within rounding" {
  nodes = points([
    (499999.8629150203, 5000000.034752099),
    (499999.9999999994, 5000000.000000001),
    (499999.948833559, 5000000.085918539),
    (499999.691077941, 4999999.932419219),
    (499999.9140814605, 4999999.94883356),
  ])

  links = [
    link(0, 2, 0.5, 0.0),
    link(0, 4),
    link(0, 3, 0.5, 1.671161663406722),
    link(4, 3, 0.0, 1.671161663406722),
    link(2, 1, 1.0037668588908766, 1.0),
  ]

  expect lay_out(nodes, links, F64.infinity()).bands.size == 5
}

test "the miter limit has to be at least 1" {
  expect lay_out([], [], miter_limit: each(0.99, -4.0, F64.nan())) fails :bad_miter_limit
}

test "the dead end of a short link gets no junction, even if one side has almost no width" {
  nodes = points([
    (499999.9782457311, 4999999.798767279),
    (499999.5954700204, 4999999.798348832),
    (499999.9755346997, 4999999.872774524),
  ])

  hair = 1.3478862735949448e-6
  layout = lay_out(nodes, [link(0, 1, 0.0, 0.5), link(1, 2, hair, 1.0)])
  expect layout.junctions.map(junction => junction.node) == [1]

  mirrored = nodes.map(node => point(node.x, -node.y))
  other = lay_out(mirrored, [link(0, 1, 0.5, 0.0), link(1, 2, 1.0, hair)])
  expect other.junctions.map(junction => junction.node) == [1]
}

test "a short link keeps a band if only its two sides together have a width" {
  nodes = points([(0.8, 0.02), (0.87, 2.75), (0.65, 6.6)])
  thin = link(0, 1, each(1.8e-12, 1.9e-12, 2e-12), 1.9e-12)
  layout = lay_out(nodes, [link(0, 2, 0.0, 0.5), thin])
  expect layout.short_links.any(short => short.link == 1)
}

test "a hairpin whose junction is flat once it's rounded is refused" {
  nodes = points([(5e6, 5e6), (5e6 + 1000.0, 5e6), (5e6 + 1000.0, 5e6 + 1e-5)])
  expect lay_out(nodes, [link(0, 1, 0.0, 1.0), link(0, 2, 1.0, 0.0)]).junctions.size == 1
  expect lay_out(nodes, [link(0, 1, 0.0, 0.01), link(0, 2, 0.01, 0.0)]) fails :junction_too_thin(0)
}

test "a polygon whose area an F64 can't hold is refused" {
  expect lay_out(points([(0, 0), (1e-200, 0)]), [link(0, 1, 1e-200, 0.0)]) fails :band_too_thin(0)

  nodes = points([(1e-155, 0), (0, 0), (0, 1e-155)])
  links = [link(0, 1, 1e-164, 0.0), link(1, 2, 1e-164, 0.0)]
  expect lay_out(nodes, links) fails :junction_too_thin(1)
}
