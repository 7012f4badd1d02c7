// Networks whose shapes rounding could spoil, without merging.

import thicken { lay_out, point }
import ./geometry { points }
import ./networks { link }

test "a one-sided link that almost lies on its neighbor keeps a thin band" {
  nodes = points([
    (499996.84762742656, 5000000.25010462),
    (499997.8183492304, 5000000.490311062),
    (499999.75979344535, 5000000.970721894),
  ])

  layout = lay_out(nodes, [link(2, 0, 1.0, 0.5), link(1, 0, 0.3863955504578397, 0.0)])
  expect layout.bands[1].polygon.size == 3
}

test "a one-sided link that almost lies on its neighbor keeps its band if another follows it" {
  nodes = points([
    (500011.11106393137, 4999989.923082086),
    (500004.393117384, 4999982.515705071),
    (500001.03414663207, 4999978.812016992),
    (500004.0484024874, 4999989.57836606),
  ])

  layout = lay_out(nodes, [link(0, 1, 0.33, 0.0), link(2, 0), link(3, 1, 0.33, 0.0)], 1.0)
  expect layout.bands[0].polygon.size == 3
}

test "a junction with a very long miter isn't taken for one with no area" {
  nodes = points([
    (6.313375379699307, 3.4844355841014707),
    (8.088764419068594, 2.563569818532555),
    (5.3261671178735375, -2.762597298550156),
    (4.537986339530736, 4.40530135260277),
  ])

  links = [link(3, 0, 0.5, 1.0), link(1, 3, 0.5, 1.0), link(3, 2, 0.0, 1.0), link(0, 1, 1.0, 0.0)]
  layout = lay_out(nodes, links, F64.infinity())
  expect layout.junctions.map(junction => junction.node) == [0, 1, 3]
}

test "a thin junction isn't lost in the rounding of a long spur" {
  nodes = points([
    (500030.0000345202, 5000000.000032687),
    (500000.00002666254, 5000060.000024334),
    (500090.0000319555, 5000060.000016357),
    (500060.0000028613, 5000060.000024028),
  ])

  links = [
    link(1, 2, 1.0000000001032212, 1.0),
    link(3, 1, 1.6633681989658333, 0.0),
    link(2, 0, 1.0000000001032212, 0.0),
    link(2, 3, 1.0000000001032212, 0.5),
  ]

  layout = lay_out(nodes, links, F64.infinity())
  expect layout.junctions.map(junction => junction.node) == [1, 2, 3]
}

test "a change of width tapers if the line is straight to within its coordinates' rounding" {
  nodes = points([(5e6 - 0.1, 5e6), (5e6, 5e6), (5e6 + 0.1, 5e6 + each(1e-9, -1e-9))])
  layout = lay_out(nodes, [link(0, 1, 0.01, 0.0), link(1, 2, 0.02, 0.0)], F64.infinity())
  expect layout.short_links.is_empty()
  expect layout.junctions[0].polygon.all(corner => (corner - nodes[1]).length() < 0.021)
}

test "the inside of a bend that counts as straight is trimmed, even if its widths barely differ" {
  nodes = points([
    (499999.59355520265, 5000000.913676397),
    (500000.5072294963, 5000001.32012115),
    (500002.33457922516, 5000002.13301479),
  ])

  links = [link(1, 2, 1.0000000000000318, 0.0), link(0, 1, 1.0, 0.0)]
  expect lay_out(nodes, links, 1.5).junctions.size == 1
}

test "a change of width tapers if the line is straight over the shorter of its two links" {
  nodes = points([(5e6 - 1000.0, 5e6), (5e6, 5e6), (5e6 + 0.1, 5e6 + 1e-6)])
  (left, right) = each((0.01, 0.0), (0.0, 0.01))
  links = [link(0, 1, left, right), link(1, 2, 2.0 * left, 2.0 * right)]
  layout = lay_out(nodes, links, F64.infinity())
  expect layout.junctions[0].polygon.all(corner => (corner - nodes[1]).length() < 0.021)
}

test "with no limit, a change of width is mitered at a bend of over 1e-9 radians" {
  (bend, is_mitered) = each((1.1e-9, true), (0.9e-9, false))
  nodes = points([(-10, 0), (0, 0), (10, 10.0 * bend)])
  layout = lay_out(nodes, [link(0, 1, 2.0, 1.0), link(1, 2)], F64.infinity())
  expect layout.short_links.any(short => short.needed > 1e8) == is_mitered
}

test "a one-sided link keeps its band where its line is straight to within rounding" {
  nodes = points([
    (499999.8629150203, 5000000.034752099),
    (499999.9999999994, 5000000.000000001),
    (499999.948833559, 5000000.085918539),
    (499999.691077941, 4999999.932419219),
    (499999.9140814605, 4999999.94883356),
  ])

  links = [
    link(0, 2, 0.5, 0.0),
    link(0, 4),
    link(0, 3, 0.5, 1.671161663406722),
    link(4, 3, 0.0, 1.671161663406722),
    link(2, 1, 1.0037668588908766, 1.0),
  ]

  expect lay_out(nodes, links, F64.infinity()).bands.size == 5
}

test "the dead end of a short link gets no junction, even if one side has almost no width" {
  nodes = points([
    (499999.9782457311, 4999999.798767279),
    (499999.5954700204, 4999999.798348832),
    (499999.9755346997, 4999999.872774524),
  ])

  hair = 1.3478862735949448e-6
  layout = lay_out(nodes, [link(0, 1, 0.0, 0.5), link(1, 2, hair, 1.0)])
  expect layout.junctions.map(junction => junction.node) == [1]

  mirrored = nodes.map(node => point(node.x, -node.y))
  other = lay_out(mirrored, [link(0, 1, 0.5, 0.0), link(1, 2, 1.0, hair)])
  expect other.junctions.map(junction => junction.node) == [1]
}

test "a short link keeps a band if only its two sides together have a width" {
  nodes = points([(0.8, 0.02), (0.87, 2.75), (0.65, 6.6)])
  thin = link(0, 1, each(1.8e-12, 1.9e-12, 2e-12), 1.9e-12)
  layout = lay_out(nodes, [link(0, 2, 0.0, 0.5), thin])
  expect layout.short_links.any(short => short.link == 1)
}

test "a hairpin whose junction is flat once it's rounded is refused" {
  nodes = points([(5e6, 5e6), (5e6 + 1000.0, 5e6), (5e6 + 1000.0, 5e6 + 1e-5)])
  expect lay_out(nodes, [link(0, 1, 0.0, 1.0), link(0, 2, 1.0, 0.0)]).junctions.size == 1
  expect lay_out(nodes, [link(0, 1, 0.0, 0.01), link(0, 2, 0.01, 0.0)]) fails :junction_too_thin(0)
}

test "a polygon whose area an F64 can't hold is refused" {
  expect lay_out(points([(0, 0), (1e-200, 0)]), [link(0, 1, 1e-200, 0.0)]) fails :band_too_thin(0)

  nodes = points([(1e-155, 0), (0, 0), (0, 1e-155)])
  links = [link(0, 1, 1e-164, 0.0), link(1, 2, 1e-164, 0.0)]
  expect lay_out(nodes, links) fails :junction_too_thin(1)
}
