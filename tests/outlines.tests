import thicken { Edge, Layout, Point, Source, lay_out, point, signed_area }
import ./geometry { heading, is_ring, points, winding }
import ./networks { Network, link }

fn edge(from: (F64, F64), to: (F64, F64), source: Source) -> Edge {
  Edge { from: point(from.0, from.1), to: point(to.0, to.1), source }
}

test "a lone link's outline names its two sides and its two dead ends" {
  layout = lay_out(points([(0, 0), (10, 0)]), [link(0, 1, left: 1.0, right: 2.0)])
  expect layout.outlines.size == 1
  expect layout.outlines[0].edges == [
    edge((0, -2), (10, -2), :link(0, :right)),
    edge((10, -2), (10, 1), :node(1)),
    edge((10, 1), (0, 1), :link(0, :left)),
    edge((0, 1), (0, -2), :node(0)),
  ]
}

test "a bevel and the edges beside it name their node" {
  layout = lay_out(points([(10, 0), (0, 0), (0, 10)]), [link(0, 1), link(1, 2)], miter_limit: 1.0)
  expect layout.outlines[0].edges.filter(found => found.source == :node(1)) == [
    edge((-1, 1), (-1, 0), :node(1)),
    edge((-1, 0), (0, -1), :node(1)),
    edge((0, -1), (1, -1), :node(1)),
  ]
}

test "a room has an outer face that runs counterclockwise, and an inner one that runs clockwise" {
  nodes = points([(0, 0), (10, 0), (10, 6), (0, 6)])
  layout = lay_out(nodes, [link(0, 1), link(1, 2), link(2, 3), link(3, 0)])
  expect layout.outlines.map(outline => signed_area(outline.polygon())) == [96.0, -32.0]
  expect is_ring(layout.outlines[1].polygon(), [(1, 1), (1, 5), (9, 5), (9, 1)])
  expect layout.outlines[1].edges.all(found => found.source is :link(_, :left))
}

test "a partition that shares no node with a room's walls isn't joined to them" {
  network =
    Network {}.add(0.5, [(0, 0), (10, 0), (10, 6), (0, 6), (0, 0)]).add(0.25, [(5, 0), (5, 6)])
  (plain, merged) = (network.lay_out(), network.merge())
  expect plain.short_links.is_empty() and merged.short_links.is_empty()
  expect areas_of(plain) == [77.0, -45.0, 3.0] and merged.outlines == plain.outlines
}

test "a room that its walls fill has no inner outline" {
  nodes = points([(0, 0), (1, 0), (0.3, 0.7)])
  layout = lay_out(nodes, [link(0, 1), link(1, 2), link(2, 0)])
  expect layout.short_links.size == 3 and layout.outlines.size == 1
}

test "a corridor whose walls just touch has no inner outline" {
  nodes = points([(0, 0), (10, 0), (10, 2), (0, 2)])
  layout = lay_out(nodes, [link(0, 1), link(1, 2), link(2, 3), link(3, 0)])
  expect layout.outlines.size == 1
}

// Joins each corner to the next, and the last to the first.
fn ring_through(corners: [Point], left: F64 = 1.0, right: F64 = 1.0) -> Layout {
  count = corners.size
  lay_out(corners, List.filled_by(count, at => link(at, (at + 1) % count, left, right)))
}

fn areas_of(layout: Layout) -> List<F64> {
  layout.outlines.map(outline => signed_area(outline.polygon()))
}

test "a corridor whose walls overlap has no inner outline, in place of one that's inside out" {
  height = each(1.5, 1.999, 1.0, 0.25)
  corners = points([(0, 0), (10, 0), (10, height), (0, height)])
  areas = areas_of(ring_through(each(corners, corners.reversed())))
  expect areas.size == 1 and areas[0].is_near(12.0 * (height + 2.0), 1e-12)
}

test "a corridor whose walls just touch along several links has no inner outline, at any angle" {
  angle = F64(each(0..20))
  corners = points([(0, 0), (4, 0), (10, 0), (10, 2), (7, 2), (0, 2)])
  layout = ring_through(corners.map(corner => corner.rotate(heading(angle))))
  expect layout.outlines.size == 1
}

test "a corridor that's barely open keeps its inner outline" {
  areas = areas_of(ring_through(points([(0, 0), (10, 0), (10, 2.000001), (0, 2.000001)])))
  expect areas.size == 2 and areas[1].is_near(-8e-6, 1e-12)
}

test "a small room at the end of a filled corridor keeps an outline that's clockwise around it" {
  layout = ring_through(points([(0, 0), (50, 0), (50, 1), (4, 1), (4, 4), (0, 4)]))
  expect layout.outlines.size == 2 and winding(layout.outlines[1].polygon(), point(2, 2)) == -1
}

test "walls that stick out through each other keep the outline of their far sides" {
  layout = ring_through(points([(0, 0), (10, 0), (10, 1), (0, 1)]), left: 2.0, right: 0.0)
  expect layout.outlines.size == 2
  expect layout.outlines[1].edges.has(edge((8, 2), (2, 2), :link(0, :left)))
}

test "a filled room whose wall reaches across the next room leaves no false hole there" {
  nodes = points([(2, 0), (0, 3), (3, 3), (2, 2), (3, 0), (1, 2), (3, 2)])
  links = [
    link(5, 0, 5.0, 10.0),
    link(1, 6, 0.0, 10.0),
    link(2, 1, 0.0, 10.0),
    link(5, 6, 10.0, 0.0),
    link(1, 0, 5.0, 10.0),
    link(4, 0, 10.0, 10.0),
    link(2, 4, 10.0, 10.0),
    link(3, 1, 11.634, 11.634),
  ]

  (layout, probe) = (lay_out(nodes, links), point(2.078, 2.151))
  expect winding(layout.bands[6].polygon, probe) == 1
  expect layout.outlines.sum(outline => winding(outline.polygon(), probe)) > 0
}

test "a small jog in a thick wall leaves its faces unbroken" {
  nodes = points([(0, 10), (0, 0), (0.25, 0), (0.25, -10)])
  layout = lay_out(nodes, [link(0, 1), link(1, 2), link(2, 3)])
  expect layout.short_links.map(short => short.link) == [1]
  expect signed_area(layout.outlines[0].polygon()).is_near(40.5, 1e-12)
}
