import thicken { Edge, Source, lay_out, point, signed_area }
import ./helpers { is_ring, link, points }

fn edge(from: (F64, F64), to: (F64, F64), source: Source) -> Edge {
  Edge { from: point(from.0, from.1), to: point(to.0, to.1), source }
}

test "a lone link's outline names its two sides and its two dead ends" {
  layout = lay_out(points([(0, 0), (10, 0)]), [link(0, 1, left: 1.0, right: 2.0)])
  expect layout.outlines.size == 1
  expect layout.outlines[0].edges == [
    edge((0, -2), (10, -2), :link(0, :right)),
    edge((10, -2), (10, 1), :node(1)),
    edge((10, 1), (0, 1), :link(0, :left)),
    edge((0, 1), (0, -2), :node(0)),
  ]
}

test "a bevel and the edges beside it name their node" {
  layout = lay_out(points([(10, 0), (0, 0), (0, 10)]), [link(0, 1), link(1, 2)], miter_limit: 1.0)
  expect layout.outlines[0].edges.filter(found => found.source == :node(1)) == [
    edge((-1, 1), (-1, 0), :node(1)),
    edge((-1, 0), (0, -1), :node(1)),
    edge((0, -1), (1, -1), :node(1)),
  ]
}

test "a room has an outer face that runs counterclockwise, and an inner one that runs clockwise" {
  nodes = points([(0, 0), (10, 0), (10, 6), (0, 6)])
  layout = lay_out(nodes, [link(0, 1), link(1, 2), link(2, 3), link(3, 0)])
  expect layout.outlines.map(outline => signed_area(outline.polygon())) == [96.0, -32.0]
  expect is_ring(layout.outlines[1].polygon(), [(1, 1), (1, 5), (9, 5), (9, 1)])
  expect layout.outlines[1].edges.all(found => found.source is :link(_, :left))
}

test "a room that its walls fill has no inner outline" {
  nodes = points([(0, 0), (1, 0), (0.3, 0.7)])
  layout = lay_out(nodes, [link(0, 1), link(1, 2), link(2, 0)])
  expect layout.short_links.size == 3 and layout.outlines.size == 1
}

test "a corridor whose walls just touch has no inner outline" {
  nodes = points([(0, 0), (10, 0), (10, 2), (0, 2)])
  layout = lay_out(nodes, [link(0, 1), link(1, 2), link(2, 3), link(3, 0)])
  expect layout.outlines.size == 1
}

test "a small jog in a thick wall leaves its faces unbroken" {
  nodes = points([(0, 10), (0, 0), (0.25, 0), (0.25, -10)])
  layout = lay_out(nodes, [link(0, 1), link(1, 2), link(2, 3)])
  expect layout.short_links.map(short => short.link) == [1]
  expect signed_area(layout.outlines[0].polygon()).is_near(40.5, 1e-12)
}
