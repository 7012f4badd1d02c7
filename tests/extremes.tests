import math { tau }
import thicken { Link, Point, lay_out, point }
import ./helpers { link, points }
import ./rules { Case }

type NodeOfFour = Int where 0 <= it < 4

test "any numbers at all give finite polygons or a refusal" (
  nodes: [Point; 4],
  rows: [(NodeOfFour, NodeOfFour, F64, F64)],
  limit: F64,
) {
  // Each link is tried together with those before it that were accepted.
  var accepted = List<Link>()
  for (from, to, left, right) in rows {
    links = accepted + [link(from, to, left.abs(), right.abs())]
    layout = lay_out(nodes, links, 1.0 + limit.abs()) catch _ { continue }
    accepted = links
    expect layout.bands.all(band => band.polygon.all(corner => corner.is_finite()))
    expect layout.junctions.all(junction => junction.polygon.all(corner => corner.is_finite()))
  }
}

test "the unit of length doesn't matter" {
  unit = each(1e-100, 1e-6, 1e6, 1e98)
  nodes = points([(0, 0), (10, 1), (3, 9), (-7, -2), (-7, -1)]).map(node => node * unit)
  links = [(0, 1), (0, 2), (3, 0), (3, 4), (1, 2)].map(((from, to)) => link(from, to, unit, unit))
  layout = lay_out(nodes, links)
  Case { nodes, links, limit: 4.0, layout }.expect_rules()
  expect layout.junctions.size == 4 and layout.short_links.map(short => short.link) == [3]
}

test "thousands of links can meet at one node" {
  count = 5000
  angles = List.filled_by(count, at => tau * F64(at * 7 % count) / F64(count))
  nodes = angles.map(angle => point(angle.cos(), angle.sin()) * 1e4) + [point(0, 0)]
  layout = lay_out(nodes, List.filled_by(count, at => link(at, count)))
  expect layout.junctions.map(junction => junction.links.size) == [count]
  expect layout.outlines.size == 1 and layout.short_links.is_empty()
}

test "a refusal says what's at fault" {
  _ = lay_out(points([(0, 0), (5, 0)]), [link(0, 1), link(1, 0)]) catch problem {
    expect "{problem}" == "links 0 and 1 leave node 0 in the same direction"
    return
  }

  panic("a repeated link was accepted")
}
