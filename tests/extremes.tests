import math { tau }
import thicken { Link, Point, Problem, lay_out, lay_out_merged, point, signed_area }
import ./geometry { heading, points }
import ./merged_rules { Merged }
import ./networks { Network, link }
import ./rules { Plain }

type NodeOfFour = Int where 0 <= it < 4

test "any numbers at all give finite polygons or a refusal" (
  nodes: [Point; 4],
  rows: [(NodeOfFour, NodeOfFour, F64, F64)],
  limit: F64,
) {
  // Each link is tried together with those before it that were accepted.
  var accepted = List<Link>()
  for (from, to, left, right) in rows {
    links = accepted + [link(from, to, left.abs(), right.abs())]
    layout = lay_out(nodes, links, 1.0 + limit.abs()) catch _ { continue }
    accepted = links
    expect layout.bands.all(band => band.polygon.all(corner => corner.is_finite()))
    expect layout.junctions.all(junction => junction.polygon.all(corner => corner.is_finite()))

    merged = lay_out_merged(nodes, links, 1.0 + limit.abs()) catch problem {
      if problem is :band_too_thin(_) | :junction_too_thin(_) { continue }
      fail problem
    }

    expect merged.outlines.all(outline => outline.polygon().all(corner => corner.is_finite()))
  }
}

test "the unit of length doesn't matter" {
  unit = each(1e-100, 1e-6, 1e6, 1e98)
  nodes = points([(0, 0), (10, 1), (3, 9), (-7, -2), (-7, -1)]).map(node => node * unit)
  links = [(0, 1), (0, 2), (3, 0), (3, 4), (1, 2)].map(((from, to)) => link(from, to, unit, unit))
  plain = Plain(Network { nodes, links })
  plain.expect_rules()
  expect plain.layout.junctions.size == 4
    and plain.layout.short_links.map(short => short.link) == [3]

  merged = Merged(plain.network)
  merged.expect_rules()
  expect merged.layout.merged_junctions.values().map(junction => junction.swallowed) == [[3]]
}

test "thousands of links can meet at one node" {
  count = 5000
  angles = List.filled_by(count, at => tau * F64(at * 7 % count) / F64(count))
  nodes = angles.map(angle => heading(angle) * 1e4) + [point(0, 0)]
  layout = lay_out(nodes, List.filled_by(count, at => link(at, count)))
  expect layout.junctions.map(junction => junction.links.size) == [count]
  expect layout.outlines.size == 1 and layout.short_links.is_empty()
}

test "each problem's message has its numbers in the right places" {
  (problem, message) = each(
    (Problem.bad_miter_limit, "the miter limit has to be at least 1"),
    (Problem.bad_position(3), "node 3 needs coordinates from -1e100 to 1e100"),
    (Problem.unknown_node(3, 7), "link 3 names node 7, which doesn't exist"),
    (Problem.bad_width(3), "link 3 needs widths from 0 to 1e100"),
    (Problem.no_width(3), "link 3 has no width on either side"),
    (Problem.no_length(3), "link 3 starts and ends at the same place"),
    (Problem.same_direction(7, 3, 5), "links 3 and 5 leave node 7 in the same direction"),
    (Problem.band_too_thin(3), "rounding leaves the band of link 3 with no area"),
    (Problem.junction_too_thin(7), "rounding leaves the junction at node 7 with no area"),
  )

  expect "{problem}" == message
}

test "a link is refused only once its length or width is under 1e-12 of its coordinates" {
  (far, small, large) = (point(1e6, 0), 0.99e-6, 1.01e-6)
  expect lay_out([far, far + point(0, small)], [link(0, 1)]) fails :no_length(0)
  expect lay_out([far, far + point(0, large)], [link(0, 1)]) succeeds
  expect lay_out([far, point(0, 0)], [link(0, 1, small, 0.0)]) fails :no_width(0)
  expect lay_out([far, point(0, 0)], [link(0, 1, large, 0.0)]) succeeds
}

test "coordinates and widths may be as large as 1e100" {
  layout = lay_out(points([(-1e100, 1e100), (1e100, 1e100)]), [link(0, 1, 1e100, 1e100)])
  expect signed_area(layout.bands[0].polygon).is_near(4e200, 1e186)
}

test "a short link lies on a long one if its own rounding could put it on either side" {
  offsets = points([(0, 0), (1000, 0), (1, each(1e-7, -1e-7)), (0, 10)])
  nodes = offsets.map(offset => offset + point(5e6, 5e6))
  expect lay_out(nodes, [link(0, 1), link(0, 2), link(0, 3)]) fails :same_direction(0, 0, 1)
}

test "a refusal says what's at fault" {
  _ = lay_out(points([(0, 0), (5, 0)]), [link(0, 1), link(1, 0)]) catch problem {
    expect "{problem}" == "links 0 and 1 leave node 0 in the same direction"
    return
  }

  panic("a repeated link was accepted")
}
