// Junctions where a narrow link would cut into wider ones, worked out by hand.

import thicken { Point, lay_out, point, signed_area }
import ./geometry { is_covered, points, total_area }
import ./helpers { link }
import ./rules { Case }

// Lays out links from the origin. Each is given by its dead end's x and y, and each side's width.
fn star(rows: [(F64, F64, F64)], limit: F64 = 4.0) -> Case {
  nodes = [point(0, 0)] + rows.map(row => point(row.0, row.1))
  links = List.filled_by(rows.size, at => link(0, at + 1, rows[at].2, rows[at].2))
  case = Case { nodes, links, limit, layout: lay_out(nodes, links, limit) }
  case.expect_rules()
  case
}

fn is_at(found: Point, expected: (F64, F64)) -> Bool {
  (found - point(expected.0, expected.1)).length() < 1e-12
}

fn Case.has_corner(self, corner: (F64, F64)) -> Bool {
  @layout.outlines[0].polygon().any(found => is_at(found, corner))
}

fn Case.has_junction_edge(self, from: (F64, F64), to: (F64, F64)) -> Bool {
  @layout.outlines[0].edges.any(edge => {
    is_at(edge.from, from) and is_at(edge.to, to) and edge.source == :node(0)
  })
}

fn Case.has_area(self, area: F64) -> Bool { total_area(@polygons()).is_near(area, 5e-4) }

fn Case.starts_at(self, id: Int, distance: F64) -> Bool {
  @relative_to(@links[id], @layout.bands[id].from.left).x.is_near(distance, 1e-12)
}

const straight_wall: List<(F64, F64, F64)> = [(-10, 0, 1), (10, 0, 1)]
const partitions_in_v: List<(F64, F64, F64)> = [(-6, 8, 0.1), (6, 8, 0.1)]

test "a wall's face runs straight between two partitions" {
  case = star(straight_wall + partitions_in_v)
  expect case.has_junction_edge((0.625, 1), (-0.625, 1))
  expect case.has_area(43.5) and case.layout.short_links.is_empty()
}

test "a partition between two others starts at the wall's face" {
  case = star(straight_wall + partitions_in_v + [(0.0, 10.0, 0.1)])
  expect case.starts_at(4, 1.0)
  expect case.has_area(45.3) and case.layout.short_links.is_empty()
}

test "a partition that ends inside the wall is too short" {
  case = star(straight_wall + partitions_in_v + [(0.0, 0.5, 0.1)])
  expect case.layout.short_links.map(short => (short.link, short.length)) == [(4, 0.5)]
  expect case.layout.short_links[0].needed.is_near(1.0, 1e-12)
}

test "a wall of middling width is kept whole too" {
  case = star(straight_wall + [(0.0, 10.0, 0.5), (2.8, 9.6, 0.1)])
  expect case.has_corner((0.5, 1)) and is_covered(point(0.48, 1.05), case.polygons())
  expect case.has_area(50.643) and case.layout.short_links.is_empty()
}

test "a thick wall that ends on a thinner one doesn't poke through it" {
  case = star([(-10, 0, 0.1), (10, 0, 0.1), (6, 8, 1)])
  expect case.polygons().all(polygon => polygon.all(corner => corner.y >= -0.1))
  expect case.has_area(23.75) and case.layout.short_links.is_empty()
}

const corner_walls: List<(F64, F64, F64)> = [(-10, 0, 1), (0, 10, 1)]

test "two walls keep their corner where a partition carries one of them on" {
  case = star(corner_walls + [(10.0, 0.0, 0.1)])
  expect case.has_junction_edge((1, -1), (1, -0.1))
  expect case.has_area(41.8) and case.layout.short_links.is_empty()
}

test "they keep it where a partition leaves at a slant, and no band is cut back too far" {
  case = star(corner_walls + [(8.0, 6.0, 0.1)])
  expect case.has_junction_edge((1, -1), (1, 0.625))
  expect case.starts_at(0, 1.0) and case.starts_at(1, 1.0) and case.starts_at(2, 1.325)
  expect case.has_area(41.75) and case.layout.short_links.is_empty()
}

test "their corner is beveled as it would be without the partition" {
  case = star(corner_walls + [(8.0, 6.0, 0.1)], limit: 1.2)
  expect case.has_junction_edge((0, -1), (1, 0)) and case.layout.short_links.is_empty()
  expect is_covered(point(0.8, -0.1), case.polygons())
  expect not is_covered(point(0.9, -0.9), case.polygons())
}

test "a side road takes nothing off the outside of a bend" {
  case = star([(-100, 0, 6), (80, 60, 6), (96, 28, 1.5)])
  expect case.has_corner((2, -6)) and case.starts_at(0, 2.0)
  expect case.has_area(2648.864) and case.layout.short_links.is_empty()
}

test "a band isn't cut back to where a hidden bevel points at its side" {
  nodes = points([
    (0, 0),
    (-696.814948140256, -68.29882902580273),
    (216.95865042241297, 264.11105056052537),
    (-724.2844258300855, -518.4986090491429),
    (345.44351488511234, -919.1346633427521),
    (-66.42666990616685, 92.79061049174898),
    (-782.4023575076457, -294.0546485853201),
  ])

  widths: List<(F64, F64)> = [
    (1, 1),
    (2, 0),
    (0.9734295376580987, 0.026570462341901302),
    (0, 0.3037298118299623),
    (0.5, 0.5),
    (0.3, 0),
  ]

  links = List.filled_by(widths.size, at => link(0, at + 1, widths[at].0, widths[at].1))
  case = Case { nodes, links, limit: 1.0, layout: lay_out(nodes, links, 1.0) }
  expect case.starts_at(3, 1.0891525714421249)
}

test "the corner is kept whatever the unit of length" {
  unit = each(1e-100, 1e-6, 1e6, 1e98)
  rows = corner_walls + [(8.0, 6.0, 0.1)]
  case = star(rows.map(((x, y, width)) => (x * unit, y * unit, width * unit)))
  expect (signed_area(case.layout.outlines[0].polygon()) / unit / unit).is_near(41.75, 1e-9)
}

test "links whose widths differ only by rounding are laid out as equals" {
  (width, is_wider) = each((0.1 + 0.2, false), (0.3 + 1e-12, true))
  case = star([(-10, 0, width), (0, 10, width), (8, 6, 0.3)])
  expect is_covered(point(0.29, -0.29), case.polygons()) == is_wider
}

test "a partition that ends inside the wall leaves a notch only beyond its own end" {
  case = star(straight_wall + partitions_in_v + [(0.0, 0.5, 0.1)])
  expect case.has_junction_edge((0.625, 1), (0.1, 1)) and case.has_area(43.5 - 0.075)
}

test "a wide link that's too short still keeps its far side from the side roads" {
  case = star([(-100, 0, 6), (10, 0.5, 6), (100, 15, 1.5), (100, 40, 1.5)])
  expect case.layout.short_links.map(short => short.link) == [1]
  expect [point(5, 6), point(9, 6.3)].all(probe => is_covered(probe, case.polygons()))
}
