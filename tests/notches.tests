// Junctions where a narrow link would cut into wider ones, worked out by hand.

import thicken { Point, point, signed_area }
import ./geometry { is_covered, points, total_area }
import ./networks { Network, link }
import ./rules { Plain }

// Lays out links from the origin. Each is given by its dead end's x and y, and each side's width.
fn star(rows: [(F64, F64, F64)], limit: F64 = 4.0) -> Plain {
  nodes = [point(0, 0)] + rows.map(row => point(row.0, row.1))
  links = List.filled_by(rows.size, at => link(0, at + 1, rows[at].2, rows[at].2))
  plain = Plain(Network { nodes, links, limit })
  plain.expect_rules()
  plain
}

fn is_at(found: Point, expected: (F64, F64)) -> Bool {
  (found - point(expected.0, expected.1)).length() < 1e-12
}

fn Plain.has_corner(self, corner: (F64, F64)) -> Bool {
  @layout.outlines[0].polygon().any(found => is_at(found, corner))
}

fn Plain.has_junction_edge(self, from: (F64, F64), to: (F64, F64)) -> Bool {
  @layout.outlines[0].edges.any(edge => {
    is_at(edge.from, from) and is_at(edge.to, to) and edge.source == :node(0)
  })
}

fn Plain.has_area(self, area: F64) -> Bool { total_area(@polygons()).is_near(area, 5e-4) }

fn Plain.starts_at(self, id: Int, distance: F64) -> Bool {
  @network.relative_to(@network.links[id], @layout.bands[id].from.left).x.is_near(distance, 1e-12)
}

const straight_wall: List<(F64, F64, F64)> = [(-10, 0, 1), (10, 0, 1)]
const partitions_in_v: List<(F64, F64, F64)> = [(-6, 8, 0.1), (6, 8, 0.1)]

test "a wall's face runs straight between two partitions" {
  plain = star(straight_wall + partitions_in_v)
  expect plain.has_junction_edge((0.625, 1), (-0.625, 1))
  expect plain.has_area(43.5) and plain.layout.short_links.is_empty()
}

test "a partition between two others starts at the wall's face" {
  plain = star(straight_wall + partitions_in_v + [(0.0, 10.0, 0.1)])
  expect plain.starts_at(4, 1.0)
  expect plain.has_area(45.3) and plain.layout.short_links.is_empty()
}

test "a partition that ends inside a wall is too short" {
  plain = star(straight_wall + partitions_in_v + [(0.0, 0.5, 0.1)])
  expect plain.layout.short_links.map(short => (short.link, short.length)) == [(4, 0.5)]
  expect plain.layout.short_links[0].needed.is_near(1.0, 1e-12)
}

test "a wall of middling width is kept whole too" {
  plain = star(straight_wall + [(0.0, 10.0, 0.5), (2.8, 9.6, 0.1)])
  expect plain.has_corner((0.5, 1)) and is_covered(point(0.48, 1.05), plain.polygons())
  expect plain.has_area(50.643) and plain.layout.short_links.is_empty()
}

test "a thick wall that ends on a thinner one doesn't poke through it" {
  plain = star([(-10, 0, 0.1), (10, 0, 0.1), (6, 8, 1)])
  expect plain.polygons().all(polygon => polygon.all(corner => corner.y >= -0.1))
  expect plain.has_area(23.75) and plain.layout.short_links.is_empty()
}

const corner_walls: List<(F64, F64, F64)> = [(-10, 0, 1), (0, 10, 1)]

test "two walls keep their corner where a partition carries one of them on" {
  plain = star(corner_walls + [(10.0, 0.0, 0.1)])
  expect plain.has_junction_edge((1, -1), (1, -0.1))
  expect plain.has_area(41.8) and plain.layout.short_links.is_empty()
}

test "two walls keep their corner beside a slanted partition, and no band is cut back too far" {
  plain = star(corner_walls + [(8.0, 6.0, 0.1)])
  expect plain.has_junction_edge((1, -1), (1, 0.625))
  expect plain.starts_at(0, 1.0) and plain.starts_at(1, 1.0) and plain.starts_at(2, 1.325)
  expect plain.has_area(41.75) and plain.layout.short_links.is_empty()
}

test "two walls' corner is beveled as it would be without their partition" {
  plain = star(corner_walls + [(8.0, 6.0, 0.1)], limit: 1.2)
  expect plain.has_junction_edge((0, -1), (1, 0)) and plain.layout.short_links.is_empty()
  expect is_covered(point(0.8, -0.1), plain.polygons())
  expect not is_covered(point(0.9, -0.9), plain.polygons())
}

test "a side road takes nothing off the outside of a bend" {
  plain = star([(-100, 0, 6), (80, 60, 6), (96, 28, 1.5)])
  expect plain.has_corner((2, -6)) and plain.starts_at(0, 2.0)
  expect plain.has_area(2648.864) and plain.layout.short_links.is_empty()
}

test "a band isn't cut back to where a hidden bevel points at its side" {
  nodes = points([
    (0, 0),
    (-696.814948140256, -68.29882902580273),
    (216.95865042241297, 264.11105056052537),
    (-724.2844258300855, -518.4986090491429),
    (345.44351488511234, -919.1346633427521),
    (-66.42666990616685, 92.79061049174898),
    (-782.4023575076457, -294.0546485853201),
  ])

  widths: List<(F64, F64)> = [
    (1, 1),
    (2, 0),
    (0.9734295376580987, 0.026570462341901302),
    (0, 0.3037298118299623),
    (0.5, 0.5),
    (0.3, 0),
  ]

  links = List.filled_by(widths.size, at => link(0, at + 1, widths[at].0, widths[at].1))
  plain = Plain(Network { nodes, links, limit: 1.0 })
  expect plain.starts_at(3, 1.0891525714421249)
}

test "two walls keep their corner beside a partition, whatever the unit of length" {
  unit = each(1e-100, 1e-6, 1e6, 1e98)
  rows = corner_walls + [(8.0, 6.0, 0.1)]
  plain = star(rows.map(((x, y, width)) => (x * unit, y * unit, width * unit)))
  expect (signed_area(plain.layout.outlines[0].polygon()) / unit / unit).is_near(41.75, 1e-9)
}

test "links whose widths differ only by rounding are laid out as equals" {
  (width, is_wider) = each((0.1 + 0.2, false), (0.3 + 1e-12, true))
  plain = star([(-10, 0, width), (0, 10, width), (8, 6, 0.3)])
  expect is_covered(point(0.29, -0.29), plain.polygons()) == is_wider
}

test "a partition that ends inside the wall leaves a notch only beyond its own end" {
  plain = star(straight_wall + partitions_in_v + [(0.0, 0.5, 0.1)])
  expect plain.has_junction_edge((0.625, 1), (0.1, 1)) and plain.has_area(43.5 - 0.075)
}

test "a wide link that's too short still keeps its far side from the side roads" {
  plain = star([(-100, 0, 6), (10, 0.5, 6), (100, 15, 1.5), (100, 40, 1.5)])
  expect plain.layout.short_links.map(short => short.link) == [1]
  expect [point(5, 6), point(9, 6.3)].all(probe => is_covered(probe, plain.polygons()))
}
