import ./frame { frame_of }
import ./network { Link }
import /tests/geometry { is_ring, points, total_area }
import /tests/networks { link }

fn footprint(part: Part, pairs: [(F64, F64)], links: [Link], miter_limit: F64 = 4.0) -> Region {
  frame = frame_of(points(pairs), links, miter_limit)
  var footprints = Footprints(frame, miter_limit)
  for node in 0..pairs.size { footprints.add_around(frame, node) }
  footprints.of(part)
}

fn has_area(region: Region, area: F64) -> Bool { total_area(region).is_near(area, 1e-12) }

test "links of one width cover their rectangles, and their bend adds its miter or bevel" {
  (nodes, links) = ([(0.0, 0.0), (0.5, 0.0), (0.0, 5.0)], [link(0, 1), link(0, 2)])
  expect is_ring(footprint(:link(0), nodes, links)[0], [
    (0, 1),
    (0, 0),
    (0, -1),
    (0.5, -1),
    (0.5, 0),
    (0.5, 1),
  ])
  expect is_ring(footprint(:node(0), nodes, links)[0], [(0, 0), (-1, 0), (-1, -1), (0, -1)])
  expect is_ring(footprint(:node(0), nodes, links, 1.0)[0], [(0, 0), (-1, 0), (0, -1)])
  expect footprint(:node(1), nodes, links).is_empty()
}

test "a thick wall loses what would poke through a thin one, at either end or at both" {
  nodes = [(0.0, 0.0), (6.0, 8.0), (-9.0, 0.0), (0.5, 0.0), (5.5, 8.0), (15.0, 8.0)]
  (below, above) =
    ([link(0, 2, 0.1, 0.1), link(0, 3, 0.1, 0.1)], [link(1, 4, 0.1, 0.1), link(1, 5, 0.1, 0.1)])
  lost = 0.5 * (5.0 / 6.0) * 0.625
  expect has_area(footprint(:link(0), nodes, [link(0, 1)] + each(below, above)), 20.0 - lost)
  expect has_area(footprint(:link(0), nodes, [link(0, 1)] + below + above), 20.0 - 2.0 * lost)
}

test "a taper is cut off at the end of its link" {
  nodes = [(0.0, 0.0), (-10.0, 0.0), (1.0, 0.0)]
  tapers = footprint(:node(0), nodes, [link(1, 0, 3.0, 3.0), link(0, 2)])
  expect tapers.size == 2 and has_area(tapers, 3.0)
  expect tapers.any(taper => is_ring(taper, [(0, 3), (0, 1), (1, 1), (1, 2)]))
}

test "a node adds the miter of wider links, even where a stub would hide it by running on" {
  nodes = [(0.0, 0.0), (10.0, -1.0), (-10.0, -1.0), (0.0, 0.25)]
  miters = footprint(:node(0), nodes, [link(0, 1), link(0, 2), link(0, 3, 0.5, 0.5)])
  expect has_area(miters, 0.1)
}
