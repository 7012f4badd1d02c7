// Examples of filling the small holes that merging leaves.

import thicken { Link, MergedLayout, Point, Problem, lay_out_merged, signed_area }
import ./geometry { is_ring, total_area }
import ./merged_rules { rings_in }
import ./merging { expect_area, only_merged, roundabout }
import ./networks { Network }

fn MergedLayout.hole_areas(self) -> List<F64> {
  only_merged(self).holes.map(hole => -signed_area(hole))
}

fn double_roundabout() -> Network {
  roundabout(first_end: 5.0)
    .add(1.0, [(5, 0), (5, -2), (7, -2), (9, -2), (9, 0), (9, 2), (7, 2), (5, 2), (5, 0)])
    .add(2.5, [(7, 2), (7, 20)])
    .add(2.5, [(7, -2), (7, -20)])
    .add(2.5, [(9, 0), (27, 0)])
}

test "a hole that's under min_hole_area is filled, and has no outline" {
  layout = roundabout().merge(min_hole_area: 16.5)
  junction = only_merged(layout)
  expect junction.node == 0 and junction.holes.is_empty() and junction.links == [8, 9, 10, 11]
  expect signed_area(junction.polygon) == 64.0
  expect junction.polygon.all(corner => corner.max_abs_component() == 4.0)
  expect_area(layout, 384.0)
}

test "no hole is filled by default, however small" {
  Network { nodes, links, .. } = roundabout()
  layout = lay_out_merged(
    nodes.map(node => node * 0.001),
    links.map(link => Link { ..link, left: link.left * 0.001, right: link.right * 0.001 }),
  )

  expect layout.hole_areas() is [area] and area.is_near(0.000016, 1e-15)
  expect layout.outlines.size == 2 and total_area(rings_in(layout)).is_near(0.000368, 1e-15)
}

test "a hole of just min_hole_area stays, and a size that isn't positive fills nothing" {
  layout =
    roundabout().merge(min_hole_area: each(16.0, 0.0, -0.0, -1.0, -F64.infinity(), 0.0 / 0.0))
  expect only_merged(layout).holes.size == 1
  expect is_ring(only_merged(layout).holes[0], [(-2, -2), (-2, 2), (2, 2), (2, -2)])
  expect_area(layout, 368.0, outline_count: 2)
  expect layout == roundabout().merge()
}

test "a junction that no band meets keeps its outer outline, even if that's under min_hole_area" {
  (size, area, outline_count) = each((20.0, 64.0, 1), (100.0, 64.0, 1), (10.0, 48.0, 2))
  layout = roundabout(3.5, 3.5).merge(min_hole_area: size)
  expect only_merged(layout).swallowed.size == 12
  expect only_merged(layout).holes.size == outline_count - 1
  expect layout.outlines.all(outline => outline.edges.all(edge => edge.source == :node(0)))
  expect_area(layout, area, outline_count)
}

test "each of a junction's holes is filled or kept by its own area" {
  both = double_roundabout().merge(min_hole_area: 4.0)
  expect both.hole_areas() == [16.0, 4.0]
  expect_area(both, 575.0, outline_count: 3)

  larger = double_roundabout().merge(min_hole_area: 5.0)
  expect larger.hole_areas() == [16.0]
  expect_area(larger, 579.0, outline_count: 2)

  neither = double_roundabout().merge(min_hole_area: F64.infinity())
  expect neither.hole_areas().is_empty()
  expect_area(neither, 595.0)
}

test "a room stays open, even if it's under min_hole_area" {
  layout = Network {}.add(1.0, [(0, 0), (3, 0), (3, 3), (0, 3), (0, 0)]).merge(min_hole_area: 100.0)
  expect layout.short_links.is_empty() and layout.merged_junctions.is_empty()
  expect layout.outlines.any(outline => signed_area(outline.polygon()) == -1.0)
  expect_area(layout, 24.0, outline_count: 2)
}

test "an island with a band along its edge is a room, which min_hole_area leaves" {
  layout = Network {}
    .add(2.75, [(3, 0), (3, 3), (-3, 3), (-3, -3), (3, -3), (3, 0)])
    .add(2.5, [(3, 0), (20, 0)])
    .merge(min_hole_area: each(1.0, F64.infinity()))
  expect only_merged(layout).swallowed == [0, 4] and layout.hole_areas().is_empty()
  expect layout.outlines.any(outline => signed_area(outline.polygon()) == -0.25)
  expect_area(layout, 203.25, outline_count: 2)
}

test "a block beside a merged junction stays open, even if it's under min_hole_area" {
  network = roundabout().add(0.5, [(20, 0), (20, 20), (0, 20)])
  layout = network.merge(min_hole_area: F64.infinity())
  expect layout.hole_areas().is_empty()
  expect layout.outlines.size == 2 and layout.outlines == network.merge().outlines[..2]
}

test "a hole stays if a band ends in it or crosses it, since filling it would cover the band" {
  (end, area, outline_count) = each((0.0, 369.0, 2), (-3.0, 370.0, 3))
  network = roundabout().add(0.25, [(3, 0), (end, 0)])
  layout = network.merge(min_hole_area: F64.infinity())
  expect layout.bodies[12] is :band(_) and layout.hole_areas() == [16.0]
  expect layout == network.merge()
  expect_area(layout, area, outline_count)
}

test "a band in one hole doesn't keep its junction's other holes open" {
  layout = double_roundabout().add(0.25, [(9, 0), (7, 0)]).merge(min_hole_area: 20.0)
  expect layout.hole_areas() == [4.0]
  expect_area(layout, 591.5, outline_count: 2)
}

test "a separate network in a filled hole keeps its band and its outline" {
  layout = roundabout().add(0.5, [(-1, 0), (1, 0)]).merge(min_hole_area: 20.0)
  expect layout.hole_areas().is_empty()
  expect_area(layout, 386.0, outline_count: 2)
}

fn call_with_limit(
  network: Network,
  lay_out: fn([Point], [Link], F64) -> MergedLayout fails Problem,
) -> MergedLayout {
  lay_out(network.nodes, network.links, 4.0)
}

test "lay_out_merged can be passed as a function that takes no min_hole_area" {
  expect call_with_limit(roundabout(), lay_out_merged) == roundabout().merge()
}
