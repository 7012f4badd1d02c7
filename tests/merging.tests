// Examples of merging short links, and of filling the small holes that leaves.

import math { tau }
import random
import thicken {
  Band, Link, MergedJunction, MergedLayout, Outline, Point, Problem, lay_out, lay_out_merged, point,
  signed_area,
}
import ./geometry { area_inside, do_cross, edges_of, heading, is_ring, points, total_area }
import ./merged_rules { Merged }
import ./networks { Network, link }

fn MergedLayout.band(self, link: Int) -> Band {
  :band(band) = @bodies[link] else panic("the link was swallowed")
  band
}

fn MergedLayout.only_merged(self) -> MergedJunction {
  [junction] = @merged_junctions.values() else panic("there isn't just one merged junction")
  junction
}

fn MergedLayout.hole_areas(self) -> List<F64> {
  @only_merged().holes.map(hole => -signed_area(hole))
}

// The polygons and the outlines both have this area, and no outline crosses itself.
fn MergedLayout.expect_area(self, area: F64, outline_count: Int = 1) {
  rings = @bodies.filter_map(body => if body is :band(band) { copy band.polygon } else { none })
    + @junctions.map(junction => junction.polygon)
    + @merged_junctions.values().map(junction => junction.polygon)
    + @merged_junctions.values().flat_map(junction => junction.holes)
  expect total_area(rings).is_near(area, 1e-9)
  expect area_inside(@outlines).is_near(area, 1e-9)
  expect @outlines.size == outline_count and not cross(@outlines)
}

// Whether any two edges cross by more than rounding.
fn cross(outlines: [Outline]) -> Bool {
  edges = outlines.flat_map(outline => edges_of(outline.polygon()))
  edges.any(a => edges.any(b => do_cross(a, b, 1e-7)))
}

test "a stub that ends inside a wall leaves no notch" {
  network = Network {}.add(1.0, [(-10, 0), (0, 0), (10, 0)]).add(0.25, [(0, 0), (0, 0.5)])
  layout = network.merge()
  expect layout.short_links.map(short => (short.link, short.needed)) == [(2, 1.0)]
  expect layout.bodies[2] == :swallowed("1 to 3", 1)
  expect layout.bodies.map(body => copy body.label()) == ["0 to 1", "1 to 2", "1 to 3"]

  junction = layout.merged_junctions[1]
  expect junction.node == 1 and junction.nodes == [1, 3] and junction.swallowed == [2]
  expect is_ring(junction.polygon, [(-0.25, -1), (0.25, -1), (0.25, 1), (-0.25, 1)])
  layout.expect_area(40.0)
  expect signed_area(network.lay_out().outlines[0].polygon()) < 39.9
}

test "a street that bends inside an avenue starts at its edge" {
  network = Network {}.add(8.0, [(-30, 0), (0, 0), (30, 0)]).add(3.0, [(0, 0), (3, 4), (3, 30)])
  (layout, plain) = (network.merge(), network.lay_out())
  expect layout.band(0) == plain.bands[0] and layout.band(1) == plain.bands[1]
  expect layout.band(3).polygon == [point(0, 8), point(6, 8), point(6, 30), point(0, 30)]

  junction = layout.only_merged()
  corners = [point(0, 8), point(0, -8), point(9.75, -8), point(9.75, 8), point(6, 8)]
  expect junction.swallowed == [2] and junction.polygon.size == corners.size
  expect every at, corner in corners { (junction.polygon[at] - corner).length() < 1e-12 }
  layout.expect_area(1092.0)
}

test "a staggered crossing is one junction, which swallows a link that isn't short" {
  layout = Network {}
    .add(8.0, [(-30, 0), (-2, 0), (0, 0), (2, 0), (3.5, 0), (30, 0)])
    .add(4.0, [(0, 0), (0, 30)])
    .add(4.0, [(-2, 0), (-2, -30)])
    .merge()
  expect layout.short_links.map(short => short.link) == [1, 2]

  junction = layout.only_merged()
  expect junction.node == 1 and junction.nodes == [1, 2, 3, 4] and junction.swallowed == [1, 2, 3]
  expect is_ring(junction.polygon, [(-6, -8), (2, -8), (4, -8), (4, 8), (-4, 8), (-6, 8)])
  expect junction.links == [0, 6, 4, 5] and layout.junctions.is_empty()
  layout.expect_area(1312.0)
}

test "a slip road and its main road are both cut back to where they part" {
  layout =
    Network {}.add(6.0, [(-40, 0), (0, 0), (60, 0)]).add(2.0, [(0, 0), (4, 3), (52, 17)]).merge()
  junction = layout.only_merged()
  expect junction.swallowed == [2] and signed_area(junction.polygon).is_near(1992.0 / 7.0, 1e-9)

  (main, slip) = (layout.band(1).from, layout.band(3).from)
  expect (slip.left.mix(slip.right, 0.5) - point(4, 3)).length().is_near(123.0 / 7.0, 1e-9)
  expect main.left.x.is_near(150.0 / 7.0, 1e-9) and main.left == slip.right
  expect layout.band(0).to.left.x == 0.0
  layout.expect_area(9500.0 / 7.0)
}

// The roads end this far from the middle, and the island runs from (-2, -2) to (2, 2).
fn roundabout(first_end: F64 = 20.0, other_ends: F64 = 20.0) -> Network {
  Network {}
    .add(1.0, [(3, 0), (3, 3), (0, 3), (-3, 3), (-3, 0), (-3, -3), (0, -3), (3, -3), (3, 0)])
    .add(2.5, [(3, 0), (first_end, 0)])
    .add(2.5, [(0, 3), (0, other_ends)])
    .add(2.5, [(-3, 0), (-other_ends, 0)])
    .add(2.5, [(0, -3), (0, -other_ends)])
}

test "a roundabout keeps its island as a hole" {
  layout = roundabout().merge()
  junction = layout.only_merged()
  expect junction.node == 0 and junction.swallowed == [0, 1, 2, 3, 4, 5, 6, 7]
  expect junction.polygon.size == 12 and junction.polygon.all(it => it.max_abs_component() == 4.0)
  expect signed_area(junction.polygon) == 64.0 and junction.holes.size == 1
  expect is_ring(junction.holes[0], [(-2, -2), (-2, 2), (2, 2), (2, -2)])

  layout.expect_area(368.0, outline_count: 2)
  expect layout.outlines[1].polygon() == junction.holes[0]
  expect layout.outlines[1].edges.all(edge => edge.source == :node(0))
}

fn double_roundabout() -> Network {
  roundabout(first_end: 5.0)
    .add(1.0, [(5, 0), (5, -2), (7, -2), (9, -2), (9, 0), (9, 2), (7, 2), (5, 2), (5, 0)])
    .add(2.5, [(7, 2), (7, 20)])
    .add(2.5, [(7, -2), (7, -20)])
    .add(2.5, [(9, 0), (27, 0)])
}

test "a hole that's under the size is filled, and has no outline" {
  layout = roundabout().merge(min_hole_area: 16.5)
  junction = layout.only_merged()
  expect junction.node == 0 and junction.holes.is_empty() and junction.links == [8, 9, 10, 11]
  expect signed_area(junction.polygon) == 64.0
  expect junction.polygon.all(corner => corner.max_abs_component() == 4.0)
  layout.expect_area(384.0)
}

test "a hole of just that size stays, and a size that isn't positive fills nothing" {
  layout =
    roundabout().merge(min_hole_area: each(16.0, 0.0, -0.0, -1.0, -F64.infinity(), 0.0 / 0.0))
  expect layout.only_merged().holes.size == 1
  expect is_ring(layout.only_merged().holes[0], [(-2, -2), (-2, 2), (2, 2), (2, -2)])
  layout.expect_area(368.0, outline_count: 2)
  expect layout == roundabout().merge()
}

test "a junction that no band meets keeps its outer outline, even if that's under the size" {
  (size, area, outline_count) = each((20.0, 64.0, 1), (100.0, 64.0, 1), (10.0, 48.0, 2))
  layout = roundabout(3.5, 3.5).merge(min_hole_area: size)
  expect layout.only_merged().swallowed.size == 12
  expect layout.only_merged().holes.size == outline_count - 1
  expect layout.outlines.all(outline => outline.edges.all(edge => edge.source == :node(0)))
  layout.expect_area(area, outline_count)
}

test "each hole is judged alone" {
  both = double_roundabout().merge(min_hole_area: 4.0)
  expect both.hole_areas() == [16.0, 4.0]
  both.expect_area(575.0, outline_count: 3)

  larger = double_roundabout().merge(min_hole_area: 5.0)
  expect larger.hole_areas() == [16.0]
  larger.expect_area(579.0, outline_count: 2)

  neither = double_roundabout().merge(min_hole_area: F64.infinity())
  expect neither.hole_areas().is_empty()
  neither.expect_area(595.0)
}

test "a small room stays open" {
  layout = Network {}.add(1.0, [(0, 0), (3, 0), (3, 3), (0, 3), (0, 0)]).merge(min_hole_area: 100.0)
  expect layout.short_links.is_empty() and layout.merged_junctions.is_empty()
  expect layout.outlines.any(outline => signed_area(outline.polygon()) == -1.0)
  layout.expect_area(24.0, outline_count: 2)
}

test "so does a block beside a merged junction" {
  network = roundabout().add(0.5, [(20, 0), (20, 20), (0, 20)])
  layout = network.merge(min_hole_area: F64.infinity())
  expect layout.hole_areas().is_empty()
  expect layout.outlines.size == 2 and layout.outlines == network.merge().outlines[..2]
}

test "a hole stays if a band ends in it or crosses it, since filling it would cover the band" {
  (end, area, outline_count) = each((0.0, 369.0, 2), (-3.0, 370.0, 3))
  network = roundabout().add(0.25, [(3, 0), (end, 0)])
  layout = network.merge(min_hole_area: F64.infinity())
  expect layout.bodies[12] is :band(_) and layout.hole_areas() == [16.0]
  expect layout == network.merge()
  layout.expect_area(area, outline_count)
}

test "that doesn't keep the junction's other holes open" {
  layout = double_roundabout().add(0.25, [(9, 0), (7, 0)]).merge(min_hole_area: 20.0)
  expect layout.hole_areas() == [4.0]
  layout.expect_area(591.5, outline_count: 2)
}

test "a separate network in a filled hole keeps its band and its outline" {
  layout = roundabout().add(0.5, [(-1, 0), (1, 0)]).merge(min_hole_area: 20.0)
  expect layout.hole_areas().is_empty()
  layout.expect_area(386.0, outline_count: 2)
}

fn call_with_limit(
  network: Network,
  lay_out: fn([Point], [Link], F64) -> MergedLayout fails Problem,
) -> MergedLayout {
  lay_out(network.nodes, network.links, 4.0)
}

test "a caller that passes the function by name, and gives no size, still can" {
  expect call_with_limit(roundabout(), lay_out_merged) == roundabout().merge()
}

test "a small ring on its own is one solid junction" {
  layout = Network {}.add(1.0, [(0, 0), (1, 0), (1, 1), (0, 1), (0, 0)]).merge()
  junction = layout.only_merged()
  expect is_ring(junction.polygon, [(-1, -1), (2, -1), (2, 2), (-1, 2)])
  expect junction.holes.is_empty() and junction.links.is_empty()
  expect layout.bodies.all(body => body is :swallowed(_, 0))
  layout.expect_area(9.0)
}

test "a thick wall still doesn't poke through a thin one" {
  layout =
    Network {}.add(0.1, [(-10, 0), (0, 0), (0.5, 0), (10, 0)]).add(1.0, [(0, 0), (6, 8)]).merge()
  expect layout.only_merged().swallowed == [1] and layout.band(2).from.left.x.is_near(1.325, 1e-12)
  expect layout.outlines[0].polygon().all(corner => corner.y >= -0.1 - 1e-12)
  layout.expect_area(23.75)
}

test "a taper stops at the end of a swallowed link" {
  layout = Network {}.add(3.0, [(-10, 0), (0, 0)]).add(1.0, [(0, 0), (1, 0)]).merge()
  expect layout.only_merged().swallowed == [1]
  expect is_ring(layout.only_merged().polygon, [(0, -3), (1, -2), (1, 2), (0, 3)])
  layout.expect_area(65.0)
}

test "a link that lies along another for its whole length is swallowed" {
  layout = Network {}.add(1.0, [(10, 0), (0, 0), (0, 2), (6, 2)]).merge()
  expect layout.short_links.map(short => short.link) == [1]
  expect layout.only_merged().swallowed == [1, 2]
  expect is_ring(layout.band(0).polygon, [(10, -1), (10, 1), (6, 1), (6, -1)])
  expect is_ring(layout.only_merged().polygon, [(-1, -1), (6, -1), (6, 1), (6, 3), (-1, 3)])
  layout.expect_area(36.0)
}

test "a crossing of streets with a vertex every 3 to 20 m has one clean outline" {
  var rng = random.new(1), tangled = 0
  for _ in 0..200 {
    var nodes: List<Point> = [point(5e5, 5e6)], links = List<Link>()
    turn = tau * rng.float()
    for street in 0..4 {
      width = if street % 2 == 0 { 8.0 } else { 4.0 }
      var angle = turn + tau * (F64(street) + 0.4 * rng.float()) / 4.0, last = 0
      for _ in 0..6 {
        angle += 0.2 * (rng.float() - 0.5)
        links.push(link(last, nodes.size, width, width))
        nodes.push(nodes[last] + heading(angle) * (3.0 + 17.0 * rng.float()))
        last = nodes.size - 1
      }
    }

    if cross(lay_out(nodes, links).outlines) { tangled += 1 }
    layout = lay_out_merged(nodes, links)
    expect layout.outlines.size == 1 and not cross(layout.outlines)
  }

  expect tangled > 100
}

test "a room beside a merged junction has an outline only if it's open" {
  // The room is an octagon, and a stub is hidden in one of its walls.
  (width, swallowed_count, outline_count) = each((9.0, 1, 2), (10.0, 9, 1))
  corners = List.filled_by(8, at => tau * F64(at) / 8.0).map(it => heading(it) * 10.0)
  links = List.filled_by(8, at => link(at, (at + 1) % 8, width, 1.0)) + [link(0, 8, 0.1, 0.1)]
  layout = lay_out_merged(corners + [point(10.5, 0)], links)
  expect layout.only_merged().swallowed.size == swallowed_count
  expect layout.outlines.size == outline_count
}

test "merging refuses what's refused without it" {
  expect lay_out_merged([], [], 0.5) fails :bad_miter_limit
  expect lay_out_merged([point(0, 0)], [link(0, 1)]) fails :unknown_node(0, 1)
  expect lay_out_merged([], []).outlines.is_empty()
}

fn expect_rules(pairs: [(F64, F64)], links: [Link], limit: F64 = 4.0) {
  Merged(Network { nodes: points(pairs), links, limit }).expect_rules()
}

test "a miter that's billions of widths long doesn't blur the links beside it" {
  nodes: List<(F64, F64)> = [
    (5.000000001489624, 5.000000000534865),
    (15.000000000693948, 15.000000001676831),
    (10.000000003176384, 10.000000000354541),
    (0, 5),
  ]

  wide = 1.5523295606949477
  expect_rules(
    nodes,
    [link(2, 3, 1.0, 0.5), link(0, 1, 0.0, wide), link(1, 2, wide, 1.0)],
    F64.infinity(),
  )
}

test "a centerline that strays into a band by a rounding error doesn't split the band's end" {
  nodes: List<(F64, F64)> = [
    (500000.0000024958, 4999999.9999951385),
    (499998.05192884005, 5000000.45276655),
    (499999.02596533694, 5000000.226379903),
    (499997.53065844986, 5000002.627231525),
    (499999.8630085552, 5000008.24506894),
    (499996.2408430745, 4999992.660464325),
    (499991.2336623963, 5000002.037465019),
  ]

  links = [
    link(0, 1, 1.0, 0.0),
    link(1, 2, 1.0, 0.0),
    link(2, 3, 1.0, 0.0),
    link(1, 4, 0.5, 0.5),
    link(1, 5, 0.5, 0.5),
    link(2, 6, 0.0, 4.0),
    link(0, 2, 0.0, 4.0),
  ]
  expect_rules(nodes, links)
}

test "a thin band survives at a junction whose other links are rounded more coarsely" {
  links = [link(0, 1), link(1, 2, 1e-11, 1e-11), link(1, 3)]
  expect_rules([(1e3, 0), (0, 0), (0, 5), (0, -0.5)], links)
}

test "a link with next to no width holds a junction together, however large that is" {
  // The stub at (0, 0) makes the thin link too short, and the long road coarsens the rounding.
  count = each(3, 40)
  zigzag = List.filled_by(count, at => (F64(at) / 4.0, F64(at % 2) / 4.0))
  network = Network {}
    .add(1e-11, [(0, 0), (6, 0)])
    .add(1.0, [(1e3, 0), (6, 0)])
    .add(1.0, [(0, 0), (1, 0.1)])
    .add(1.0, zigzag.map(((x, y)) => (-x, y)))
  layout = network.merge()
  expect layout.only_merged().swallowed.size == count + 1
  expect layout.only_merged().polygon.any(corner => corner.x < 0.0)
}

test "a band that's barely longer than rounding keeps its corners" {
  nodes: List<(F64, F64)> = [
    (8.220272453632298e-12, 6.17781841862538e-12),
    (-0.3590114310748768, 0.9333331625739599),
    (-0.7180228621601314, 1.8666663251589326),
    (-1.651356024723297, 1.5076548940770602),
    (0.5743217315000082, 1.292344593675533),
    (-8.32838929338681, 2.1535857952970465),
    (1.5792640638159354, 7.036044699754829),
    (-0.5027125617568738, 4.092344081379233),
    (8.399998463133748, 3.2311028797431374),
  ]

  thin = [(0, 1), (1, 2), (2, 3)].map(((from, to)) => link(from, to, 0.25, 0.25))
  expect_rules(
    nodes,
    thin
      + [link(1, 4), link(4, 5), link(2, 6, 0.0, 2.0), link(3, 7, 2.0, 2.0), link(7, 8, 2.0, 2.0)],
  )
}
