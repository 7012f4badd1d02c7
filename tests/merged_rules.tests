// Checks merged layouts of random networks against the rules in NOTES.md, using only what a caller
// can see.

import random
import thicken { Band, Edge, MergedJunction, MergedLayout, Point, signed_area }
import ./geometry { distance_to, edges_of, is_rotation, winding }
import ./networks { Network }
import ./random_networks {
  any_origin, crowded_network, mixed_network, networks_per_seed, random_junction,
}
import ./rules { expect_apart, expect_outlines_on_border }

// A network, and its merged layout.
pub data Merged { network: Network, layout: MergedLayout }

pub fn Merged.new(take network: Network, min_hole_area: F64 = 0.0) -> Merged {
  layout = network.merge(min_hole_area) catch problem {
    panic("{problem}, in {network.nodes} with {network.links} and a limit of {network.limit}")
  }

  Merged { network, layout }
}

pub fn Merged.expect_rules(self) {
  @expect_fit()

  // Stray links move their nodes, so tests/stray_model.tests has other layouts to compare those
  // with.
  plain = @network.lay_out()
  has_stray = plain.short_links.any(short => {
    short.length < (@network.links[short.link].left + @network.links[short.link].right) / 100.0
  })

  if has_stray { return }
  expect @layout.short_links == plain.short_links
  expect @layout.junctions == plain.junctions.filter(it => @name_of(it.node) is none)
  if @layout.short_links.is_empty() {
    expect @layout.merged_junctions.is_empty() and @layout.outlines == plain.outlines
  }

  for id in 0..@network.links.size { @expect_part_of_plain_band(id, plain.bands[id]) }
}

// Checks the rules that don't need the plain layout.
pub fn Merged.expect_fit(self) {
  expect @layout.bodies.map(body => copy body.label()) == @network.links.map(link => link.label)
  expect @layout.merged_junctions.keys().is_sorted()
  for id in 0..@network.links.size { @expect_band_or_junction(id) }
  for name, junction in @layout.merged_junctions {
    expect junction.node == name
    @expect_members(junction)
    @expect_shared_corners(junction)
    expect signed_area(junction.polygon) > 0.0 and junction.holes.all(it => signed_area(it) < 0.0)
    expect_apart([copy junction.polygon] + @bands_at(junction), junction.holes, @network.slack())
  }

  expect_outlines_on_border(@layout.outlines, rings_in(@layout), @network.slack())
  for outline in @layout.outlines { expect outline.edges.all(edge => @borders_its_source(edge)) }
  @expect_outlines_around_solid()
}

pub fn Merged.band(self, id: Int) -> Band? {
  if @layout.bodies[id] is :band(band) { band } else { none }
}

pub fn Merged.bands_at(self, junction: MergedJunction) -> List<List<Point>> {
  Set.of(junction.links).keys().filter_map(id => @band(id).map(band => band.polygon))
}

pub fn Merged.name_of(self, node: Int) -> Int? {
  @layout.merged_junctions.values().first_where(junction => junction.nodes.has(node))?.node
}

pub fn rings_of(junction: MergedJunction) -> List<List<Point>> {
  [copy junction.polygon] + junction.holes
}

fn Merged.expect_band_or_junction(self, id: Int) {
  swallowers = @layout.merged_junctions.values().filter(junction => junction.swallowed.has(id))
  match @layout.bodies[id] {
    :swallowed(_, name) => expect swallowers.map(junction => junction.node) == [name]
    :band(band) => {
      expect swallowers.is_empty() and not @layout.short_links.any(short => short.link == id)
      expect band.polygon == [band.from.left, band.from.right, band.to.right, band.to.left]
    }
  }
}

// A band is a length of the plain one, and is the same at an end that isn't merged.
fn Merged.expect_part_of_plain_band(self, id: Int, plain: Band) {
  (link, slack) = (@network.links[id], @network.slack())
  band = @band(id) else return
  expect band.from == plain.from or @name_of(link.from) is not none
  expect band.to == plain.to or @name_of(link.to) is not none

  [a, b, c, d] = band.polygon.map(corner => @network.relative_to(link, corner)) else return
  expect a.x.is_near(b.x, slack) and c.x.is_near(d.x, slack) and a.x < d.x
  expect [a.y - link.left, b.y + link.right, c.y + link.right, d.y - link.left].all(
    off => off.abs() <= slack
  )
  expect a.x >= @network.relative_to(link, plain.from.left).x - slack
  expect d.x <= @network.relative_to(link, plain.to.left).x + slack
}

// A junction's nodes are those that its swallowed links lead to from its lowest.
fn Merged.expect_members(self, junction: MergedJunction) {
  reached = @network.reached_from(junction.node, Set.of(junction.swallowed))
  expect junction.nodes == reached.keys().sorted() and junction.nodes[0] == junction.node
  ids = Set.of(junction.nodes.flat_map(node => @network.links_at(node))).keys().sorted()
  expect junction.swallowed == ids.filter(id => @band(id) is none)
}

// Each end of a band at the junction is one of its edges, and they're listed in the order of those.
fn Merged.expect_shared_corners(self, junction: MergedJunction) {
  var ends = List<(Int, (Point, Point))>()
  for id, link in @network.links {
    band = @band(id) else continue
    if junction.nodes.has(link.from) { ends.push((id, (band.from.right, band.from.left))) }
    if junction.nodes.has(link.to) { ends.push((id, (band.to.left, band.to.right))) }
  }

  var listed = 0
  for ring in rings_of(junction) {
    found = edges_of(ring).flat_map(edge => ends.filter(end => end.1 == edge).map(end => end.0))
    if found.is_empty() { continue }
    expect is_rotation(junction.links[listed..listed + found.size], found)
    listed += found.size
  }

  expect listed == ends.size and listed == junction.links.size
}

// Returns the polygons of a layout's bands and junctions, and their holes.
pub fn rings_in(layout: MergedLayout) -> List<List<Point>> {
  layout.bodies.filter_map(body => if body is :band(band) { copy band.polygon } else { none })
    + layout.junctions.map(junction => junction.polygon)
    + layout.merged_junctions.values().flat_map(junction => rings_of(junction))
}

// The outlines wind counterclockwise around what's solid, and around nothing else.
fn Merged.expect_outlines_around_solid(self) {
  (rings, slack) = (rings_in(@layout), @network.slack())
  (edges, outlines) =
    (rings.flat_map(ring => edges_of(ring)), @layout.outlines.map(it => it.polygon()))
  for (from, to) in edges {
    probe = from.mix(to, 0.37) - (to - from).perpendicular() * 0.01
    turns = outlines.sum(outline => winding(outline, probe))
    expect (if rings.sum(ring => winding(ring, probe)) > 0 { turns > 0 } else { turns == 0 })
      or edges.any(((a, b)) => distance_to(a, b, probe) <= slack)
  }
}

fn Merged.borders_its_source(self, edge: Edge) -> Bool {
  ends = (edge.from, edge.to)
  match edge.source {
    :link(id, :right) => @band(id) is some(band) and ends == (band.from.right, band.to.right)
    :link(id, :left) => @band(id) is some(band) and ends == (band.to.left, band.from.left)
    :node(node) => if @layout.merged_junctions.get(node) is some(junction) {
      rings_of(junction).any(ring => edges_of(ring).has(ends))
    } else if @layout.junctions.first_where(it => it.node == node) is some(junction) {
      @name_of(node) is none and edges_of(junction.polygon).has(ends)
    } else {
      @name_of(node) is none and @dead_end_at(node) == ends
    }
  }
}

fn Merged.dead_end_at(self, node: Int) -> (Point, Point)? {
  [id] = @network.links_at(node) else return none
  Band { from, to, .. } = try @band(id)
  if @network.links[id].from == node { (from.left, from.right) } else { (to.right, to.left) }
}

test "a random network keeps the rules when it's merged" (seed: u64) {
  var rng = random.new(seed)
  for _ in 0..networks_per_seed { Merged(mixed_network(edit rng)).expect_rules() }
  for length in [0.1, 1.0] { Merged(random_junction(edit rng, length)).expect_rules() }
}

test "a crowded network keeps the rules when it's merged, however little it's shaken" (seed: u64) {
  var rng = random.new(seed)
  for shake in [0.0, 0.9] + List.filled_by(6, _ => F64(10).pow(-16.0 * rng.float())) {
    Merged(crowded_network(edit rng, shake, any_origin(edit rng))).expect_rules()
  }
}
