// Checks a layout against the rules in NOTES.md, using only what a caller can see.

import thicken { Band, Edge, Junction, Layout, Outline, Point }
import ./geometry { distance_to, edges_of, is_exposed, is_rotation, winding }
import ./networks { Network }

// A network, and its layout without merging.
pub data Plain { network: Network, layout: Layout }

pub fn Plain.new(take network: Network) -> Plain {
  layout = network.lay_out()
  Plain { network, layout }
}

pub fn Plain.expect_rules(self) {
  @expect_own_widths()
  @expect_listed_in_order()
  expect_outlines_on_border(@layout.outlines, @polygons(), @network.slack())
  for outline in @layout.outlines { expect outline.edges.all(edge => @borders_its_source(edge)) }
  for node in 0..@network.nodes.size {
    @expect_shared_corners(node)
    @expect_no_overlap(node)
    @expect_no_spike(node)
  }
}

pub fn Plain.is_short(self, id: Int) -> Bool { @layout.short_links.any(short => short.link == id) }

pub fn Plain.junction_at(self, node: Int) -> read Junction? {
  @layout.junctions.first_where(junction => junction.node == node)
}

fn Plain.expect_own_widths(self) {
  expect @layout.bands.map(band => band.label) == @network.links.map(link => link.label)
  slack = @network.slack()
  for id, link in @network.links {
    band = @layout.bands[id]
    corners = [band.from.left, band.from.right, band.to.right, band.to.left]
    expect corners.all(corner => band.polygon.has(corner))
    if @is_short(id) { continue }

    expect band.polygon == corners
    found = corners.map(corner => @network.relative_to(link, corner))
    (start, end) = (found[0].x, found[3].x)
    expect -slack <= start < end <= @network.length_of(link) + slack
    for at, (x, y) in [
      (start, link.left),
      (start, -link.right),
      (end, -link.right),
      (end, link.left),
    ] {
      expect (found[at] - Point { x, y }).length() <= slack
    }
  }
}

// No node has two junctions, and no link is reported twice.
fn Plain.expect_listed_in_order(self) {
  nodes = @layout.junctions.map(junction => junction.node)
  expect nodes
    == List.filled_by(@network.nodes.size, node => Int(node)).filter(node => nodes.has(node))
  ids = @layout.short_links.map(short => short.link)
  expect ids == List.filled_by(@network.links.size, id => Int(id)).filter(id => ids.has(id))
}

// Returns a band's corners at a node, from right to left as they're seen from there.
pub fn Plain.corners_at(self, node: Int, id: Int) -> List<Point> {
  Band { from, to, .. } = @layout.bands[id]
  if @network.links[id].from == node { [from.right, from.left] } else { [to.left, to.right] }
}

fn Plain.expect_shared_corners(self, node: Int) {
  ids = @network.links_at(node)
  if @junction_at(node) is some(junction) {
    expect ids.size >= 2 and junction.links.sorted() == ids
    expect is_rotation(junction.links, @network.links_around(node))
    expect ids.all(id => @corners_at(node, id).all(corner => junction.polygon.has(corner)))
  } else if ids is [a, b] {
    expect @corners_at(node, a) == @corners_at(node, b).reversed()
  } else {
    expect ids.size < 2
  }
}

fn Plain.expect_no_overlap(self, node: Int) {
  var polygons = @network.links_at(node).map(id => @layout.bands[id].polygon)
  if @junction_at(node) is some(junction) { polygons.push(junction.polygon) }
  expect_apart(polygons, [], @network.slack())
}

// Any overlap or twist is bordered by some edge, so this probes just beside each one. The holes are
// in the first polygon.
pub fn expect_apart(polygons: [List<Point>], holes: [List<Point>], slack: F64) {
  edges = (polygons + holes).flat_map(polygon => edges_of(polygon))
  for (from, to) in edges {
    for (along, across) in [(0.013, 1e-4), (0.013, -1e-4), (0.983, 1e-4), (0.983, -1e-4)] {
      probe = from.mix(to, along) + (to - from).perpendicular() * across
      var windings = polygons.map(polygon => winding(polygon, probe))
      windings[0] += holes.sum(hole => winding(hole, probe))
      is_clean = windings.all(turns => turns >= 0) and windings.sum() <= 1
      expect is_clean or edges.any(((a, b)) => distance_to(a, b, probe) <= slack)
    }
  }
}

// Returns a junction's corners from a band's left corner to the right corner of the next band.
pub fn Plain.rim_after(self, junction: Junction, id: Int) -> List<Point> {
  next = @network.neighbor(junction.node, id, 1)
  (from, to) = (@cut_in(junction, id).1, @cut_in(junction, next).0)
  size = junction.polygon.size
  List.filled_by((to - from).floor_mod(size) + 1, step => junction.polygon[(from + step) % size])
}

// Returns the positions of a band's right and left corners in a junction. They're next to each
// other, except that a short link's cut may bend between them.
fn Plain.cut_in(self, junction: Junction, id: Int) -> (Int, Int) {
  (polygon, corners) = (junction.polygon, @corners_at(junction.node, id))
  for steps in 1..=if @is_short(id) { 2 } else { 1 } {
    for at, corner in polygon {
      end = (at + steps) % polygon.size
      if [corner, polygon[end]] == corners { return (at, end) }
    }
  }

  panic("a band's end isn't an edge of its junction")
}

// Every corner between two links is in the untrimmed band of one of them, or else within the limit
// of the two sides that meet there. A short link's side may also run into the corner at its other
// node. Any other corner is one that wider links need.
fn Plain.expect_no_spike(self, node: Int) {
  junction = @junction_at(node) else return
  network = @network
  var on_rims = List<Point>()
  for id in junction.links {
    next = network.neighbor(node, id, 1)
    (first, second) = (network.seen_from(node, id), network.seen_from(node, next))
    wider_gaps = network.wider_gaps(node, id)
    for corner in @rim_after(junction, id) {
      on_rims.push(corner)
      expect network.is_in_band(id, corner)
        or network.is_in_band(next, corner)
        or network.is_within_limit(node, id, corner)
        or (@is_short(id)
          and network.is_within_limit(first.to, network.neighbor(first.to, id, -1), corner))
        or (@is_short(next) and network.is_within_limit(second.to, next, corner))
        or wider_gaps.any(((wider, it)) => wider.may_cover(node, it, corner))
    }
  }

  for corner in junction.polygon {
    expect on_rims.has(corner) or junction.links.any(id => network.is_in_band(id, corner))
  }
}

// Whether a point is in a band beside the gap on a link's left, or within the limit of its corner,
// or under a bevel from the wider side's square end to anywhere on the narrower side.
fn Network.may_cover(self, node: Int, id: Int, point: Point) -> Bool {
  next = @neighbor(node, id, 1)
  (first, second) = (@seen_from(node, id), @seen_from(node, next))
  bevel = if first.left >= second.right {
    [@point_on(first, 0.0, first.left), @point_on(second, @length_of(second), -second.right)]
  } else {
    [@point_on(first, @length_of(first), first.left), @point_on(second, 0.0, -second.right)]
  }

  @is_in_band(id, point)
    or @is_in_band(next, point)
    or @is_within_limit(node, id, point)
    or winding([@nodes[node]] + bevel, point) == 1
    or distance_to(bevel[0], bevel[1], point) <= @slack()
}

fn Network.is_in_band(self, id: Int, point: Point) -> Bool {
  (link, slack) = (@links[id], @slack())
  Point { x, y } = @relative_to(link, point)
  -slack <= x <= @length_of(link) + slack and -link.right - slack <= y <= link.left + slack
}

// Whether a point is within the limit of the corner that's on the left of a link at a node.
fn Network.is_within_limit(self, node: Int, id: Int, point: Point) -> Bool {
  wider = max(@seen_from(node, id).left, @seen_from(node, @neighbor(node, id, 1)).right)
  distance = (point - @nodes[node]).length() - @slack()
  distance <= 0.0 or distance <= @limit * wider
}

pub fn Plain.polygons(self) -> List<List<Point>> {
  @layout.bands.map(band => band.polygon) + @layout.junctions.map(junction => junction.polygon)
}

// Each edge of a ring is shared exactly with another ring, or is in an outline, or is hidden by the
// opposite wall of a filled room. tests/rooms.tests checks that only those are left out.
pub fn expect_outlines_on_border(outlines: [Outline], rings: [List<Point>], slack: F64) {
  var inner = rings.flat_map(ring => edges_of(ring))
  for outline in outlines {
    expect outline.edges.size >= 3
    expect outline.edges.map(edge => (edge.from, edge.to)) == edges_of(outline.polygon())
    for edge in outline.edges {
      expect edge.from != edge.to
      _ = inner.swap_remove(
        inner.find((edge.from, edge.to)) else panic("an edge is outlined twice")
      )
    }
  }

  for (from, to) in inner {
    expect inner.count(edge => edge == (from, to)) == inner.count(edge => edge == (to, from))
      or not is_exposed(from, to, rings, slack)
  }
}

fn Plain.borders_its_source(self, edge: Edge) -> Bool {
  ends = (edge.from, edge.to)
  match edge.source {
    :link(id, :right) => ends == (@layout.bands[id].from.right, @layout.bands[id].to.right)
    :link(id, :left) => ends == (@layout.bands[id].to.left, @layout.bands[id].from.left)
    :node(node) => if @junction_at(node) is some(junction) {
      edges_of(junction.polygon).has(ends)
    } else {
      @network.links_at(node) is [id] and @corners_at(node, id) == [edge.to, edge.from]
    }
  }
}
