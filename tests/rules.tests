// Checks a layout against the rules in NOTES.md, using only what a caller can see.

import thicken { Band, Edge, Junction, Layout, Link, Point }
import ./geometry { distance_to, edges_of, is_covered, is_rotation, probes_beside, winding }
import ./helpers { angle_between }

pub data Case { nodes: List<Point>, links: List<Link>, limit: F64, layout: Layout }

pub fn Case.expect_rules(self) {
  @expect_own_widths()
  @expect_listed_in_order()
  @expect_outlines_on_border()
  for node in 0..@nodes.size {
    @expect_shared_corners(node)
    @expect_no_overlap(node)
    @expect_no_spike(node)
  }
}

// Returns how far rounding may move a point.
pub fn Case.slack(self) -> F64 {
  sizes = @nodes.map(node => node.length()) + @links.map(link => link.left + link.right)
  1e-12 * (sizes.max() else 0.0)
}

// Returns a point's distance along a link as x, and its distance to the left as y.
pub fn Case.relative_to(self, link: Link, point: Point) -> Point {
  direction = (@nodes[link.to] - @nodes[link.from]) / @length_of(link)
  offset = point - @nodes[link.from]
  Point { x: direction.dot(offset), y: direction.cross(offset) }
}

pub fn Case.point_on(self, link: Link, along: F64, across: F64) -> Point {
  direction = (@nodes[link.to] - @nodes[link.from]) / @length_of(link)
  @nodes[link.from] + direction * along + direction.perpendicular() * across
}

pub fn Case.length_of(self, link: Link) -> F64 { (@nodes[link.to] - @nodes[link.from]).length() }

pub fn Case.is_short(self, id: Int) -> Bool { @layout.short_links.any(short => short.link == id) }

pub fn Case.links_at(self, node: Int) -> List<Int> {
  ids = List.filled_by(@links.size, id => Int(id))
  ids.filter(id => @links[id].from == node or @links[id].to == node)
}

// Returns the links at a node counterclockwise, starting from the lowest numbered one.
pub fn Case.links_around(self, node: Int) -> List<Int> {
  ids = @links_at(node)
  ids.sorted_by(id => angle_between(@nodes, node, @links[ids[0]], @links[id]))
}

// Returns the links that are left once the narrowest at a node are taken away.
pub fn Case.without_narrowest(self, node: Int) -> List<Link> {
  links = @links_at(node).map(id => @links[id])
  narrowest = links.map(link => link.left + link.right).min() else return []
  links.filter(link => link.left + link.right - narrowest > 1e-14 * narrowest)
}

// The gap on the left of a link at a node lies within one gap of each network that's left as the
// narrowest links are taken away. Returns those networks, each with the link on its gap's right.
pub fn Case.wider_gaps(self, node: Int, id: Int) -> List<(Case, Int)> {
  var gaps = List<(Case, Int)>(), wider = Case { ..self, links: @without_narrowest(node) }
  while wider.links.size >= 2 {
    ids = wider.links_at(node)
    first = ids.min_by(it => angle_between(@nodes, node, wider.links[it], @links[id])) else break
    gaps.push((wider, first))
    wider.links = wider.without_narrowest(node)
  }

  gaps
}

pub fn Case.junction_at(self, node: Int) -> read Junction? {
  @layout.junctions.first_where(junction => junction.node == node)
}

fn Case.expect_own_widths(self) {
  expect @layout.bands.map(band => band.label) == @links.map(link => link.label)
  slack = @slack()
  for id, link in @links {
    band = @layout.bands[id]
    corners = [band.from.left, band.from.right, band.to.right, band.to.left]
    expect corners.all(corner => band.polygon.has(corner))
    if @is_short(id) { continue }

    expect band.polygon == corners
    found = corners.map(corner => @relative_to(link, corner))
    (start, end) = (found[0].x, found[3].x)
    expect -slack <= start < end <= @length_of(link) + slack
    for at, (x, y) in [
      (start, link.left),
      (start, -link.right),
      (end, -link.right),
      (end, link.left),
    ] {
      expect (found[at] - Point { x, y }).length() <= slack
    }
  }
}

// No node has two junctions, and no link is reported twice.
fn Case.expect_listed_in_order(self) {
  nodes = @layout.junctions.map(junction => junction.node)
  expect nodes == List.filled_by(@nodes.size, node => Int(node)).filter(node => nodes.has(node))
  ids = @layout.short_links.map(short => short.link)
  expect ids == List.filled_by(@links.size, id => Int(id)).filter(id => ids.has(id))
}

// Returns a band's corners at a node, from right to left as they're seen from there.
pub fn Case.corners_at(self, node: Int, id: Int) -> List<Point> {
  Band { from, to, .. } = @layout.bands[id]
  if @links[id].from == node { [from.right, from.left] } else { [to.left, to.right] }
}

fn Case.expect_shared_corners(self, node: Int) {
  ids = @links_at(node)
  if @junction_at(node) is some(junction) {
    expect ids.size >= 2 and junction.links.sorted() == ids
    expect is_rotation(junction.links, @links_around(node))
    expect ids.all(id => @corners_at(node, id).all(corner => junction.polygon.has(corner)))
  } else if ids is [a, b] {
    expect @corners_at(node, a) == @corners_at(node, b).reversed()
  } else {
    expect ids.size < 2
  }
}

fn Case.expect_no_overlap(self, node: Int) {
  var polygons = @links_at(node).map(id => @layout.bands[id].polygon)
  if @junction_at(node) is some(junction) { polygons.push(junction.polygon) }
  @expect_apart(polygons, [])
}

// Any overlap or twist is bordered by some edge, so this probes just beside each one. The holes are
// in the first polygon.
pub fn Case.expect_apart(self, polygons: [List<Point>], holes: [List<Point>]) {
  (edges, slack) = ((polygons + holes).flat_map(polygon => edges_of(polygon)), @slack())
  for (from, to) in edges {
    for (along, across) in [(0.013, 1e-4), (0.013, -1e-4), (0.983, 1e-4), (0.983, -1e-4)] {
      probe = from.mix(to, along) + (to - from).perpendicular() * across
      var windings = polygons.map(polygon => winding(polygon, probe))
      windings[0] += holes.sum(hole => winding(hole, probe))
      is_clean = windings.all(turns => turns >= 0) and windings.sum() <= 1
      expect is_clean or edges.any(((a, b)) => distance_to(a, b, probe) <= slack)
    }
  }
}

// Returns a link as it's seen from one of its nodes, which is then its `from` node.
pub fn Case.seen_from(self, node: Int, id: Int) -> Link {
  link = @links[id]
  if link.from == node { return link }
  Link { from: node, to: link.from, left: link.right, right: link.left }
}

// Whether two links that leave a node bend from a straight line by no more than rounding.
pub fn Case.is_nearly_straight(self, first: Link, second: Link) -> Bool {
  [(first, second), (second, first)].any(((link, other)) => {
    tip = @relative_to(link, @nodes[other.to])
    tip.x < 0.0 and tip.y.abs() <= @slack()
  })
}

// Returns the link that's so many places counterclockwise from another at a node.
pub fn Case.neighbor(self, node: Int, id: Int, places: Int) -> Int {
  ids = @links_around(node)
  at = ids.find(id) else panic("the link isn't at the node")
  ids[(at + places).floor_mod(ids.size)]
}

// Returns a junction's corners from a band's left corner to the right corner of the next band.
pub fn Case.rim_after(self, junction: Junction, id: Int) -> List<Point> {
  next = @neighbor(junction.node, id, 1)
  (from, to) = (@cut_in(junction, id).1, @cut_in(junction, next).0)
  size = junction.polygon.size
  List.filled_by((to - from).floor_mod(size) + 1, step => junction.polygon[(from + step) % size])
}

// Returns the positions of a band's right and left corners in a junction. They're next to each
// other, except that a short link's cut may bend between them.
fn Case.cut_in(self, junction: Junction, id: Int) -> (Int, Int) {
  (polygon, corners) = (junction.polygon, @corners_at(junction.node, id))
  for steps in 1..=if @is_short(id) { 2 } else { 1 } {
    for at, corner in polygon {
      end = (at + steps) % polygon.size
      if [corner, polygon[end]] == corners { return (at, end) }
    }
  }

  panic("a band's end isn't an edge of its junction")
}

// Every corner between two links is in the untrimmed band of one of them, or else within the limit
// of the two sides that meet there. A short link's side may also run into the corner at its other
// node. Any other corner is one that wider links need.
fn Case.expect_no_spike(self, node: Int) {
  junction = @junction_at(node) else return
  var on_rims = List<Point>()
  for id in junction.links {
    next = @neighbor(node, id, 1)
    (first, second) = (@seen_from(node, id), @seen_from(node, next))
    wider_gaps = @wider_gaps(node, id)
    for corner in @rim_after(junction, id) {
      on_rims.push(corner)
      expect @is_in_band(id, corner)
        or @is_in_band(next, corner)
        or @is_within_limit(node, id, corner)
        or (@is_short(id) and @is_within_limit(first.to, @neighbor(first.to, id, -1), corner))
        or (@is_short(next) and @is_within_limit(second.to, next, corner))
        or wider_gaps.any(((wider, it)) => wider.may_cover(node, it, corner))
    }
  }

  for corner in junction.polygon {
    expect on_rims.has(corner) or junction.links.any(id => @is_in_band(id, corner))
  }
}

// Whether a point is in a band beside the gap on a link's left, or within the limit of its corner,
// or under a bevel from the wider side's square end to anywhere on the narrower side.
fn Case.may_cover(self, node: Int, id: Int, point: Point) -> Bool {
  next = @neighbor(node, id, 1)
  (first, second) = (@seen_from(node, id), @seen_from(node, next))
  bevel = if first.left >= second.right {
    [@point_on(first, 0.0, first.left), @point_on(second, @length_of(second), -second.right)]
  } else {
    [@point_on(first, @length_of(first), first.left), @point_on(second, 0.0, -second.right)]
  }

  @is_in_band(id, point)
    or @is_in_band(next, point)
    or @is_within_limit(node, id, point)
    or winding([@nodes[node]] + bevel, point) == 1
    or distance_to(bevel[0], bevel[1], point) <= @slack()
}

fn Case.is_in_band(self, id: Int, point: Point) -> Bool {
  (link, slack) = (@links[id], @slack())
  Point { x, y } = @relative_to(link, point)
  -slack <= x <= @length_of(link) + slack and -link.right - slack <= y <= link.left + slack
}

// Whether a point is within the limit of the corner that's on the left of a link at a node.
fn Case.is_within_limit(self, node: Int, id: Int, point: Point) -> Bool {
  wider = max(@seen_from(node, id).left, @seen_from(node, @neighbor(node, id, 1)).right)
  distance = (point - @nodes[node]).length() - @slack()
  distance <= 0.0 or distance <= @limit * wider
}

pub fn Case.polygons(self) -> List<List<Point>> {
  @layout.bands.map(band => band.polygon) + @layout.junctions.map(junction => junction.polygon)
}

// Whether some of an edge has open space on its right, with no other edge within rounding of it.
pub fn Case.is_exposed(self, from: Point, to: Point, polygons: [List<Point>]) -> Bool {
  others = polygons.flat_map(polygon => edges_of(polygon)).filter(edge => edge != (from, to))
  probes_beside(from, to, polygons, @slack()).any(probe => {
    not is_covered(probe, polygons) and others.all(((a, b)) => distance_to(a, b, probe) > @slack())
  })
}

// Each edge of a polygon is shared exactly with another polygon, or is in an outline, or is hidden
// by the opposite wall of a filled room. tests/rooms.tests checks that only those are left out.
fn Case.expect_outlines_on_border(self) {
  polygons = @polygons()
  var inner = polygons.flat_map(polygon => edges_of(polygon))
  for outline in @layout.outlines {
    expect outline.edges.size >= 3
    expect outline.edges.map(edge => (edge.from, edge.to)) == edges_of(outline.polygon())
    for edge in outline.edges {
      expect edge.from != edge.to and @borders_its_source(edge)
      _ = inner.swap_remove(
        inner.find((edge.from, edge.to)) else panic("an edge is outlined twice")
      )
    }
  }

  for (from, to) in inner {
    expect inner.count(edge => edge == (from, to)) == inner.count(edge => edge == (to, from))
      or not @is_exposed(from, to, polygons)
  }
}

fn Case.borders_its_source(self, edge: Edge) -> Bool {
  ends = (edge.from, edge.to)
  match edge.source {
    :link(id, :right) => ends == (@layout.bands[id].from.right, @layout.bands[id].to.right)
    :link(id, :left) => ends == (@layout.bands[id].to.left, @layout.bands[id].from.left)
    :node(node) => if @junction_at(node) is some(junction) {
      edges_of(junction.polygon).has(ends)
    } else {
      @links_at(node) is [id] and @corners_at(node, id) == [edge.to, edge.from]
    }
  }
}
