// A network for a test or a script to lay out, and what can be told about it without a layout.

import math { tau }
import thicken { Layout, Link, MergedLayout, Point, lay_out, lay_out_merged }
import ./geometry { points }

pub data Network { nodes: List<Point> = [], links: List<Link> = [], limit: F64 = 4.0 }

pub fn Network.lay_out(self) -> Layout { lay_out(@nodes, @links, @limit) }

pub fn Network.merge(self, min_hole_area: F64 = 0.0) -> MergedLayout {
  lay_out_merged(@nodes, @links, @limit, min_hole_area)
}

pub fn link(from: Int, to: Int, left: F64 = 1.0, right: F64 = 1.0) -> Link {
  Link { from, to, left, right, label: "{from} to {to}" }
}

// Adds a link from each point to the next, with `width` on each side. New nodes are numbered in the
// order that they appear.
pub fn Network.add(take self, width: F64, pairs: [(F64, F64)]) -> Network {
  for node in points(pairs) { _ = @nodes.push_unique(node) }
  ids = points(pairs).filter_map(node => @nodes.find(node))
  for at in 1..ids.size { @links.push(link(ids[at - 1], ids[at], width, width)) }
  self
}

// Adds a link with no label, and with `width` on each side.
pub fn Network.join(edit self, from: Int, to: Int, width: F64) {
  @links.push(Link { from, to, left: width, right: width })
}

// Adds a link to a new node, and returns that.
pub fn Network.extend(edit self, from: Int, to: Point, width: F64) -> Int {
  @join(from, @nodes.size, width)
  @nodes.push(to)
  @nodes.size - 1
}

// Returns a chain in which each point is a node of its own, even if it's repeated.
pub fn road(width: F64, pairs: [(F64, F64)]) -> Network {
  links = List.filled_by(pairs.size - 1, at => link(at, at + 1, width, width))
  Network { nodes: points(pairs), links }
}

// Returns how far rounding may move a point.
pub fn Network.slack(self) -> F64 {
  sizes = @nodes.map(node => node.length()) + @links.map(link => link.left + link.right)
  1e-12 * (sizes.max() else 0.0)
}

// Returns a point's distance along a link as x, and its distance to the left as y.
pub fn Network.relative_to(self, link: Link, point: Point) -> Point {
  direction = (@nodes[link.to] - @nodes[link.from]) / @length_of(link)
  offset = point - @nodes[link.from]
  Point { x: direction.dot(offset), y: direction.cross(offset) }
}

pub fn Network.point_on(self, link: Link, along: F64, across: F64) -> Point {
  direction = (@nodes[link.to] - @nodes[link.from]) / @length_of(link)
  @nodes[link.from] + direction * along + direction.perpendicular() * across
}

pub fn Network.length_of(self, link: Link) -> F64 { (@nodes[link.to] - @nodes[link.from]).length() }

pub fn Network.links_at(self, node: Int) -> List<Int> {
  ids = List.filled_by(@links.size, id => Int(id))
  ids.filter(id => @links[id].from == node or @links[id].to == node)
}

// Returns the links at a node counterclockwise, starting from the lowest numbered one.
pub fn Network.links_around(self, node: Int) -> List<Int> {
  ids = @links_at(node)
  ids.sorted_by(id => angle_between(@nodes, node, @links[ids[0]], @links[id]))
}

// Returns the link that's so many places counterclockwise from another at a node.
pub fn Network.neighbor(self, node: Int, id: Int, places: Int) -> Int {
  ids = @links_around(node)
  at = ids.find(id) else panic("the link isn't at the node")
  ids[(at + places).floor_mod(ids.size)]
}

// Returns a link as it's seen from one of its nodes, which is then its `from` node.
pub fn Network.seen_from(self, node: Int, id: Int) -> Link {
  link = @links[id]
  if link.from == node { return link }
  Link { from: node, to: link.from, left: link.right, right: link.left }
}

// Whether two links that leave a node bend from a straight line by no more than rounding.
pub fn Network.is_nearly_straight(self, first: Link, second: Link) -> Bool {
  [(first, second), (second, first)].any(((link, other)) => {
    tip = @relative_to(link, @nodes[other.to])
    tip.x < 0.0 and tip.y.abs() <= @slack()
  })
}

// Returns the links that are left once the narrowest at a node are taken away.
pub fn Network.without_narrowest(self, node: Int) -> List<Link> {
  links = @links_at(node).map(id => @links[id])
  narrowest = links.map(link => link.left + link.right).min() else return []
  links.filter(link => link.left + link.right - narrowest > 1e-14 * narrowest)
}

// The gap on the left of a link at a node lies within one gap of each network that's left as the
// narrowest links are taken away. Returns those networks, each with the link on its gap's right.
pub fn Network.wider_gaps(self, node: Int, id: Int) -> List<(Network, Int)> {
  var gaps = List<(Network, Int)>(), wider = Network { ..self, links: @without_narrowest(node) }
  while wider.links.size >= 2 {
    ids = wider.links_at(node)
    first = ids.min_by(it => angle_between(@nodes, node, wider.links[it], @links[id])) else break
    gaps.push((wider, first))
    wider.links = wider.without_narrowest(node)
  }

  gaps
}

// Returns the nodes that swallowed links lead to from a node, and that node.
pub fn Network.reached_from(self, node: Int, swallowed: Set<Int>) -> Set<Int> {
  var reached = Set.of([node])
  for _ in swallowed {
    for link in swallowed.map(id => @links[id]) {
      if reached.has(link.from) or reached.has(link.to) { reached.extend([link.from, link.to]) }
    }
  }

  reached
}

// Returns the counterclockwise angle from one link to another at a node, from 0 up to a whole turn.
pub fn angle_between(nodes: [Point], node: Int, from: Link, to: Link) -> F64 {
  a = nodes[from.from + from.to - node] - nodes[node]
  b = nodes[to.from + to.to - node] - nodes[node]
  (b.y.atan2(b.x) - a.y.atan2(a.x)).floor_mod(tau)
}
