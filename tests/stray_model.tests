// Splits nodes of random networks in two, with a stray link between the halves. Merging has to give
// what it does for the whole nodes, which are halfway along those links.

import math { tau }
import random { Rng }
import thicken { Corners, Link, Point, lay_out, lay_out_merged, point }
import ./geometry { distance_to, edges_of, heading, is_like, total_area }
import ./merged_rules { Merged, rings_in, rings_of }
import ./networks { Network, road }
import ./random_networks { any_origin, crowded_network, random_junction }

// The new nodes and links come after the whole network's own.
data Split { whole: Network, nodes: List<Point>, links: List<Link> }

// Moves a node back by `offset`, and adds one as far ahead. That takes any of its links but `kept`.
fn Split.add_stray(edit self, edit rng: Rng, node: Int, width: F64, offset: Point, kept: Int = -1) {
  twin = @nodes.size
  @nodes.push(@nodes[node] + offset)
  @nodes[node] = @nodes[node] - offset
  for id, edit link in @links {
    if id == kept or rng.below(2) == 0 { continue }
    if link.from == node { link.from = twin }
    if link.to == node { link.to = twin }
  }

  left = width * F64(rng.below(3)) / 2.0
  @links.push(Link { from: node, to: twin, left, right: width - left })
}

fn Split.repeat_nodes(edit self, edit rng: Rng) {
  for _ in 0..rng.below(4) {
    link = rng.choice(@links) else return
    @add_stray(edit rng, link.to, link.left + link.right, Point.zero())
  }
}

fn Split.step_back(edit self, edit rng: Rng) {
  id = rng.below(@links.size)
  link = @links[id]
  (width, span) = (link.left + link.right, @nodes[link.to] - @nodes[link.from])
  length = width * 0.0099 * F64(10).pow(-2.0 * rng.float())
  @add_stray(edit rng, link.from, width, span * (length / 2.0 / span.length()), kept: id)
}

// Returns false if the new link fits between its junctions, and so isn't stray.
fn Split.step_aside(edit self, edit rng: Rng) -> Bool {
  link = @links[rng.below(@links.size)]
  width = link.left + link.right
  length = width * 0.0099 * F64(10).pow(-2.0 * rng.float())
  @add_stray(edit rng, link.to, width, heading(tau * rng.float()) * (length / 2.0))
  layout = lay_out(@nodes, @links, @whole.limit) catch problem {
    return problem is :no_length(_) | :same_direction(_, _, _)
  }

  layout.short_links.any(short => short.link == @links.size - 1)
}

// Checks that each stray link is reported and swallowed, and returns the layout without them.
fn Split.merged_without_strays(self) -> Merged {
  (node_count, link_count) = (@whole.nodes.size, @whole.links.size)
  var layout = lay_out_merged(@nodes, @links, @whole.limit)
  for id in link_count..@links.size {
    (link, short) = (@links[id], layout.short_links.first_where(it => it.link == id))
    length = (@nodes[link.to] - @nodes[link.from]).length()
    expect short is some(it) and it.length.is_near(length, @whole.slack()) and it.needed > length

    :swallowed(_, name) = layout.bodies[id] else panic("a stray link has a band")
    junction = layout.merged_junctions[name]
    expect junction.swallowed.has(id) and [link.from, link.to].all(it => junction.nodes.has(it))
  }

  layout.bodies.truncate(link_count)
  layout.short_links.retain(short => short.link < link_count)
  for _, edit junction in layout.merged_junctions {
    junction.nodes.retain(node => node < node_count)
    junction.swallowed.retain(link => link < link_count)
  }

  Merged { network: @whole, layout }
}

// Returns the polygon and the holes of the junction that a node names, merged or not.
fn rings_at(merged: Merged, node: Int) -> List<List<Point>> {
  if merged.layout.merged_junctions.get(node) is some(junction) { return rings_of(junction) }
  merged.layout.junctions.filter(it => it.node == node).map(it => it.polygon)
}

fn distance_between(a: Corners, b: Corners) -> F64 {
  max((a.left - b.left).length(), (a.right - b.right).length())
}

fn Split.expect_as_whole(self) {
  (found, wanted, error) = (@merged_without_strays(), Merged(@whole), 100.0 * @whole.slack())
  found.expect_fit()
  expect found.layout.short_links.map(it => it.link) == wanted.layout.short_links.map(it => it.link)

  // Only where the whole node has no junction may a band be cut back to make one.
  is_new = List.filled_by(@whole.nodes.size, node => {
    found.name_of(node) == node and rings_at(wanted, node).is_empty()
  })

  for id, link in @whole.links {
    expect (found.band(id) is none) == (wanted.band(id) is none)
    (band, other) = (found.band(id) else continue, wanted.band(id) else continue)
    leeway = (link.left + link.right) / 100.0
    expect distance_between(band.from, other.from)
      <= error + if is_new[link.from] { leeway } else { 0.0 }
    expect distance_between(band.to, other.to) <= error + if is_new[link.to] { leeway } else { 0.0 }
  }

  // A merged junction leaves out its bands, so it may gain what one of them loses at its far end.
  var may_gain = Set<Int>()
  for name, junction in wanted.layout.merged_junctions {
    links = junction.links.map(id => @whole.links[id])
    if links.any(link => is_new[link.from] or is_new[link.to]) { may_gain.add(name) }
  }

  for node in 0..@whole.nodes.size {
    if is_new[node] or may_gain.has(node) { continue }
    (rings, others) = (rings_at(found, node), rings_at(wanted, node))
    expect rings.size == others.size
      and rings.all(it => others.any(ring => is_like(it, ring, error)))
  }

  gain = total_area(rings_in(found.layout)) - total_area(rings_in(wanted.layout))
  expect gain >= -100.0 * error and (gain <= 100.0 * error or not may_gain.is_empty())
}

fn whole_networks(edit rng: Rng) -> List<Split> {
  networks = [
    crowded_network(edit rng, 0.0, any_origin(edit rng)),
    crowded_network(edit rng, 0.9, any_origin(edit rng)),
    random_junction(edit rng, 1.0),
  ]

  networks
    .filter(network => not network.links.is_empty())
    .map(network => Split { whole: network, nodes: network.nodes, links: network.links })
}

test "repeating vertices changes no merged shape" (seed: u64) {
  var rng = random.new(seed), splits = whole_networks(edit rng)
  for edit split in splits {
    split.repeat_nodes(edit rng)
    split.expect_as_whole()
  }
}

test "a small step straight back changes no merged shape" (seed: u64) {
  var rng = random.new(seed), splits = whole_networks(edit rng)
  for edit split in splits {
    split.step_back(edit rng)
    split.repeat_nodes(edit rng)
    split.expect_as_whole()
  }
}

test "a small step in any direction changes no merged shape, if it's too short" (seed: u64) {
  var rng = random.new(seed), splits = whole_networks(edit rng)
  for edit split in splits {
    if not split.step_aside(edit rng) { continue }
    split.repeat_nodes(edit rng)
    split.expect_as_whole()
  }
}

test "a bend keeps its outline, if up to three vertices are added within a centimetre" (seed: u64) {
  var rng = random.new(seed)
  end = heading(F64(rng.below(181) - 90).to_radians()) * 50.0
  extra = List.filled_by(1 + rng.below(3), _ => heading(tau * rng.float()) * 0.01)
  [whole, untidy] = [List<Point>(), extra].map(added => {
    network = road(4.0, ([point(-50, 0), point(0, 0)] + added + [end]).map(it => (it.x, it.y)))
    network.merge().outlines.flat_map(outline => outline.polygon())
  }) else return

  for (ring, other) in [(whole, untidy), (untidy, whole)] {
    expect ring.all(corner => edges_of(other).any(((a, b)) => distance_to(a, b, corner) <= 0.03))
  }
}
