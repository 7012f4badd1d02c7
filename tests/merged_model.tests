// Compares merged layouts with a plain model of README.md's rules. The model cuts everything into
// convex pieces, and judges every link again in every round. It shares no code with the package.

import random { Rng }
import thicken { Link, MergedJunction, Point }
import ./geometry { distance_to, edges_of, is_covered, probes_beside, winding }
import ./merged_rules { Merged, rings_of }
import ./miters { border_after }
import ./networks { Network }
import ./random_networks { crowded_network }
import ./rules { Plain }

// The model's own rounding is below the first of these, and the networks' details are above the
// second.
const noise = 1e-9
const detail = 1e-5

// Convex polygons, which run counterclockwise.
type Pieces = List<List<Point>>

// What a link covers or a node adds, and the nodes that it belongs to.
data Thing { nodes: List<Int>, pieces: Pieces }

// Keeps the part of each piece where `depth` isn't negative.
fn clip(pieces: Pieces, depth: fn(Point) -> F64) -> Pieces {
  pieces.map(piece => {
    var kept = List<Point>()
    for (a, b) in edges_of(piece) {
      if depth(a) >= 0.0 { kept.push(a) }
      if (depth(a) >= 0.0) != (depth(b) >= 0.0) {
        (near, far) = if a.length() < b.length() { (a, b) } else { (b, a) }
        kept.push(near.mix(far, depth(near) / (depth(near) - depth(far))))
      }
    }

    kept
  })
}

fn without_slivers(pieces: Pieces) -> Pieces {
  pieces.filter(piece => {
    area = edges_of(piece).sum(((a, b)) => (a - piece[0]).cross(b - piece[0]))
    area > noise * edges_of(piece).sum(((a, b)) => (b - a).length())
  })
}

fn inside(
  network: Network,
  pieces: Pieces,
  link: Link,
  start: F64,
  end: F64,
  margin: F64,
) -> Pieces {
  var kept = clip(pieces, it => network.relative_to(link, it).x - start)
  kept = clip(kept, it => end - network.relative_to(link, it).x)
  kept = clip(kept, it => link.left + margin - network.relative_to(link, it).y)
  clip(kept, it => link.right + margin + network.relative_to(link, it).y)
}

// Returns what's outside a link that runs on forever, and isn't past its real end.
fn outside(network: Network, pieces: Pieces, link: Link) -> Pieces {
  near = clip(pieces, it => network.length_of(link) - network.relative_to(link, it).x)
  ahead = clip(near, it => network.relative_to(link, it).x)
  clip(near, it => -network.relative_to(link, it).x)
    + clip(ahead, it => network.relative_to(link, it).y - link.left)
    + clip(ahead, it => -network.relative_to(link, it).y - link.right)
}

// The triangles between a node and the border of two links, which are seen from that node.
data Wedge { first: Link, second: Link, triangles: Pieces }

// Returns none if rounding decides a corner.
fn wedges_at(network: Network, node: Int) -> List<Wedge>? {
  var wedges = List<Wedge>()
  if network.links_at(node).size < 2 { return wedges }
  for id in network.links_at(node) {
    for (wider, it) in [(network, id)] + network.wider_gaps(node, id) {
      first = wider.seen_from(node, it)
      second = wider.seen_from(node, wider.neighbor(node, it, 1))
      border = try border_after(wider, node, it)
      path =
        [network.point_on(first, 1e7, 0.0)] + border.path + [network.point_on(second, 1e7, 0.0)]
      triangles: Pieces =
        List.filled_by(path.size - 1, at => [network.nodes[node], path[at], path[at + 1]])
      wedges.push(Wedge { first, second, triangles })
    }
  }

  wedges
}

fn within(pieces: Pieces, wedges: [Wedge]) -> Pieces {
  if wedges.is_empty() { return pieces }
  var kept = Pieces()
  for triangle in wedges.flat_map(wedge => wedge.triangles) {
    if (triangle[1] - triangle[0]).cross(triangle[2] - triangle[0]) <= noise { continue }
    var part = pieces
    for (a, b) in edges_of(triangle) {
      near = if a.length() < b.length() { a } else { b }
      part = clip(part, it => (b - a).cross(it - near))
    }

    kept.append(without_slivers(part))
  }

  kept
}

fn rectangle(network: Network, link: Link, start: F64, end: F64) -> List<Point> {
  corners = [(start, link.left), (start, -link.right), (end, -link.right), (end, link.left)]
  corners.map(((along, across)) => network.point_on(link, along, across))
}

// Returns a thing for each link, and then one for each node.
fn things_of(network: Network) -> List<Thing>? {
  var wedges = List<List<Wedge>>()
  for node in 0..network.nodes.size { wedges.push(try wedges_at(network, node)) }

  covers = network.links.map(link => {
    whole: Pieces = [rectangle(network, link, 0.0, network.length_of(link))]
    Thing {
      nodes: [link.from, link.to],
      pieces: within(within(whole, wedges[link.from]), wedges[link.to]),
    }
  })

  covers + List.filled_by(network.nodes.size, node => {
    miters = wedges[node].flat_map(
      it => outside(network, outside(network, it.triangles, it.first), it.second)
    )
    Thing { nodes: [node], pieces: without_slivers(miters) }
  })
}

// Returns where a link's band starts and ends, once it's cut back past its junctions' things.
fn cut_band(plain: Plain, things: [Thing], swallowed: Set<Int>, id: Int) -> (F64, F64) {
  network = plain.network
  (link, band) = (network.links[id], plain.layout.bands[id])
  (low, high) =
    (network.relative_to(link, band.from.left).x, network.relative_to(link, band.to.left).x)
  (from, to) =
    (network.reached_from(link.from, swallowed), network.reached_from(link.to, swallowed))
  var start = low, end = high
  for thing in things {
    (is_at_from, is_at_to) =
      (thing.nodes.any(it => from.has(it)), thing.nodes.any(it => to.has(it)))
    if thing.nodes.has(link.from) or thing.nodes.has(link.to) { continue }

    xs = inside(network, thing.pieces, link, low, high, noise)
      .map(piece => piece.map(corner => network.relative_to(link, corner).x).sorted())
      .filter(sorted => not sorted.is_empty() and sorted[sorted.size - 1] - sorted[0] > detail)
      .join([])
    (first, last) = (xs.min() else continue, xs.max() else continue)
    if is_at_from and (not is_at_to or first - low < high - last + detail) {
      start = max(start, last)
    }

    if is_at_to and (not is_at_from or high - last < first - low + detail) { end = min(end, first) }
  }

  (start, end)
}

fn swallowed_in(plain: Plain, things: [Thing]) -> Set<Int> {
  var swallowed = Set.of(plain.layout.short_links.map(short => short.link))
  loop {
    more = List.filled_by(plain.network.links.size, id => Int(id)).filter(id => {
      (start, end) = cut_band(plain, things, swallowed, id)
      not swallowed.has(id) and end - start < detail
    })

    if more.is_empty() { return swallowed }
    swallowed.extend(more)
  }
}

fn Merged.expect_as_modeled(self, edit rng: Rng) {
  things = things_of(@network) else return
  plain = Plain(@network)
  swallowed = swallowed_in(plain, things)
  for id, link in @network.links {
    expect (@band(id) is none) == swallowed.has(id)
    band = @band(id) else continue
    (start, end) = cut_band(plain, things, swallowed, id)
    expect @network.relative_to(link, band.from.left).x.is_near(start, detail)
    expect @network.relative_to(link, band.to.left).x.is_near(end, detail)
  }

  for _, junction in @layout.merged_junctions { @expect_cover(junction, things, edit rng) }
}

// The junction holds its centerlines, and it's covered just inside its border and not just outside.
// So it's all that's connected to them. What else the pieces cover is scrap.
fn Merged.expect_cover(self, junction: MergedJunction, things: [Thing], edit rng: Rng) {
  var pieces = Pieces()
  for node in junction.nodes {
    pieces.extend(things[@network.links.size + node].pieces)
    for id in @network.links_at(node) {
      link = @network.seen_from(node, id)
      cut = @band(id)
        .map(band => (band.polygon.map(it => @network.relative_to(link, it).x)).min() else 0.0)
      end = cut else @network.length_of(link)
      pieces.append(without_slivers(inside(@network, things[id].pieces, link, 0.0, end, noise)))
    }
  }

  (bands, rings) = (@bands_at(junction), rings_of(junction))
  edges = (pieces + bands + rings).flat_map(ring => edges_of(ring))
  var beside = List<Point>()
  for (from, to) in rings.flat_map(ring => edges_of(ring)) {
    for offset in [detail, -detail] { beside.append(probes_beside(from, to, bands, offset)) }
    beside.push(
      from.mix(to, rng.float()) - (to - from).perpendicular() * (detail / (to - from).length())
    )
  }

  for probe in beside + junction.swallowed.map(id => @middle_of(id)) {
    is_wanted = is_covered(probe, pieces) and not is_covered(probe, bands)
    expect is_wanted == (rings.sum(ring => winding(ring, probe)) == 1)
      or edges.any(((from, to)) => distance_to(from, to, probe) <= detail / 10.0)
  }

  // A hole that was missed would be next to the edge of some piece.
  for (from, to) in pieces.flat_map(piece => edges_of(piece)) {
    probe = from.mix(to, rng.float()) - (to - from).perpendicular() * 1e-3
    expect rings.sum(ring => winding(ring, probe)) == 0
      or is_covered(probe, pieces)
      or edges.any(((a, b)) => distance_to(a, b, probe) <= detail)
  }
}

fn Merged.middle_of(self, id: Int) -> Point {
  link = @network.links[id]
  @network.point_on(link, @network.length_of(link) / 2.0, (link.left - link.right) * 1e-4)
}

test "what's swallowed, cut back and covered is what a plain model says" (seed: u64) {
  var rng = random.new(seed)
  for network in [crowded_network(edit rng, 0.0), crowded_network(edit rng, 0.9)] {
    Merged(network).expect_as_modeled(edit rng)
  }
}
