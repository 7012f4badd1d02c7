// Checks that narrower links never take anything from wider ones, whatever shape the corners have.

import random
import thicken { Point }
import ./geometry { distance_to, edges_of, is_covered, probes_beside }
import ./random_networks { is_flat_hairpin, networks_per_seed, random_junction }
import ./rules { Plain }

// A link that's too short can have a corner beyond its own end, where there's nothing to keep
// whole.
fn is_past_short_link(plain: Plain, point: Point) -> Bool {
  plain.layout.short_links.any(short => {
    link = plain.network.links[short.link]
    Point { x, y } = plain.network.relative_to(link, point)
    x > short.length and -link.right <= y <= link.left
  })
}

// Any piece that's missing is bordered by an edge of one layout or the other, so this probes just
// inside the one and just outside the other.
fn expect_covers(plain: Plain, part: Plain) {
  (polygons, parts, slack) = (plain.polygons(), part.polygons(), plain.network.slack())
  edges = (polygons + parts).flat_map(polygon => edges_of(polygon))
  for outline in plain.layout.outlines + part.layout.outlines {
    for edge in outline.edges {
      for offset in [2.0 * slack, -2.0 * slack] {
        for probe in probes_beside(edge.from, edge.to, polygons + parts, offset) {
          expect is_covered(probe, polygons)
            or not is_covered(probe, parts)
            or is_past_short_link(part, probe)
            or edges.any(((from, to)) => distance_to(from, to, probe) <= slack)
        }
      }
    }
  }
}

test "a junction covers all that it would without its narrower links" (seed: u64) {
  var rng = random.new(seed)
  for _ in 0..networks_per_seed / 5 {
    network = random_junction(edit rng, 100.0)
    plain = Plain(network)
    if not plain.layout.short_links.is_empty() { continue }

    var wider = network
    loop {
      links = wider.without_narrowest(0)
      if links.size < 2 or is_flat_hairpin(network.nodes, links, 0) { break }
      wider.links = links
      expect_covers(plain, Plain(wider))
    }
  }
}
