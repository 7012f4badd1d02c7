// Checks that narrower links never take anything from wider ones, whatever shape the corners have.

import random
import thicken { Point, lay_out }
import ./geometry { distance_to, edges_of, is_covered, probes_beside }
import ./networks { cases_per_seed, is_flat_hairpin, random_junction }
import ./rules { Case }

// A link that's too short can have a corner beyond its own end, where there's nothing to keep
// whole.
fn is_past_short_link(case: Case, point: Point) -> Bool {
  case.layout.short_links.any(short => {
    link = case.links[short.link]
    Point { x, y } = case.relative_to(link, point)
    x > short.length and -link.right <= y <= link.left
  })
}

// Any piece that's missing is bordered by an edge of one layout or the other, so this probes just
// inside the one and just outside the other.
fn expect_covers(case: Case, part: Case) {
  (polygons, parts, slack) = (case.polygons(), part.polygons(), case.slack())
  edges = (polygons + parts).flat_map(polygon => edges_of(polygon))
  for outline in case.layout.outlines + part.layout.outlines {
    for edge in outline.edges {
      for offset in [2.0 * slack, -2.0 * slack] {
        for probe in probes_beside(edge.from, edge.to, polygons + parts, offset) {
          expect is_covered(probe, polygons)
            or not is_covered(probe, parts)
            or is_past_short_link(part, probe)
            or edges.any(((from, to)) => distance_to(from, to, probe) <= slack)
        }
      }
    }
  }
}

test "a junction covers all that it would without its narrower links" (seed: u64) {
  var rng = random.new(seed)
  for _ in 0..cases_per_seed / 5 {
    case = random_junction(edit rng, 100.0)
    if not case.layout.short_links.is_empty() { continue }

    var wider = case
    loop {
      links = wider.without_narrowest(0)
      if links.size < 2 or is_flat_hairpin(case.nodes, links, 0) { break }
      wider = Case { ..case, links, layout: lay_out(case.nodes, links, case.limit) }
      expect_covers(case, wider)
    }
  }
}
