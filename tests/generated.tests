// Tries the rules on random networks.

import math { pi, tau }
import random
import thicken { lay_out, point }
import ./helpers { angle_between }
import ./networks { cases_per_seed, is_flat_hairpin, mixed_case, random_case }
import ./rules { Case }

test "a random network keeps the rules" (seed: u64) {
  var rng = random.new(seed)
  for _ in 0..cases_per_seed { mixed_case(edit rng).expect_rules() }
}

// With one width everywhere, a link is trimmed to where its side crosses the line that's halfway to
// its nearest neighbor.
fn plain_setback(case: Case, id: Int, node: Int, width: F64) -> F64 {
  var nearest: F64 = pi
  for other in case.links_at(node) {
    angle = angle_between(case.nodes, node, case.links[id], case.links[other])
    if other != id { nearest = min(nearest, min(angle, tau - angle)) }
  }

  width / (nearest / 2.0).tan()
}

test "links of one width are trimmed or reported as trigonometry says" (seed: u64) {
  var rng = random.new(seed)
  for _ in 0..cases_per_seed {
    case = random_case(edit rng, [0.5])
    for id, link in case.links {
      start = plain_setback(case, id, link.from, 0.5)
      end = case.length_of(link) - plain_setback(case, id, link.to, 0.5)
      if case.is_short(id) {
        expect end - start <= 2.0 * case.slack()
      } else {
        band = case.layout.bands[id]
        expect case.relative_to(link, band.from.left).x.is_near(start, case.slack())
        expect case.relative_to(link, band.to.left).x.is_near(end, case.slack())
      }
    }
  }
}

// Whether a line through either end of a link counts as straight in one network and not in the
// other, as it may if their coordinates are rounded differently.
fn has_new_bend(case: Case, moved: Case, id: Int) -> Bool {
  [case.links[id].from, case.links[id].to].any(node => {
    [-1, 1].any(places => {
      (own, next) =
        (case.seen_from(node, id), case.seen_from(node, case.neighbor(node, id, places)))
      case.is_nearly_straight(own, next) and not moved.is_nearly_straight(own, next)
    })
  })
}

test "a short link loses just the length that it's said to need, once the network is stretched" (
  seed: u64,
) {
  var rng = random.new(seed)
  for _ in 0..cases_per_seed {
    case = mixed_case(edit rng)

    // Both steps are exact, so no angle changes. A distant network comes back to the origin first,
    // or its thinnest links would be too thin for their new coordinates.
    center = if case.nodes[0].y > 1e6 { case.nodes[0] } else { point(0, 0) }
    nodes = case.nodes.map(node => (node - center) * 64.0)
    layout = lay_out(nodes, case.links, case.limit) catch problem {
      if problem is :junction_too_thin(node) and is_flat_hairpin(nodes, case.links, node) {
        continue
      }

      panic("{problem}, in {nodes} with {case.links}")
    }

    stretched = Case { ..case, nodes, layout }
    for short in case.layout.short_links {
      expect short.length.is_near(case.length_of(case.links[short.link]), case.slack())
      expect short.needed >= short.length - case.slack()
      if stretched.is_short(short.link) or has_new_bend(case, stretched, short.link) { continue }

      band = stretched.layout.bands[short.link]
      lost = 64.0 * short.length - (band.to.left - band.from.left).length()
      expect lost.is_near(short.needed, stretched.slack())
    }
  }
}
