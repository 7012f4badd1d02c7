// Tries the rules on random networks.

import math { pi, tau }
import random
import thicken { lay_out, point }
import ./helpers { angle_between }
import ./miters { bevel_after }
import ./networks { cases_per_seed, is_flat_hairpin, mixed_case, random_case, random_junction }
import ./rules { Case }

test "a random network keeps the rules" (seed: u64) {
  var rng = random.new(seed)
  for _ in 0..cases_per_seed { mixed_case(edit rng).expect_rules() }
}

test "so does a random junction, whether or not its links are too short" (seed: u64) {
  var rng = random.new(seed)
  for length in [0.1, 1.0, 100.0] { random_junction(edit rng, length).expect_rules() }
}

// With one width everywhere, a link is trimmed to where its side crosses the line that's halfway to
// its nearest neighbor.
fn plain_setback(case: Case, id: Int, node: Int, width: F64) -> F64 {
  var nearest: F64 = pi
  for other in case.links_at(node) {
    angle = angle_between(case.nodes, node, case.links[id], case.links[other])
    if other != id { nearest = min(nearest, min(angle, tau - angle)) }
  }

  width / (nearest / 2.0).tan()
}

test "links of one width are trimmed or reported as trigonometry says" (seed: u64) {
  var rng = random.new(seed)
  for _ in 0..cases_per_seed {
    case = random_case(edit rng, [0.5])
    for id, link in case.links {
      start = plain_setback(case, id, link.from, 0.5)
      end = case.length_of(link) - plain_setback(case, id, link.to, 0.5)
      if case.is_short(id) {
        expect end - start <= 2.0 * case.slack()
      } else {
        band = case.layout.bands[id]
        expect case.relative_to(link, band.from.left).x.is_near(start, case.slack())
        expect case.relative_to(link, band.to.left).x.is_near(end, case.slack())
      }
    }
  }
}

// Whether a line that borders either end of a link counts as straight in one network and not in the
// other, as it may if their coordinates are rounded differently.
fn has_new_bend(case: Case, moved: Case, id: Int) -> Bool {
  [case.links[id].from, case.links[id].to].any(node => {
    gaps =
      [id, case.neighbor(node, id, -1)].flat_map(it => [(case, it)] + case.wider_gaps(node, it))
    gaps.any(((network, it)) => {
      first = network.seen_from(node, it)
      second = network.seen_from(node, network.neighbor(node, it, 1))
      case.is_nearly_straight(first, second) and not moved.is_nearly_straight(first, second)
    })
  })
}

// Whether a link has to clear a bevel of wider links that's longer in the other network. A bevel
// stops at the end of its own link, so it may grow when that does.
fn has_new_bevel(case: Case, moved: Case, id: Int) -> Bool {
  [case.links[id].from, case.links[id].to].any(node => {
    gaps = [id, case.neighbor(node, id, -1)].flat_map(it => case.wider_gaps(node, it))
    gaps.any(((wider, it)) => {
      bevels =
        [wider, Case { ..moved, links: wider.links }].map(network => bevel_after(network, node, it))
      lengths = bevels.map(bevel => (bevel[1] - bevel[0]).length())
      not lengths[0].is_near(lengths[1], max(case.slack(), moved.slack()))
    })
  })
}

// Whether a wider link's side runs on along this link's, so nearly that rounding decides whether it
// stands out.
fn is_grazed(case: Case, moved: Case, id: Int) -> Bool {
  slack = max(case.slack(), moved.slack())
  [case.links[id].from, case.links[id].to].any(node => {
    own = case.seen_from(node, id)
    case.without_narrowest(node).size >= 2 and case.links_at(node).any(it => {
      other = case.seen_from(node, it)
      direction = case.relative_to(own, case.nodes[other.to]) / case.length_of(other)
      direction.x < 0.0
        and direction.y.abs() * min(case.length_of(own), own.left + own.right) <= slack
        and (own.left.is_near(other.right, slack) or own.right.is_near(other.left, slack))
    })
  })
}

test "a short link loses just the length that it's said to need, once the network is stretched" (
  seed: u64,
) {
  var rng = random.new(seed)
  for _ in 0..cases_per_seed {
    case = mixed_case(edit rng)

    // Both steps are exact, so no angle changes. A distant network comes back to the origin first,
    // or its thinnest links would be too thin for their new coordinates.
    center = if case.nodes[0].y > 1e6 { case.nodes[0] } else { point(0, 0) }
    nodes = case.nodes.map(node => (node - center) * 64.0)
    layout = lay_out(nodes, case.links, case.limit) catch problem {
      if problem is :junction_too_thin(node) and is_flat_hairpin(nodes, case.links, node) {
        continue
      }

      panic("{problem}, in {nodes} with {case.links}")
    }

    stretched = Case { ..case, nodes, layout }
    for short in case.layout.short_links {
      expect short.length.is_near(case.length_of(case.links[short.link]), case.slack())
      expect short.needed >= short.length - case.slack()
      if stretched.is_short(short.link) or has_new_bend(case, stretched, short.link) { continue }
      if has_new_bevel(case, stretched, short.link) or is_grazed(case, stretched, short.link) {
        continue
      }

      band = stretched.layout.bands[short.link]
      lost = 64.0 * short.length - (band.to.left - band.from.left).length()

      // A notch isn't filled if it's within rounding, and the two networks are rounded differently.
      link = case.links[short.link]
      may_be_filled = [link.from, link.to].any(node => case.without_narrowest(node).size >= 2)
      slack = max(stretched.slack(), if may_be_filled { case.slack() } else { 0.0 })
      expect lost.is_near(short.needed, slack)
    }
  }
}
