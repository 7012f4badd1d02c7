// Tries the rules on random networks.

import math { pi, tau }
import random
import thicken { lay_out, point }
import ./miters { bevel_after }
import ./networks { Network, angle_between }
import ./random_networks {
  is_flat_hairpin, mixed_network, networks_per_seed, random_junction, random_network,
}
import ./rules { Plain }

test "a random network keeps the rules" (seed: u64) {
  var rng = random.new(seed)
  for _ in 0..networks_per_seed { Plain(mixed_network(edit rng)).expect_rules() }
}

test "a random junction keeps the rules, whether or not its links are too short" (seed: u64) {
  var rng = random.new(seed)
  for length in [0.1, 1.0, 100.0] { Plain(random_junction(edit rng, length)).expect_rules() }
}

// With one width everywhere, a link is trimmed to where its side crosses the line that's halfway to
// its nearest neighbor.
fn plain_setback(network: Network, id: Int, node: Int, width: F64) -> F64 {
  var nearest: F64 = pi
  for other in network.links_at(node) {
    angle = angle_between(network.nodes, node, network.links[id], network.links[other])
    if other != id { nearest = min(nearest, min(angle, tau - angle)) }
  }

  width / (nearest / 2.0).tan()
}

test "links of one width are trimmed or reported as trigonometry says" (seed: u64) {
  var rng = random.new(seed)
  for _ in 0..networks_per_seed {
    network = random_network(edit rng, [0.5])
    plain = Plain(network)
    for id, link in network.links {
      start = plain_setback(network, id, link.from, 0.5)
      end = network.length_of(link) - plain_setback(network, id, link.to, 0.5)
      if plain.is_short(id) {
        expect end - start <= 2.0 * network.slack()
      } else {
        band = plain.layout.bands[id]
        expect network.relative_to(link, band.from.left).x.is_near(start, network.slack())
        expect network.relative_to(link, band.to.left).x.is_near(end, network.slack())
      }
    }
  }
}

// Whether a line that borders either end of a link counts as straight in one network and not in the
// other, as it may if their coordinates are rounded differently.
fn has_new_bend(network: Network, moved: Network, id: Int) -> Bool {
  [network.links[id].from, network.links[id].to].any(node => {
    gaps = [id, network.neighbor(node, id, -1)].flat_map(
      it => [(network, it)] + network.wider_gaps(node, it)
    )
    gaps.any(((wider, it)) => {
      first = wider.seen_from(node, it)
      second = wider.seen_from(node, wider.neighbor(node, it, 1))
      network.is_nearly_straight(first, second) and not moved.is_nearly_straight(first, second)
    })
  })
}

// Whether a link has to clear a bevel of wider links that's longer in the other network. A bevel
// stops at the end of its own link, so it may grow when that does.
fn has_new_bevel(network: Network, moved: Network, id: Int) -> Bool {
  [network.links[id].from, network.links[id].to].any(node => {
    gaps = [id, network.neighbor(node, id, -1)].flat_map(it => network.wider_gaps(node, it))
    gaps.any(((wider, it)) => {
      bevels = [wider, Network { ..moved, links: wider.links }].map(
        either => bevel_after(either, node, it)
      )
      lengths = bevels.map(bevel => (bevel[1] - bevel[0]).length())
      not lengths[0].is_near(lengths[1], max(network.slack(), moved.slack()))
    })
  })
}

// Whether a wider link's side runs on along this link's, so nearly that rounding decides whether it
// stands out.
fn is_grazed(network: Network, moved: Network, id: Int) -> Bool {
  slack = max(network.slack(), moved.slack())
  [network.links[id].from, network.links[id].to].any(node => {
    own = network.seen_from(node, id)
    network.without_narrowest(node).size >= 2 and network.links_at(node).any(it => {
      other = network.seen_from(node, it)
      direction = network.relative_to(own, network.nodes[other.to]) / network.length_of(other)
      direction.x < 0.0
        and direction.y.abs() * min(network.length_of(own), own.left + own.right) <= slack
        and (own.left.is_near(other.right, slack) or own.right.is_near(other.left, slack))
    })
  })
}

test "a short link loses just the length that it's said to need, once the network is stretched" (
  seed: u64,
) {
  var rng = random.new(seed)
  for _ in 0..networks_per_seed {
    network = mixed_network(edit rng)

    // Both steps are exact, so no angle changes. A distant network comes back to the origin first,
    // or its thinnest links would be too thin for their new coordinates.
    center = if network.nodes[0].y > 1e6 { network.nodes[0] } else { point(0, 0) }
    nodes = network.nodes.map(node => (node - center) * 64.0)
    layout = lay_out(nodes, network.links, network.limit) catch problem {
      if problem is :junction_too_thin(node) and is_flat_hairpin(nodes, network.links, node) {
        continue
      }

      panic("{problem}, in {nodes} with {network.links}")
    }

    moved = Network { ..network, nodes }
    (plain, stretched) = (Plain(network), Plain { network: moved, layout })
    for short in plain.layout.short_links {
      expect short.length.is_near(network.length_of(network.links[short.link]), network.slack())
      expect short.needed >= short.length - network.slack()
      if stretched.is_short(short.link) or has_new_bend(network, moved, short.link) { continue }
      if has_new_bevel(network, moved, short.link) or is_grazed(network, moved, short.link) {
        continue
      }

      band = stretched.layout.bands[short.link]
      lost = 64.0 * short.length - (band.to.left - band.from.left).length()

      // A notch isn't filled if it's within rounding, and the two networks are rounded differently.
      link = network.links[short.link]
      may_be_filled = [link.from, link.to].any(node => network.without_narrowest(node).size >= 2)
      slack = max(moved.slack(), if may_be_filled { network.slack() } else { 0.0 })
      expect lost.is_near(short.needed, slack)
    }
  }
}
