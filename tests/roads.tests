// Checks that a road keeps its width where a side road leaves it, whatever shape the corners have.

import math { pi }
import random { Rng }
import thicken { point }
import ./geometry { heading, is_covered }
import ./networks { Network, link }
import ./random_networks { networks_per_seed }
import ./rules { Plain }

// Returns a width from 0 to 1, which is often at one end of that range.
fn random_width(edit rng: Rng) -> F64 { [0.0, 1.0, rng.float(), rng.float()][rng.below(4)] }

// A road that's 1 wide on each side comes from the west, and turns by `bend` at the origin. A side
// road leaves there, to the north of the lines of both halves of the road, and often only just.
fn road_with_side_road(edit rng: Rng, bend: F64) -> Network {
  (lowest, highest) = (max(bend, 0.0) + 0.001, pi + min(bend, 0.0) - 0.001)
  angle = lowest + (highest - lowest) * rng.float().powi(3)
  nodes = [point(-1, 0), point(0, 0), heading(bend), heading(angle)].map(node => node * 1e4)
  links = [link(0, 1), link(1, 2), link(1, 3, random_width(edit rng), 0.01 + rng.float())]
  limit = [1.0, 4.0, 1.0 + 10.0 * rng.float()][rng.below(3)]
  Network { nodes, links, limit }
}

fn mirror_of(network: Network) -> Network {
  nodes = network.nodes.map(node => point(node.x, -node.y))
  links = network.links.map(it => link(it.from, it.to, it.right, it.left))
  Network { ..network, nodes, links }
}

test "a side road doesn't narrow the road that it leaves" (seed: u64) {
  var rng = random.new(seed)
  for _ in 0..networks_per_seed {
    bend = [0.0, -0.3 * rng.float(), 0.3 * rng.float().powi(2)][rng.below(3)]
    network = road_with_side_road(edit rng, bend)
    (plain, mirrored) = (Plain(network), Plain(mirror_of(network)))
    expect plain.layout.short_links.is_empty()

    // Where the road bends, its old side may run on as far as a miter can, and a bevel may cut
    // across the outside of the bend.
    width = 0.999 * (bend.cos() - network.limit * max(bend, 0.0).sin())
    if width <= 0.0 { continue }
    for distance in [0.1, 0.5, 1.0, 2.0, 4.0, 10.0, 100.0] {
      for side in [width, -width] {
        for probe in [point(-distance, side), point(distance, side).rotate(heading(bend))] {
          expect is_covered(probe, plain.polygons())
          expect is_covered(point(probe.x, -probe.y), mirrored.polygons())
        }
      }
    }
  }
}
