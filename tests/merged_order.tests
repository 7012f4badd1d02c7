// Checks that merged shapes don't depend on how a network is written down, or on where it is.

import random { Rng }
import thicken { Link, Point, point, signed_area }
import ./geometry { is_like }
import ./merged_rules { Merged, rings_in }
import ./networks { Network }
import ./random_networks { crowded_network }

// Renumbers the nodes and the links, and turns some of the links around.
pub fn shuffled(network: Network, edit rng: Rng) -> Network {
  var ids = List.filled_by(network.nodes.size, node => Int(node)), nodes = network.nodes
  rng.shuffle(edit ids)
  for node, id in ids { nodes[id] = network.nodes[node] }

  var links = network.links.map(link => if rng.below(2) == 0 {
    Link { ..link, from: ids[link.from], to: ids[link.to] }
  } else {
    Link { from: ids[link.to], to: ids[link.from], left: link.right, right: link.left }
  })

  rng.shuffle(edit links)
  Network { ..network, nodes, links }
}

pub fn expect_same_shapes(a: Merged, b: Merged, shift: Point, error: F64) {
  firsts = rings_in(a.layout) + a.layout.outlines.map(outline => outline.polygon())
  seconds = (rings_in(b.layout) + b.layout.outlines.map(outline => outline.polygon())).map(
    ring => ring.map(corner => corner - shift)
  )
  expect firsts.size == seconds.size
  expect firsts.all(ring => seconds.any(other => is_like(ring, other, error)))
  expect seconds.all(ring => firsts.any(other => is_like(ring, other, error)))
}

test "merged shapes don't depend on numbering, or on which way a link runs" (seed: u64) {
  var rng = random.new(seed)
  for origin in [point(0, 0), point(5e5, 5e6)] {
    for shake in [0.0, 0.9] {
      network = crowded_network(edit rng, shake, origin)
      expect_same_shapes(
        Merged(network),
        Merged(shuffled(network, edit rng)),
        point(0, 0),
        100.0 * network.slack(),
      )
    }
  }
}

test "merged shapes are the same at map coordinates as at the origin" (seed: u64) {
  var rng = random.new(seed)
  origin = point(5e5, 5e6)
  for _ in 0..4 {
    far = crowded_network(edit rng, 0.9, origin)
    nodes = far.nodes.map(node => node - origin)
    near = Merged(Network { ..far, nodes })

    // A band or a hole that's this small is within rounding out there.
    if rings_in(near.layout).any(ring => signed_area(ring).abs() <= 4.0 * far.slack()) { continue }
    expect_same_shapes(near, Merged(far), origin, 100.0 * far.slack())
  }
}

test "sides that lie along each other still do when they're turned and moved to map coordinates" (
  seed: u64,
) {
  origin = point(5e5, 5e6)
  var rng = random.new(seed), same_rng = random.new(seed)
  for _ in 0..4 {
    (near, far) = (crowded_network(edit rng, 0.0), crowded_network(edit same_rng, 0.0, origin))
    expect_same_shapes(Merged(near), Merged(far), origin, 100.0 * far.slack())
  }
}
