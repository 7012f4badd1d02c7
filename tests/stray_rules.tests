// Tries the rules on random networks whose tiny links adjoin, make loops and close triangles.

import random { Rng }
import thicken { Link, point }
import ./merged_order { expect_same_shapes, shuffled }
import ./merged_rules { Merged }
import ./networks { Network }
import ./random_networks { any_origin, crowded_network }

// Adds tiny links to a crowded network. Their steps are on a small grid, unless that's shaken.
fn untidy_network(edit rng: Rng) -> Network {
  network = crowded_network(edit rng, 0.9 * F64(rng.below(2)), any_origin(edit rng))
  var nodes = copy network.nodes, links = copy network.links
  shake = F64(rng.below(2))
  for _ in 0..1 + rng.below(3) {
    model = rng.choice(network.links) else break
    step = (model.left + model.right) * 0.001 * F64(1 + rng.below(4))
    var last = model.to
    for _ in 0..1 + rng.below(4) {
      cell = point(F64(rng.below(3) - 1), F64(rng.below(3) - 1))
      for edit link in links {
        if link.from == last and rng.below(3) > 0 { link.from = nodes.size }
      }

      links.push(Link { ..model, from: last, to: nodes.size })
      nodes.push(nodes[last] + (cell + point(rng.float(), rng.float()) * shake) * step)
      last = nodes.size - 1
    }

    if rng.below(4) == 0 {
      links.push(Link {
        ..model,
        from: last,
        to: if rng.below(2) == 0 { model.from } else { model.to },
      })
    }
  }

  Network { ..network, nodes, links }
}

fn is_accepted(network: Network) -> Bool {
  _ = network.merge() catch _ { return false }
  true
}

test "an untidy network merges if it can be laid out, keeps the rules, and may be renumbered" (
  seed: u64,
) {
  var rng = random.new(seed)
  for _ in 0..3 {
    network = untidy_network(edit rng)
    other = shuffled(network, edit rng)
    if not is_accepted(network) {
      expect network.lay_out() fails _
      expect not is_accepted(other)
      continue
    }

    Merged(network).expect_fit()
    expect_same_shapes(Merged(network), Merged(other), point(0, 0), 100.0 * network.slack())
  }
}

test "most of the untidy networks are accepted" {
  var rng = random.new(1)
  expect List.filled_by(200, _ => untidy_network(edit rng)).count(is_accepted) >= 170
}
