// Makes random networks.

import math { tau }
import random { Rng }
import thicken { Link, Point, lay_out, point }
import ./helpers { angle_between }
import ./rules { Case }

pub const cases_per_seed = 25

fn pick(edit rng: Rng, choices: [F64]) -> F64 { choices[rng.below(choices.size)] }

// The nodes are on a small grid, so that straight lines and ties are common. The grid may be
// turned, shaken by any amount down to a rounding error, or moved as far out as a map's
// coordinates.
fn random_nodes(edit rng: Rng) -> List<Point> {
  spacing = pick(edit rng, [0.1, 1.0, 2.0, 5.0, 30.0])
  shake = pick(edit rng, [0.0, 1.0, F64(10).pow(-16.0 * rng.float())])
  angle = pick(edit rng, [0.0, tau * rng.float()])
  far = pick(edit rng, [0.0, 0.0, 5e6])
  cells = rng.sample(List.filled_by(16, cell => cell), 2 + rng.below(6))
  cells.map(cell => {
    shaken = point(F64(cell % 4) + shake * rng.float(), F64(cell / 4) + shake * rng.float())
    shaken.rotate(point(angle.cos(), angle.sin())) * spacing + point(far / 10.0, far)
  })
}

fn random_links(edit rng: Rng, node_count: Int, widths: [F64]) -> List<Link> {
  List.filled_by(1 + rng.below(9), _ => {
    from = rng.below(node_count)
    to = (from + 1 + rng.below(node_count - 1)) % node_count
    Link {
      from,
      to,
      left: pick(edit rng, widths),
      right: pick(edit rng, widths),
      label: "{from} to {to}",
    }
  })
}

// Lays out a random network, after taking out any links that are rightly refused.
pub fn random_case(edit rng: Rng, widths: [F64]) -> Case {
  nodes = random_nodes(edit rng)
  limit = pick(edit rng, [1.0, 1.5, 4.0, 8.0, 50.0, F64.infinity()])
  var links = random_links(edit rng, nodes.size, widths)
  loop {
    layout = lay_out(nodes, links, limit) catch problem {
      match problem {
        :no_width(id) => {
          link = links.remove(id)
          expect link.left + link.right
            <= 1e-12 * max(nodes[link.from].length(), nodes[link.to].length())
        }
        :same_direction(node, id, other) => {
          angle = angle_between(nodes, node, links[id], links[other])
          expect min(angle, tau - angle) <= 1e-9 * (10.0 + nodes[node].length())
          _ = links.remove(other)
        }
        else => panic("{problem}, in {nodes} with {links} and a limit of {limit}")
      }

      continue
    }

    return Case { nodes, links, limit, layout }
  }
}

pub fn mixed_case(edit rng: Rng) -> Case {
  random_case(edit rng, [
    0.0,
    0.5,
    1.0,
    1.0,
    3.0 * rng.float(),
    1.0 + F64(10).pow(-16.0 * rng.float()),
  ])
}
