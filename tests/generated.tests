// Tries the rules on random networks.

import math { pi, tau }
import random { Rng }
import thicken { Link, Point, lay_out, point }
import ./helpers { angle_between }
import ./rules { Case }

const cases_per_seed = 25

fn pick(edit rng: Rng, choices: [F64]) -> F64 { choices[rng.below(choices.size)] }

// The nodes are on a small grid, so that straight lines and ties are common. The grid may be
// turned, shaken by any amount down to a rounding error, or moved as far out as a map's
// coordinates.
fn random_nodes(edit rng: Rng) -> List<Point> {
  spacing = pick(edit rng, [0.1, 1.0, 2.0, 5.0, 30.0])
  shake = pick(edit rng, [0.0, 1.0, F64(10).pow(-16.0 * rng.float())])
  angle = pick(edit rng, [0.0, tau * rng.float()])
  far = pick(edit rng, [0.0, 0.0, 5e6])
  cells = rng.sample(List.filled_by(16, cell => cell), 2 + rng.below(6))
  cells.map(cell => {
    shaken = point(F64(cell % 4) + shake * rng.float(), F64(cell / 4) + shake * rng.float())
    shaken.rotate(point(angle.cos(), angle.sin())) * spacing + point(far / 10.0, far)
  })
}

fn random_links(edit rng: Rng, node_count: Int, widths: [F64]) -> List<Link> {
  List.filled_by(1 + rng.below(9), _ => {
    from = rng.below(node_count)
    to = (from + 1 + rng.below(node_count - 1)) % node_count
    Link {
      from,
      to,
      left: pick(edit rng, widths),
      right: pick(edit rng, widths),
      label: "{from} to {to}",
    }
  })
}

// Lays out a random network, after taking out any links that are rightly refused.
fn random_case(edit rng: Rng, widths: [F64]) -> Case {
  nodes = random_nodes(edit rng)
  limit = pick(edit rng, [1.0, 1.5, 4.0, 50.0])
  var links = random_links(edit rng, nodes.size, widths)
  loop {
    layout = lay_out(nodes, links, limit) catch problem {
      match problem {
        :no_width(id) => {
          link = links.remove(id)
          expect link.left + link.right
            <= 1e-12 * max(nodes[link.from].length(), nodes[link.to].length())
        }
        :same_direction(node, id, other) => {
          angle = angle_between(nodes, node, links[id], links[other])
          expect min(angle, tau - angle) <= 1e-9 * (10.0 + nodes[node].length())
          _ = links.remove(other)
        }
        else => panic("{problem}")
      }

      continue
    }

    return Case { nodes, links, limit, layout }
  }
}

fn mixed_case(edit rng: Rng) -> Case {
  random_case(edit rng, [
    0.0,
    0.5,
    1.0,
    1.0,
    3.0 * rng.float(),
    1.0 + F64(10).pow(-16.0 * rng.float()),
  ])
}

test "a random network keeps the rules" (seed: u64) {
  var rng = random.new(seed)
  for _ in 0..cases_per_seed { mixed_case(edit rng).expect_rules() }
}

// With one width everywhere, a link is trimmed to where its side crosses the line that's halfway to
// its nearest neighbor.
fn plain_setback(case: Case, id: Int, node: Int, width: F64) -> F64 {
  var nearest: F64 = pi
  for other in case.links_at(node) {
    angle = angle_between(case.nodes, node, case.links[id], case.links[other])
    if other != id { nearest = min(nearest, min(angle, tau - angle)) }
  }

  width / (nearest / 2.0).tan()
}

test "links of one width are trimmed or reported as trigonometry says" (seed: u64) {
  var rng = random.new(seed)
  for _ in 0..cases_per_seed {
    case = random_case(edit rng, [0.5])
    for id, link in case.links {
      start = plain_setback(case, id, link.from, 0.5)
      end = case.length_of(link) - plain_setback(case, id, link.to, 0.5)
      if case.is_short(id) {
        expect end - start <= 2.0 * case.slack()
      } else {
        band = case.layout.bands[id]
        expect case.relative_to(link, band.from.left).x.is_near(start, case.slack())
        expect case.relative_to(link, band.to.left).x.is_near(end, case.slack())
      }
    }
  }
}

test "a short link loses just the length that it's said to need, once the network is stretched" (
  seed: u64,
) {
  var rng = random.new(seed)
  for _ in 0..cases_per_seed {
    case = mixed_case(edit rng)

    // Both steps are exact, so no angle changes. A distant network comes back to the origin first,
    // or its thinnest links would be too thin for their new coordinates.
    center = if case.nodes[0].y > 1e6 { case.nodes[0] } else { point(0, 0) }
    nodes = case.nodes.map(node => (node - center) * 64.0)
    stretched = Case { ..case, nodes, layout: lay_out(nodes, case.links, case.limit) }
    for short in case.layout.short_links {
      expect short.length.is_near(case.length_of(case.links[short.link]), case.slack())
      expect short.needed >= short.length - case.slack()
      if stretched.is_short(short.link) { continue }

      band = stretched.layout.bands[short.link]
      lost = 64.0 * short.length - (band.to.left - band.from.left).length()
      expect lost.is_near(short.needed, stretched.slack())
    }
  }
}
