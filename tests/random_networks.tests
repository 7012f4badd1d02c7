// Makes random networks.

import math { tau }
import random { Rng }
import thicken { Link, Point, lay_out, point }
import ./geometry { distance_to, do_cross, heading }
import ./networks { Network, angle_between }

pub const networks_per_seed = 25

fn pick(edit rng: Rng, choices: [F64]) -> F64 { choices[rng.below(choices.size)] }

// Returns the origin, or a place that's as far out as a map's coordinates.
pub fn any_origin(edit rng: Rng) -> Point { point(5e5, 5e6) * F64(rng.below(2)) }

// The nodes are on a small grid, so that straight lines and ties are common. The grid may be
// turned, shaken by any amount down to a rounding error, or moved as far out as a map's
// coordinates.
fn random_nodes(edit rng: Rng) -> List<Point> {
  spacing = pick(edit rng, [0.1, 1.0, 2.0, 5.0, 30.0])
  shake = pick(edit rng, [0.0, 1.0, F64(10).pow(-16.0 * rng.float())])
  angle = pick(edit rng, [0.0, tau * rng.float()])
  far = pick(edit rng, [0.0, 0.0, 5e6])
  cells = rng.sample(List.filled_by(16, cell => cell), 2 + rng.below(6))
  cells.map(cell => {
    shaken = point(F64(cell % 4) + shake * rng.float(), F64(cell / 4) + shake * rng.float())
    shaken.rotate(heading(angle)) * spacing + point(far / 10.0, far)
  })
}

fn random_links(edit rng: Rng, node_count: Int, widths: [F64]) -> List<Link> {
  List.filled_by(1 + rng.below(9), _ => {
    from = rng.below(node_count)
    to = (from + 1 + rng.below(node_count - 1)) % node_count
    Link {
      from,
      to,
      left: pick(edit rng, widths),
      right: pick(edit rng, widths),
      label: "{from} to {to}",
    }
  })
}

// Whether two links cross, or one passes very near a node of the other.
fn do_clash(nodes: [Point], a: Link, b: Link) -> Bool {
  do_cross((nodes[a.from], nodes[a.to]), (nodes[b.from], nodes[b.to]), 0.0)
    or grazes(nodes, a, b)
    or grazes(nodes, b, a)
}

fn grazes(nodes: [Point], link: Link, other: Link) -> Bool {
  (from, to) = (nodes[link.from], nodes[link.to])
  [other.from, other.to].any(node => {
    node != link.from and node != link.to and distance_to(from, to, nodes[node]) < 1e-3
  })
}

// Whether a node has just two links, which are one-sided and lie back to back so closely that
// rounding puts their square ends on one line. Their junction then has no area.
pub fn is_flat_hairpin(nodes: [Point], links: [Link], node: Int) -> Bool {
  [a, b] = links.filter(link => link.from == node or link.to == node) else return false
  angle = angle_between(nodes, node, a, b)
  bulge = min(angle, tau - angle) * min(a.left + a.right, b.left + b.right)
  a.left * a.right == 0.0 and b.left * b.right == 0.0 and bulge <= 1e-15 * nodes[node].length()
}

// Returns a random network, after taking out any links that are rightly refused. A flat network
// has no links that cross.
pub fn random_network(edit rng: Rng, widths: [F64], is_flat: Bool = false) -> Network {
  nodes = random_nodes(edit rng)
  limit = pick(edit rng, [1.0, 1.5, 4.0, 8.0, 50.0, F64.infinity()])
  var links = List<Link>()
  for link in random_links(edit rng, nodes.size, widths) {
    if not (is_flat and links.any(other => do_clash(nodes, link, other))) { links.push(link) }
  }

  accepted_network(nodes, links, limit)
}

fn accepted_network(nodes: [Point], take links: List<Link>, limit: F64) -> Network {
  loop {
    _ = lay_out(nodes, links, limit) catch problem {
      match problem {
        :no_width(id) => {
          link = links.remove(id)
          expect link.left + link.right
            <= 1e-12 * max(nodes[link.from].length(), nodes[link.to].length())
        }
        :same_direction(node, id, other) => {
          angle = angle_between(nodes, node, links[id], links[other])
          expect min(angle, tau - angle) <= 1e-9 * (10.0 + nodes[node].length())
          _ = links.remove(other)
        }
        :junction_too_thin(node) if is_flat_hairpin(nodes, links, node) =>
          links.retain(link => link.from != node and link.to != node)
        else => panic("{problem}, in {nodes} with {links} and a limit of {limit}")
      }

      continue
    }

    return Network { nodes, links, limit }
  }
}

pub fn mixed_network(edit rng: Rng, is_flat: Bool = false) -> Network {
  widths = [0.0, 0.5, 1.0, 1.0, 3.0 * rng.float(), 1.0 + F64(10).pow(-16.0 * rng.float())]
  random_network(edit rng, widths, is_flat)
}

// Returns three to eight links from node 0 to dead ends. They often run straight on or nearly so,
// have equal total widths, or are drawn along a face. `length` is the least that a link has.
pub fn random_junction(edit rng: Rng, length: F64) -> Network {
  (turn, far) = (pick(edit rng, [0.0, tau * rng.float()]), pick(edit rng, [0.0, 0.0, 5e6]))
  shake = pick(edit rng, [0.0, 0.9, F64(10).pow(-16.0 * rng.float()) * 0.9])
  center = point(far / 10.0, far)
  tips = rng.sample(List.filled_by(24, hour => hour), 3 + rng.below(6)).map(hour => {
    angle = turn + tau * (F64(hour) + shake * rng.float()) / 24.0
    center + heading(angle) * length * (1.0 + 9.0 * rng.float())
  })

  links = List.filled_by(tips.size, at => {
    total = pick(edit rng, [0.3, 0.3, 1.0, 2.0, 2.0, 0.01 + 3.0 * rng.float()])
    left = total * pick(edit rng, [0.0, 0.5, 0.5, 0.5, 1.0, rng.float()])
    Link { from: 0, to: at + 1, left, right: total - left }
  })

  (nodes, limit) = ([center] + tips, pick(edit rng, [1.0, 1.5, 4.0, 4.0, 50.0, F64.infinity()]))
  Network { nodes, links, limit }
}

// Returns a few lines that wander in short steps over a small grid, and often meet. The grid may
// be turned. If it isn't shaken, sides often lie exactly along each other.
pub fn crowded_network(edit rng: Rng, shake: F64, origin: Point = point(0, 0)) -> Network {
  var cells = List<Point>(), links = List<Link>()
  for _ in 0..1 + rng.below(4) {
    width = pick(edit rng, [0.1, 0.25, 0.5, 0.5, 1.0, 1.0, 2.0])
    left = width * pick(edit rng, [0.0, 1.0, 1.0, 1.0, 1.0, 1.0, 0.5, 2.0])
    if cells.is_empty() { cells.push(point(0, 0)) }
    var from = rng.below(cells.size)
    for _ in 0..1 + rng.below(4) {
      step = point(F64(rng.below(5) - 2), F64(rng.below(5) - 2)) * pick(edit rng, [1, 1, 1, 4])
      cell = cells[from] + step
      _ = cells.push_unique(cell)
      to = cells.find(cell) else panic("it was just added")
      if to != from {
        links.push(Link { from, to, left, right: 2.0 * width - left })
      }

      from = to
    }
  }

  angle = pick(edit rng, [0.0, tau * rng.float()])
  nodes = cells.map(cell => {
    (cell + point(rng.float(), rng.float()) * shake).rotate(heading(angle)) + origin
  })

  accepted_network(nodes, links, pick(edit rng, [1.0, 1.5, 4.0, 4.0, 50.0]))
}

// Returns a small grid whose cells are of different sizes, with stubs that point into some. Its
// links are about as wide as they're long, so merging it tends to leave holes, rooms and blocks.
pub fn holey_network(edit rng: Rng, origin: Point) -> Network {
  (side, shake) = (2 + rng.below(3), pick(edit rng, [0.0, 0.5]))
  var xs: List<F64> = [0.0], ys: List<F64> = [0.0]
  for _ in 1..side {
    xs.push(xs[xs.size - 1] + pick(edit rng, [2.5, 3.0, 3.0, 3.5]))
    ys.push(ys[ys.size - 1] + pick(edit rng, [2.5, 3.0, 3.0, 3.5]))
  }

  var cells = List.filled_by(side * side, at => point(xs[at % side], ys[at / side]))
  var links = List<Link>()
  for at in 0..side * side {
    for next in [at + 1, at + side] {
      if next >= side * side or (next == at + 1 and next % side == 0) { continue }
      (width, middle) = (pick(edit rng, [0.75, 1.0, 1.25]), cells.size)
      left = width * pick(edit rng, [0.0, 1.0, 1.0, 1.0, 1.0, 2.0])
      cells.push(cells[at].mix(cells[next], pick(edit rng, [0.4, 0.5, 0.5])))
      for (from, to) in [(at, middle), (middle, next)] {
        links.push(Link { from, to, left, right: 2.0 * width - left })
      }

      (stub, reach) = if rng.below(8) == 0 {
        (0.1, pick(edit rng, [0.5, -0.5]))
      } else {
        (1.25, 0.125)
      }

      links.push(Link { from: middle, to: cells.size, left: stub, right: stub })
      cells.push(cells[middle] + (cells[next] - cells[at]).perpendicular() * reach)
    }
  }

  angle = pick(edit rng, [0.0, tau * rng.float()])
  nodes = cells.map(cell => {
    (cell + point(rng.float(), rng.float()) * shake).rotate(heading(angle)) + origin
  })

  accepted_network(nodes, links, pick(edit rng, [1.0, 4.0, 4.0, 50.0]))
}
