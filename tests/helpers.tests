import math { tau }
import random { Rng }
import thicken { Link, Point, point }
import ./geometry { heading, points }

pub fn link(from: Int, to: Int, left: F64 = 1.0, right: F64 = 1.0) -> Link {
  Link { from, to, left, right, label: "{from} to {to}" }
}

// A network whose nodes are numbered in the order that they first appear.
pub data Chains { nodes: List<Point> = [], links: List<Link> = [] }

// Adds a link from each point to the next, with `width` on each side.
pub fn Chains.add(take self, width: F64, pairs: [(F64, F64)]) -> Chains {
  for node in points(pairs) { _ = @nodes.push_unique(node) }
  ids = points(pairs).filter_map(node => @nodes.find(node))
  for at in 1..ids.size { @links.push(link(ids[at - 1], ids[at], width, width)) }
  self
}

// Returns a chain in which each point is a node of its own, even if it's repeated.
pub fn road(width: F64, pairs: [(F64, F64)]) -> Chains {
  links = List.filled_by(pairs.size - 1, at => link(at, at + 1, width, width))
  Chains { nodes: points(pairs), links }
}

// Returns the counterclockwise angle from one link to another at a node, from 0 up to a whole turn.
pub fn angle_between(nodes: [Point], node: Int, from: Link, to: Link) -> F64 {
  a = nodes[from.from + from.to - node] - nodes[node]
  b = nodes[to.from + to.to - node] - nodes[node]
  (b.y.atan2(b.x) - a.y.atan2(a.x)).floor_mod(tau)
}

// Returns rings whose corners are on a small grid, and are shaken by about the tolerance.
pub fn shaken_rings(edit rng: Rng, tolerance: F64) -> List<List<Point>> {
  (angle, shake) = (tau * rng.float(), tolerance * F64(10).pow(3.0 * rng.float() - 2.0))
  List.filled_by(1 + rng.below(8), _ => List.filled_by(3 + rng.below(3), _ => {
    cell = point(F64(rng.below(4)), F64(rng.below(4)))
    cell.rotate(heading(angle)) + point(rng.float(), rng.float()) * shake
  }))
}
