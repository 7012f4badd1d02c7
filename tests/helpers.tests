import math { tau }
import thicken { Link, Point, point }

pub fn points(pairs: [(F64, F64)]) -> List<Point> { pairs.map(((x, y)) => point(x, y)) }

pub fn link(from: Int, to: Int, left: F64 = 1.0, right: F64 = 1.0) -> Link {
  Link { from, to, left, right, label: "{from} to {to}" }
}

// Whether a polygon has exactly these corners in this order, starting from any of them.
pub fn is_ring(polygon: [Point], pairs: [(F64, F64)]) -> Bool {
  is_rotation(polygon, points(pairs))
}

pub fn is_rotation<T: Equal + Copy>(found: [T], expected: [T]) -> Bool {
  any at in 0..expected.size { found == expected[at..] + expected[..at] }
}

// Returns the counterclockwise angle from one link to another at a node, from 0 up to a whole turn.
pub fn angle_between(nodes: [Point], node: Int, from: Link, to: Link) -> F64 {
  a = nodes[from.from + from.to - node] - nodes[node]
  b = nodes[to.from + to.to - node] - nodes[node]
  (b.y.atan2(b.x) - a.y.atan2(a.x)).floor_mod(tau)
}
