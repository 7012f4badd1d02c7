import thicken { Link, Point, point }

pub fn points(pairs: [(F64, F64)]) -> List<Point> { pairs.map(((x, y)) => point(x, y)) }

pub fn link(from: Int, to: Int, left: F64 = 1.0, right: F64 = 1.0) -> Link {
  Link { from, to, left, right, label: "{from} to {to}" }
}

// Whether a polygon has exactly these corners in this order, starting from any of them.
pub fn is_ring(polygon: [Point], pairs: [(F64, F64)]) -> Bool {
  expected = points(pairs)
  any at in 0..expected.size { polygon == expected[at..] + expected[..at] }
}
