import math { pi, tau }
import random { Rng }
import vectors { vec2 }
import /tests/geometry { winding }

fn path_through(pairs: [(F64, F64)]) -> List<Vertex> {
  pairs.map(((x, y)) => Vertex { offset: vec2(x, y), angle: y.atan2(x) })
}

fn runs_through(points: [Point], pairs: [(F64, F64)]) -> Bool {
  points.size == pairs.size
    and every at, (x, y) in pairs { (points[at] - vec2(x, y)).length() < 1e-12 }
}

test "a skyline turns from one path to another where they cross" {
  skyline = Skyline([path_through([(2, 0), (2, 4)]), path_through([(4, 2), (0, 2)])])
  expect runs_through(skyline.between(0.0, pi / 2.0), [
    (2, 0),
    (2, 1),
    (4, 2),
    (2, 2),
    (2, 2),
    (2, 4),
    (1, 2),
    (0, 2),
  ])
}

test "a skyline passes through the center where there's no path" {
  skyline = Skyline([path_through([(1, 0), (1, 1), (2, 2)])])
  expect runs_through(skyline.between(0.0, 3.0), [(1, 0), (1, 1), (0, 0), (0, 0)])
}

test "an edge keeps its digits near the center, however far off its other end is" {
  skyline = Skyline([path_through([(1e20, 1), (0, 1), (-1e20, 1)])])
  expect runs_through(skyline.between(pi / 4.0, 3.0 * pi / 4.0), [(1, 1), (0, 1), (0, 1), (-1, 1)])
}

// Some of its edges run straight toward the center or away from it.
fn random_path(edit rng: Rng) -> List<Vertex> {
  var angle = tau / 2.0 * rng.float()
  List.filled_by(2 + rng.below(4), _ => {
    if rng.below(4) > 0 { angle += 0.6 * rng.float() }
    Vertex { offset: heading(angle) * (0.1 + rng.float()), angle }
  })
}

fn region_of(path: [Vertex]) -> List<Point> { [Point.zero()] + path.map(vertex => vertex.offset) }

test "a skyline encloses just what some path does" (seed: u64) {
  var rng = random.new(seed)
  paths = List.filled_by(1 + rng.below(12), _ => random_path(edit rng))
  from = tau / 2.0 * rng.float()
  to = from + tau / 2.0 * rng.float()
  border = [Point.zero()] + Skyline(paths).between(from, to)
  for _ in 0..200 {
    angle = tau * rng.float()
    probe = heading(angle) * (1.1 * rng.float())
    is_inside = from < angle < to and paths.any(path => winding(region_of(path), probe) == 1)
    expect winding(border, probe) == if is_inside { 1 } else { 0 }
  }
}
