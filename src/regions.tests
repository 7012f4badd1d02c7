import random { Rng }
import vectors { vec2 }
import ./rings { signed_area }
import /tests/geometry { box, distance_to, edges_of, heading, is_ring, shaken_rings, winding }

fn areas_of(region: Region) -> List<F64> { region.map(ring => signed_area(ring)).sorted() }

test "two squares that overlap have one border" {
  [ring] = region_of([box(0, 0, 2, 2), box(1, 1, 3, 3)], 1e-9) else panic("it isn't one ring")
  expect is_ring(ring, [(0, 0), (2, 0), (2, 1), (3, 1), (3, 3), (1, 3), (1, 2), (0, 2)])
}

test "a clockwise ring takes away, and adds nothing outside" {
  expect areas_of(region_of([box(0, 0, 2, 2), box(1, 1, 3, 3).reversed()], 1e-9)) == [3.0]
}

test "enclosed space is a hole, even if it touches the outside at a point" {
  top = each(box(0, 2, 3, 3), box(1, 2, 3, 3))
  region = region_of([box(0, 0, 3, 1), box(0, 0, 1, 2), box(2, 0, 3, 3), top], 1e-9)
  expect areas_of(region) == [-1.0, 6.0 + signed_area(top)]
}

test "only what's connected to a tie is kept, with its holes" {
  var mesh = Mesh(1e-9)
  for ring in [box(0, 0, 9, 9), box(3, 3, 6, 6), box(9, 9, 10, 11), box(20, 0, 23, 3)] {
    mesh.add_ring(ring)
  }

  for ring in [box(2, 2, 7, 7), box(4, 4, 5, 5), box(21, 1, 22, 2)] { mesh.add_ring(ring, -1.0) }
  mesh.add_tie(vec2(0.5, 0.5), vec2(1.0, 1.5))
  expect areas_of(borders_of(mesh).map(border => border.map(step => step.point))) == [-25.0, 83.0]
}

test "a border runs out and back along a tie that sticks out" {
  var mesh = Mesh(1e-9)
  mesh.add_ring(box(0, 0, 1, 1))
  mesh.add_tie(vec2(1.0, 1.0), vec2(1.0, 3.0), 7)
  [border] = borders_of(mesh) else panic("it isn't one ring")
  expect is_ring(border.map(step => step.point), [(0, 0), (1, 0), (1, 1), (1, 3), (1, 1), (0, 1)])
  expect border.filter(step => step.tag is not none) == [Step { point: vec2(1.0, 1.0), tag: 7 }]
}

test "a long row of squares has one border, in whatever order they come" {
  squares = List.filled_by(200, at => F64(at * 77 % 200)).map(x => box(x, 0, x + 1.0, 1))
  expect areas_of(union_of(squares, 1e-9)) == [200.0]
}

test "holes come in one order and start at the same corners, whichever way they're swept" {
  // A ladder that's this long and steep is swept in another direction, and a short one isn't.
  turn = heading(2.04)
  [short, long] = [20, 300].map(count => {
    holes = List.filled_by(count, at => box(F64(2 * at + 1), 1, F64(2 * at + 2), 2).reversed())
    rings = [box(0, 0, 601, 3)] + holes
    region_of(rings.map(ring => ring.map(corner => corner.rotate(turn))), 1e-9)
  }) else return

  expect long.size == 301 and long[..21] == short
}

fn expect_covered_once(rings: [List<Point>], tolerance: F64, probes: [Point]) {
  region = region_of(rings, tolerance)
  edges = rings.flat_map(ring => edges_of(ring))
  for probe in probes {
    is_covered = rings.sum(ring => winding(ring, probe)) > 0
    expect region.sum(ring => winding(ring, probe)) == (if is_covered { 1 } else { 0 })
      or edges.any(((from, to)) => distance_to(from, to, probe) <= 10.0 * tolerance)
  }
}

fn any_probe(edit rng: Rng) -> Point { vec2(rng.float() - 0.5, rng.float() - 0.5) * 8.0 }

test "a region covers once what random rings wind around, and nothing else" (seed: u64) {
  var rng = random.new(seed)
  tolerance = F64(10).pow(-3.0 - 10.0 * rng.float())
  rings = shaken_rings(edit rng, tolerance)
  expect_covered_once(rings, tolerance, List.filled_by(100, _ => any_probe(edit rng)))
}

test "a long region, whose mesh has many rows, covers once what its rings do, in any direction" (
  seed: u64,
) {
  var rng = random.new(seed)
  tolerance = F64(10).pow(-3.0 - 9.0 * rng.float())
  angle = F64(if rng.below(2) == 0 { 117 } else { rng.below(180) }).to_radians()
  places = List.filled_by(20, at => heading(angle) * 3.0 * F64(at))
  rings = places.flat_map(place => {
    shaken_rings(edit rng, tolerance).map(ring => ring.map(corner => corner + place))
  })

  probes = List.filled_by(100, at => places[at % places.size] + any_probe(edit rng))
  expect_covered_once(rings, tolerance, probes)
}
