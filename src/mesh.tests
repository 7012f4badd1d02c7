import random
import vectors { vec2 }
import /tests/geometry { box, distance_to, do_cross, shaken_rings }

fn square(x: F64, y: F64) -> List<Point> { box(x, y, x + 2.0, y + 2.0) }

fn settled(rings: [List<Point>], tolerance: F64) -> Mesh {
  var mesh = Mesh(tolerance)
  for ring in rings { mesh.add_ring(ring) }
  mesh.settle()
  mesh
}

test "edges that cross get a vertex there" {
  mesh = settled([square(0.0, 0.0), square(1.0, 1.0)], 0.01)
  points = mesh.vertices.map(vertex => vertex.point)
  expect mesh.edges.size == 12 and points.has(vec2(2.0, 1.0)) and points.has(vec2(1.0, 2.0))
}

test "the sides of a gap cancel if it's within the tolerance" {
  (gap, length) = each((0.0, 14.0), (0.009, 14.0), (-0.009, 14.0), (0.016, 16.0), (-0.016, 16.0))
  mesh = settled([square(0.0, 0.0), square(2.0 + gap, 1.0)], 0.01)
  spans = mesh.edges.map(edge => mesh.vertices[edge.to].point - mesh.vertices[edge.from].point)
  expect spans.sum(span => span.length()).is_near(length, 0.001)
}

test "of two points that are merged, the first is kept" {
  nudge = each(0.001, -0.001)
  mesh = settled([square(0.0, 0.0), square(nudge, nudge)], 0.01)
  expect mesh.vertices.size == 4 and mesh.vertices.all(it => square(0.0, 0.0).has(it.point))
  expect mesh.edges.map(edge => edge.weight.abs()) == [2.0, 2.0, 2.0, 2.0]
}

test "a tie keeps its tag and its direction when it's split" {
  var mesh = Mesh(0.01)
  mesh.add_ring(square(0.0, 0.0))
  mesh.add_tie(vec2(5.0, 1.0), vec2(-5.0, 1.0), 7)
  mesh.settle()
  ties = mesh.edges.filter(edge => edge.is_tie)
  expect ties.size == 3 and ties.all(edge => edge.tag is none and edge.reverse_tag == 7)
}

test "random rings stay closed, and their edges meet only at their ends" (seed: u64) {
  var rng = random.new(seed)
  tolerance = F64(10).pow(-2.0 - 10.0 * rng.float())
  mesh = settled(shaken_rings(edit rng, tolerance), tolerance)
  expect mesh.tolerance <= 4.0 * tolerance

  var flows = List.filled(mesh.vertices.size, 0.0)
  for edge in mesh.edges {
    flows[edge.from] -= edge.weight
    flows[edge.to] += edge.weight
    (from, to) = (mesh.vertices[edge.from].point, mesh.vertices[edge.to].point)
    for other in mesh.edges {
      (a, b) = (mesh.vertices[other.from].point, mesh.vertices[other.to].point)
      expect [a, b].all(
        end => end == from or end == to or distance_to(from, to, end) > tolerance / 2.0
      )
      expect not do_cross((from, to), (a, b), tolerance / 100.0)
    }
  }

  expect flows.all(flow => flow == 0.0)
}
