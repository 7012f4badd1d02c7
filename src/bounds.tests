import math { tau }
import random { Rng }
import vectors { vec2 }
import /tests/geometry { heading, winding }

fn random_point(edit rng: Rng) -> Point { vec2(rng.float(), rng.float()) * 20.0 - vec2(10.0, 10.0) }

// Returns a ring that winds around the origin up to three times, and may cross itself.
fn random_ring(edit rng: Rng) -> List<Point> {
  (count, turns, noise) = (rng.below(100), 1 + rng.below(3), rng.float().powi(3))
  List.filled_by(count, at => {
    angle = tau * F64(turns * at) / F64(count)
    heading(angle) * 8.0 + random_point(edit rng) * noise
  })
}

test "inside an area, a shape's near part has the same edges and covers the same points" (
  seed: u64,
) {
  var rng = random.new(seed)
  for _ in 0..25 {
    (ring, center, margin) = (random_ring(edit rng), random_point(edit rng), 3.0 * rng.float())
    area = bounds_of([center], margin)
    near = Shape(ring).near(area)
    expect edges_in(near, area) == edges_in(ring, area)

    probe = center + random_point(edit rng) * (margin / 10.0)
    expect winding(near, probe) == winding(ring, probe)
  }
}

fn edges_in(ring: [Point], area: Bounds) -> List<(Point, Point)> {
  edges_of(ring).filter(((from, to)) => bounds_of([from, to]).meets(area))
}

test "a tree finds exactly the items that meet an area" (seed: u64) {
  var rng = random.new(seed)
  items = random_ring(edit rng).map(point => bounds_of([point], 0.5))
  area = bounds_of([random_point(edit rng), random_point(edit rng)])
  positions = List.filled_by(items.size, at => at)
  expect Tree(items).items_in(area) == positions.filter(at => items[at].meets(area))
}

test "little of a large shape is near a small area" {
  count = each(4096, 5000)
  angles = List.filled_by(count, at => tau * F64(at) / F64(count))
  circle = angles.map(angle => heading(angle))
  expect Shape(circle).near(bounds_of([circle[each(0, 1234)]])).size < 30
}
