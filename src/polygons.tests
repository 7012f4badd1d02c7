import math { tau }
import random { Rng }
import vectors { vec2 }
import ./frame { frame_of }
import ./network { Link }
import /tests/geometry { heading, winding }

fn polar(angle: F64, radius: F64) -> Point { heading(angle) * radius }

// Returns links of many lengths and widths that leave node 0, all around it or in just a part of
// the circle.
fn random_star(edit rng: Rng) -> Frame {
  (count, start, spread) = (4 + rng.below(40), tau * rng.float(), min(1.0, 0.1 + 2.0 * rng.float()))
  tips = List.filled_by(count, at => {
    polar(
      start + spread * tau * (F64(at) + 0.9 * rng.float()) / F64(count),
      0.5 + 20.0 * rng.float(),
    )
  })

  links = List.filled_by(count, at => {
    (left, right) = [(1.0, 0.0), (0.0, 1.0), (rng.float(), 0.1 + rng.float())][rng.below(3)]
    Link { from: 0, to: at + 1, left, right }
  })

  frame_of([vec2(0.0, 0.0)] + tips, links, 4.0)
}

test "the part of a junction around some points covers just what the whole junction does" (
  seed: u64,
) {
  var rng = random.new(seed)
  frame = random_star(edit rng)
  for _ in 0..50 {
    center = polar(tau * rng.float(), 10.0 * rng.float())
    (size, margin) = (5.0 * rng.float().powi(2), rng.float().powi(2))
    points = List.filled_by(3, _ => center + polar(tau * rng.float(), size))
    probe = points[0].mix(points[1], rng.float()).mix(points[2], rng.float())
      + polar(tau * rng.float(), margin)
    expect winding(junction_around(frame, 0, points, margin), probe)
      == winding(junction_ring(frame, 0), probe)
  }
}
