// Chooses the direction in which to sweep a mesh. This is only for speed: a sweep compares all the
// edges along a line that's square to it.

import ./network { Point }

// Few drawings have long lines that are square to this direction.
pub const usual_direction = Point { x: 0.8910065241883679, y: 0.4539904997395468 }

// A sweep of this few edges is quick in any direction.
const few_edges = 128

// A sweep is quick enough if it compares each edge with this many others.
const pairs_per_edge = 32.0

// One edge in this many is looked at, to tell how slow a sweep would be. It's a prime, so that it's
// seldom in step with a pattern.
const sample_step = 17

// Returns none unless the usual sweep would be slow, and one of a few others is much quicker.
pub fn quicker_direction<T>(
  edges: [T],
  ends_of: fn(T) -> (Point, Point),
  tolerance: F64,
) -> Point? {
  if edges.size <= few_edges { return none }
  var sample = List<(Point, Point)>()
  for id in 0..edges.size by sample_step { sample.push(ends_of(edges[id])) }
  usual = pairs_in(sample, usual_direction, tolerance)
  if usual <= pairs_per_edge * F64(edges.size) { return none }

  // They're a radian apart, so no regular drawing has lines that are square to many of them.
  others = List.filled_by(7, at => Point { x: F64(at).cos(), y: F64(at).sin() })
  best = try others.min_by(direction => pairs_in(sample, direction, tolerance))
  if 2.0 * pairs_in(sample, best, tolerance) > usual { none } else { best }
}

// Returns about how many pairs a sweep would compare, of all the edges that were sampled from.
fn pairs_in(sample: [(Point, Point)], direction: Point, tolerance: F64) -> F64 {
  claim never panics

  var spans = sample.map(ends => span_of(ends, direction)), pairs = 0.0
  spans.sort_by(((start, _)) => start)
  for at, (_, end) in spans {
    pairs += F64(spans[at + 1..].partition_point(((start, _)) => start <= end + tolerance))
  }

  pairs * F64(sample_step * sample_step)
}

// Returns where a sweep comes to an edge, and where it leaves it.
pub fn span_of(ends: (Point, Point), direction: Point) -> (F64, F64) {
  (a, b) = (direction.dot(ends.0), direction.dot(ends.1))
  (min(a, b), max(a, b))
}
