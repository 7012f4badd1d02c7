// Finds the border of several regions that all lie around one point.
//
// Each region is the space between that point and a path that runs counterclockwise around it. So
// in any direction, their border is on whichever path is farthest away.

import ./network { Point }
import ./rings { near_first }

// A piece that's no wider than this is left out, since only rounding made it the farthest.
const sliver_angle = 5e-15

// A point that's measured from the center, and its angle. The caller gives the angle, since it may
// be past a whole turn, and since the center has none of its own.
pub data Vertex { offset: Point, angle: F64 }

// An edge of a path. Its line is `distance` from the center, in the direction of `normal`.
data Segment { from: Vertex, to: Vertex, normal: Point, distance: F64 }

// What's farthest away, from the end of the previous piece up to the angle `end`.
data Piece { end: F64, segment: Size? }

pub type Skyline { segments: List<Segment>, pieces: List<Piece> }
  claim are_below(@pieces, @segments.size)

// A path's angles never decrease. Merging in pairs keeps the time near n log n, even if the paths
// all overlap.
pub fn Skyline.new(paths: [List<Vertex>]) -> Skyline {
  claim never panics
  claim every offset: Point { not result.has(offset) or is_on_any(offset, paths) }

  var segments = List<Segment>(), layers = Deque<List<Piece>>()
  for path in paths { layers.push_back(pieces_along(path, edit segments)) }

  loop {
    first = layers.pop_front() else return Skyline { segments, pieces: [] }
    second = layers.pop_front() else return Skyline { segments, pieces: first }
    layers.push_back(merge(first, second, segments))
  }
}

// Returns the border between two angles, as the two ends of each of its pieces. It passes through
// the center wherever there's no path.
pub fn Skyline.between(self, from: F64, to: F64) -> List<Point> {
  claim never panics
  claim every point in result { @has(point) }

  var points = List<Point>(), start = from
  for piece in @pieces[@pieces.partition_point(it => it.end <= from)..] {
    end = min(piece.end, to)
    if end - start > sliver_angle {
      points.extend([@point_on(piece, start), @point_on(piece, end)])
    }

    if end >= to { break }
    start = end
  }

  points
}

fn Skyline.point_on(self, piece: Piece, angle: F64) -> Point {
  proved require piece.is_below(@segments.size)

  claim @has(result)

  if piece.segment is some(id) { @segments[id].at(angle) } else { Point.zero() }
}

fn pieces_along(path: [Vertex], edit segments: List<Segment>) -> List<Piece> {
  claim never panics
  claim segments.size >= (old segments).size and are_below(result, segments.size)
  claim every at, segment in segments {
    if at < (old segments).size {
      identical(segment, (old segments)[at])
    } else {
      segment.is_edge_of(path)
    }
  }

  var pieces = List<Piece>()
  for at, to in path {
    if at > 0 and segment_between(path[at - 1], to) is some(segment) {
      extend(edit pieces, to.angle, segments.size)
      segments.push(segment)
    } else {
      extend(edit pieces, to.angle, none)
    }
  }

  extend(edit pieces, F64.infinity(), none)
  pieces
}

// Returns none if there's no space between the edge and the center.
fn segment_between(from: Vertex, to: Vertex) -> Segment? {
  normal = try (from.offset - to.offset).perpendicular().normalize()
  distance = normal.dot(near_first(from.offset, to.offset).0)
  if distance > 0.0 and to.angle > from.angle {
    Segment { from, to, normal, distance }
  } else {
    none
  }
}

fn heading(angle: F64) -> Point { Point { x: angle.cos(), y: angle.sin() } }

fn Segment.at(self, angle: F64) -> Point {
  claim is_on_edge(result, @from.offset, @to.offset)

  if angle <= @from.angle { return @from.offset }
  if angle >= @to.angle { return @to.offset }

  // Rounding can take a ray that grazes the edge past either of its ends.
  (near, far) = near_first(@from.offset, @to.offset)
  ray = heading(angle)
  share = near.cross(ray) / (near - far).cross(ray)
  if share >= 1.0 { far } else if share > 0.0 { near.mix(far, share) } else { near }
}

// Runs the pieces on to the angle `end`, unless they're there already.
fn extend(edit pieces: List<Piece>, end: F64, segment: Size?) {
  if pieces.last() is some(last) {
    if end <= last.end { return }
    if last.segment == segment { _ = pieces.pop() }
  }

  pieces.push(Piece { end, segment })
}

fn merge(first: [Piece], second: [Piece], segments: [Segment]) -> List<Piece> {
  proved require are_below(first, segments.size) and are_below(second, segments.size)

  claim never panics
  claim are_below(result, segments.size)

  var merged = List<Piece>(), i = 0, j = 0, start = -F64.infinity()
  while i < first.size and j < second.size {
    (a, b) = (first[i], second[j])
    end = min(a.end, b.end)
    if a.segment is some(a_id) and b.segment is some(b_id) {
      (is_a_ahead, turn) = race(segments[a_id], segments[b_id], start)
      if turn > 0.0 {
        extend(edit merged, min(start + turn, end), if is_a_ahead { a_id } else { b_id })
      }

      if start + turn < end {
        extend(edit merged, end, if is_a_ahead { b_id } else { a_id })
      }
    } else {
      extend(edit merged, end, a.segment else b.segment)
    }

    if not (a.end > end) { i += 1 }
    if not (b.end > end) { j += 1 }
    start = end
  }

  merged
}

// Returns whether the line of `a` is the farther one at an angle, and how much more of a turn it is
// to where the two lines cross.
fn race(a: Segment, b: Segment, angle: F64) -> (Bool, F64) {
  // The line of `a` is farther in each direction that's within a right angle of this one.
  favored = b.normal * a.distance - a.normal * b.distance
  ray = heading(angle)
  (lead, gain) = (ray.dot(favored), ray.cross(favored))
  if lead >= 0.0 { (true, lead.abs().atan2(-gain)) } else { (false, lead.abs().atan2(gain)) }
}

// The point is the center, or it's on an edge of one of the paths.
pub spec fn is_on_any(point: Point, paths: [List<Vertex>]) -> Bool {
  identical(point, Point.zero()) or any path in paths {
    any at in 1..path.size { is_on_edge(point, path[at - 1].offset, path[at].offset) }
  }
}

pub spec fn Skyline.has(self, point: Point) -> Bool {
  identical(point, Point.zero())
    or any segment in @segments { is_on_edge(point, segment.from.offset, segment.to.offset) }
}

spec fn is_on_edge(point: Point, a: Point, b: Point) -> Bool {
  opaque

  identical(point, a) or identical(point, b) or any share: F64 {
    0.0 < share < 1.0 and (identical(point, a.mix(b, share)) or identical(point, b.mix(a, share)))
  }
}

spec fn Segment.is_edge_of(self, path: [Vertex]) -> Bool {
  any at in 1..path.size { identical((@from, @to), (path[at - 1], path[at])) }
}

spec fn Piece.is_below(self, count: Int) -> Bool {
  if @segment is some(id) { id < count } else { true }
}

spec fn are_below(pieces: [Piece], count: Int) -> Bool {
  every piece in pieces { piece.is_below(count) }
}
