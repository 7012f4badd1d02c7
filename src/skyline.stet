// Finds the border of several regions that all lie around one point.
//
// Each region is the space between that point and a path that runs counterclockwise around it. So
// in any direction, their border is on whichever path is farthest away.

import ./network { Point }
import ./rings { near_first }

// A piece that's no wider than this is left out, since only rounding made it the farthest.
const sliver_angle = 5e-15

// A point that's measured from the center, and its angle. The caller gives the angle, since it may
// be past a whole turn, and since the center has none of its own.
pub data Vertex { offset: Point, angle: F64 }

// An edge of a path. Its line is `distance` from the center, in the direction of `normal`.
data Segment { from: Vertex, to: Vertex, normal: Point, distance: F64 }

// What's farthest away, from the end of the previous piece up to the angle `end`.
data Piece { end: F64, segment: Size? }

pub type Skyline { segments: List<Segment>, pieces: List<Piece> }

// A path's angles never decrease. Merging in pairs keeps the time near n log n, even if the paths
// all overlap.
pub fn Skyline.new(paths: [List<Vertex>]) -> Skyline {
  var segments = List<Segment>(), layers = Deque<List<Piece>>()
  for path in paths { layers.push_back(pieces_along(path, edit segments)) }

  loop {
    first = layers.pop_front() else return Skyline { segments, pieces: [] }
    second = layers.pop_front() else return Skyline { segments, pieces: first }
    layers.push_back(merge(first, second, segments))
  }
}

// Returns the border between two angles, as the two ends of each of its pieces. It passes through
// the center wherever there's no path.
pub fn Skyline.between(self, from: F64, to: F64) -> List<Point> {
  var points = List<Point>(), start = from
  for piece in @pieces[@pieces.partition_point(it => it.end <= from)..] {
    end = min(piece.end, to)
    if end - start > sliver_angle {
      points.extend([@point_on(piece, start), @point_on(piece, end)])
    }

    if end >= to { break }
    start = end
  }

  points
}

fn Skyline.point_on(self, piece: Piece, angle: F64) -> Point {
  if piece.segment is some(id) { @segments[id].at(angle) } else { Point.zero() }
}

fn pieces_along(path: [Vertex], edit segments: List<Segment>) -> List<Piece> {
  var pieces = List<Piece>()
  for at, to in path {
    if at > 0 and segment_between(path[at - 1], to) is some(segment) {
      extend(edit pieces, to.angle, segments.size)
      segments.push(segment)
    } else {
      extend(edit pieces, to.angle, none)
    }
  }

  extend(edit pieces, F64.infinity(), none)
  pieces
}

// Returns none if there's no space between the edge and the center.
fn segment_between(from: Vertex, to: Vertex) -> Segment? {
  normal = try (from.offset - to.offset).perpendicular().normalize()
  distance = normal.dot(near_first(from.offset, to.offset).0)
  if distance > 0.0 and to.angle > from.angle {
    Segment { from, to, normal, distance }
  } else {
    none
  }
}

fn heading(angle: F64) -> Point { Point { x: angle.cos(), y: angle.sin() } }

fn Segment.at(self, angle: F64) -> Point {
  if angle <= @from.angle { return @from.offset }
  if angle >= @to.angle { return @to.offset }

  // Rounding can take a ray that grazes the edge past either of its ends.
  (near, far) = near_first(@from.offset, @to.offset)
  ray = heading(angle)
  share = near.cross(ray) / (near - far).cross(ray)
  if share >= 1.0 { far } else if share > 0.0 { near.mix(far, share) } else { near }
}

// Runs the pieces on to the angle `end`, unless they're there already.
fn extend(edit pieces: List<Piece>, end: F64, segment: Size?) {
  if pieces.last() is some(last) {
    if end <= last.end { return }
    if last.segment == segment { _ = pieces.pop() }
  }

  pieces.push(Piece { end, segment })
}

fn merge(first: [Piece], second: [Piece], segments: [Segment]) -> List<Piece> {
  var merged = List<Piece>(), i = 0, j = 0, start = -F64.infinity()
  while i < first.size and j < second.size {
    (a, b) = (first[i], second[j])
    end = min(a.end, b.end)
    if a.segment is some(a_id) and b.segment is some(b_id) {
      (is_a_ahead, turn) = race(segments[a_id], segments[b_id], start)
      if turn > 0.0 {
        extend(edit merged, min(start + turn, end), if is_a_ahead { a_id } else { b_id })
      }

      if start + turn < end {
        extend(edit merged, end, if is_a_ahead { b_id } else { a_id })
      }
    } else {
      extend(edit merged, end, a.segment else b.segment)
    }

    if not (a.end > end) { i += 1 }
    if not (b.end > end) { j += 1 }
    start = end
  }

  merged
}

// Returns whether the line of `a` is the farther one at an angle, and how much more of a turn it is
// to where the two lines cross.
fn race(a: Segment, b: Segment, angle: F64) -> (Bool, F64) {
  // The line of `a` is farther in each direction that's within a right angle of this one.
  favored = b.normal * a.distance - a.normal * b.distance
  ray = heading(angle)
  (lead, gain) = (ray.dot(favored), ray.cross(favored))
  if lead >= 0.0 { (true, lead.abs().atan2(-gain)) } else { (false, lead.abs().atan2(gain)) }
}
