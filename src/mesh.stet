// Splits the edges of overlapping rings wherever they touch or cross, so that they meet only at
// their ends.
//
// Points that differ by rounding become one vertex, and an edge bends to pass through any vertex
// that's within rounding of it. So a ring is always still closed, the two sides of a hairline gap
// become one edge, and every vertex is clearly on one side of each edge that's left.

import ./directions { quicker_direction, span_of, usual_direction }
import ./network { Point }
import ./rows { rows_of }

// A few sums and products may move a point by this share of its coordinates. That's more than the
// tolerance at the tip of a long miter. It's under the 6.25e-15 that a merged junction's union gets
// as its tolerance, so that it leaves nearer points alone.
const coordinate_precision = 4e-15

// Vertices are kept this many tolerances apart. It's over the square root of 2, so that bending an
// edge through a vertex always gives two shorter ones.
const spacing = 1.5

// Bending edges can make others cross. If that goes on for this many rounds, the tolerance doubles.
const rounds_per_tolerance = 8

// By then the tolerance is far larger than the whole drawing.
const max_doublings = 64

pub data Vertex {
  point: Point,
  turned: Point,  // Its x is measured along the sweep.
  tolerance: F64,
}

pub data Edge {
  from: Size,
  to: Size,
  weight: F64,  // How many more times its left is covered than its right. It's a whole number.
  is_tie: Bool = false,
  tag: Size? = none,
  reverse_tag: Size? = none,  // The tag of a tie that runs the other way.
}

pub spec fn Edge.is_below(self, count: Int) -> Bool { @from < count and @to < count }

// Once it's settled, the vertices are in the order of the sweep. Each edge then runs forward, and
// they're in the order of their starts.
pub type Mesh {
  tolerance: F64,
  direction: Point = usual_direction,  // That of its sweep.
  pub readonly vertices: List<Vertex>,
  pub readonly edges: List<Edge>,
}
  claim every edge in @edges { edge.is_below(@vertices.size) }

// An edge has to pass through a vertex, which is this far along it.
data Split { edge: Size, along: F64, vertex: Size }

pub fn Mesh.new(tolerance: F64) -> Mesh { Mesh { tolerance, vertices: [], edges: [] } }

// Covers the inside of a counterclockwise ring `weight` more times. Where points are merged, the
// one that was added first is kept.
pub fn Mesh.add_ring(edit self, ring: [Point], weight: F64 = 1.0) {
  claim never panics

  first = @vertices.size
  for point in ring { @vertices.push(@vertex_at(point)) }
  for at in 0..ring.size {
    @edges.push(Edge { from: first + at, to: first + (at + 1) % ring.size, weight })
  }
}

// Adds a line that covers nothing, but is never dropped.
pub fn Mesh.add_tie(edit self, from: Point, to: Point, tag: Size? = none) {
  claim never panics

  first = @vertices.size
  @vertices.extend([@vertex_at(from), @vertex_at(to)])
  @edges.push(Edge { from: first, to: first + 1, weight: 0.0, is_tie: true, tag })
}

// Splits the edges until they meet only at their ends.
pub fn Mesh.settle(edit self) {
  claim never panics

  if quicker_direction(@edges, edge => @ends_of(edge), @tolerance) is some(direction) {
    @direction = direction
    @vertices = @vertices.map(vertex => @vertex_at(vertex.point))
  }

  for _ in 0..max_doublings {
    for _ in 0..rounds_per_tolerance {
      @weld()
      @combine_edges()
      splits = @find_splits()
      if splits.is_empty() { return }
      @split_edges(splits)
    }

    @tolerance *= 2.0
    for edit vertex in @vertices { vertex.tolerance *= 2.0 }
  }

  @edges.clear()
}

// Returns the edges of a settled mesh, in the order that the usual sweep would have left them in.
// That keeps its direction from showing in the order of any borders.
pub fn Mesh.usual_order(self) -> List<Size> {
  claim never panics
  claim every id in result { id < @edges.size }

  var ids = List.filled_by(@edges.size, id => Size(id))
  if @direction == usual_direction { return ids }
  spans = @edges.map(edge => span_of(@ends_of(edge), usual_direction))
  ids.sort_by(id => spans[id])
  ids
}

fn Mesh.vertex_at(self, point: Point) -> Vertex {
  Vertex {
    point,
    turned: Point { x: @direction.dot(point), y: @direction.cross(point) },
    tolerance: max(@tolerance, coordinate_precision * point.max_abs_component()),
  }
}

fn Mesh.ends_of(self, edge: Edge) -> (Point, Point) {
  proved require edge.is_below(@vertices.size)

  (@vertices[edge.from].point, @vertices[edge.to].point)
}

// Merges vertices that are too near each other, and puts the rest in the order of the sweep.
fn Mesh.weld(edit self) {
  claim never panics

  var order = List.filled_by(@vertices.size, id => Size(id))
  order.sort_with((a, b) => is_before(@vertices[a].turned, @vertices[b].turned))
  keepers = keepers_of(@vertices, order)

  var kept = List<Vertex>(), new_ids = List.filled(@vertices.size, Size(0))
  kept.reserve(@vertices.size)
  prove @vertices.is_empty() or order.has(0)
  for at, id in order {
    invariant new_ids.size == @vertices.size and every it in new_ids { it == 0 or it < kept.size }
    invariant kept.size > 0 or not order[..at].has(0)

    if keepers[id] != id { continue }
    new_ids[id] = kept.size
    kept.push(@vertices[id])
  }

  for edit edge in @edges {
    (edge.from, edge.to) = (new_ids[keepers[edge.from]], new_ids[keepers[edge.to]])
  }

  @vertices = kept
}

fn is_before(a: Point, b: Point) -> Bool { a.x < b.x or (a.x == b.x and a.y < b.y) }

// Returns the vertex that each is merged into. One that's kept takes in the later ones around it,
// so none moves by more than the spacing.
fn keepers_of(vertices: [Vertex], order: [Size]) -> List<Size> {
  proved require order.size == vertices.size and every id in order { id < vertices.size }

  claim never panics
  claim result.size == vertices.size and every id, keeper in result { keeper <= id }

  var places = List.filled(vertices.size, Size(0))
  for at, id in order { places[id] = at }

  var keepers = List.filled_by(vertices.size, id => Size(id))
  for id, vertex in vertices {
    if keepers[id] != id { continue }
    radius = spacing * vertex.tolerance
    var start = places[id]
    while start > 0 and vertex.turned.x - vertices[order[start - 1]].turned.x <= radius {
      start -= 1
    }

    for other in order[start..] {
      offset = vertices[other].turned - vertex.turned
      if offset.x > radius { break }
      if other > id and keepers[other] == other and offset.length_squared() <= radius * radius {
        keepers[other] = id
      }
    }
  }

  keepers
}

// Makes one edge of all those between the same two vertices, and drops those that cancel.
fn Mesh.combine_edges(edit self) {
  claim never panics

  for edit edge in @edges {
    if edge.from > edge.to { edge = edge.reversed() }
  }

  @edges.sort_with((a, b) => a.from < b.from or (a.from == b.from and a.to < b.to))

  var combined = List<Edge>()
  combined.reserve(2 * @edges.size)
  for edge in @edges {
    if edit combined.last() is some(last) and last.from == edge.from and last.to == edge.to {
      last.weight += edge.weight
      last.is_tie = last.is_tie or edge.is_tie
      last.tag = last.tag else edge.tag
      last.reverse_tag = last.reverse_tag else edge.reverse_tag
    } else {
      combined.push(edge)
    }
  }

  combined.retain(edge => edge.from != edge.to and (edge.is_tie or edge.weight != 0.0))
  @edges = combined
}

pub fn Edge.reversed(self) -> Edge {
  Edge {
    from: @to,
    to: @from,
    weight: -@weight,
    is_tie: @is_tie,
    tag: @reverse_tag,
    reverse_tag: @tag,
  }
}

// An edge in turned coordinates.
pub type Line {
  anchor: Point,  // The end that's nearer to the origin, since a far one has fewer digits to spare.
  direction: Point,
  from: Point,
  to: Point,
  margin: F64,  // The larger tolerance of its ends.
}

pub fn Mesh.line_of(self, edge: Edge) -> Line {
  proved require edge.is_below(@vertices.size)

  (from, to) = (@vertices[edge.from], @vertices[edge.to])
  (a, b, margin) = (from.turned, to.turned, max(from.tolerance, to.tolerance))
  Line {
    anchor: if a.max_abs_component() <= b.max_abs_component() { a } else { b },
    direction: (b - a) / (b - a).length(),
    from: a,
    to: b,
    margin,
  }
}

// Returns how far a vertex is to the left of the line.
pub fn Line.offset_of(self, vertex: Vertex) -> F64 { @direction.cross(vertex.turned - @anchor) }

fn Line.along(self, vertex: Vertex) -> F64 { @direction.dot(vertex.turned - @anchor) }

// Returns how far the edge reaches across the sweep, with room for rounding.
fn Line.span_across(self) -> (F64, F64) {
  (min(@from.y, @to.y) - 2.0 * @margin, max(@from.y, @to.y) + 2.0 * @margin)
}

// Returns how far all of another edge is to one side of this one's line. It's negative if that
// isn't so.
fn Line.clearance_of(self, other: Line) -> F64 {
  (a, b) = (@direction.cross(other.from - @anchor), @direction.cross(other.to - @anchor))
  ((a + b).abs() - (a - b).abs()) / 2.0
}

// Returns where edges touch or cross, and adds a vertex for each crossing.
fn Mesh.find_splits(edit self) -> List<Split> {
  claim never panics
  claim @has_all(result)

  lines = @edges.map(edge => @line_of(edge))
  rows = rows_of(lines, line => line.span_across())
  var splits = List<Split>()
  for row, ids in rows.edges {
    for at, first in ids {
      line = lines[first]
      for second in ids[at + 1..] {
        other = lines[second]
        margin = 2.0 * (line.margin + other.margin)
        if other.from.x - line.to.x > margin { break }
        if max(line.clearance_of(other), other.clearance_of(line)) > margin { continue }

        // Two edges may share several rows, and are only split in the first of those.
        if max(rows.firsts[first], rows.firsts[second]) < row { continue }
        crosses = @passes_through(first, line, @edges[second], edit splits)
        is_crossed = @passes_through(second, other, @edges[first], edit splits)
        if crosses and is_crossed {
          vertex = @vertex_at(@crossing(@edges[first], line, @edges[second]))
          splits.push(Split { edge: first, along: line.along(vertex), vertex: @vertices.size })
          splits.push(Split { edge: second, along: other.along(vertex), vertex: @vertices.size })
          @vertices.push(vertex)
        }
      }
    }
  }

  splits
}

// Whether the ends of `other` are clearly on opposite sides of an edge's line. If one of them is on
// the edge itself, that's a split.
fn Mesh.passes_through(self, id: Size, line: Line, other: Edge, edit splits: List<Split>) -> Bool {
  proved require id < @edges.size and other.is_below(@vertices.size) and @has_all(splits)

  claim never panics
  claim @has_all(splits)

  edge = @edges[id]
  var is_left = false, is_right = false
  for end in [other.from, other.to] {
    if end == edge.from or end == edge.to { continue }
    vertex = @vertices[end]
    offset = line.offset_of(vertex)
    if offset > vertex.tolerance {
      is_left = true
    } else if offset < -vertex.tolerance {
      is_right = true
    } else if line.along(@vertices[edge.from])
        < line.along(vertex)
        < line.along(@vertices[edge.to]) {
      splits.push(Split { edge: id, along: line.along(vertex), vertex: end })
    }
  }

  is_left and is_right
}

// Returns the point where `other` crosses an edge, which has this line.
fn Mesh.crossing(self, edge: Edge, line: Line, other: Edge) -> Point {
  proved require edge.is_below(@vertices.size) and other.is_below(@vertices.size)

  (a, b) = (@vertices[other.from], @vertices[other.to])
  (to_a, to_b) = (line.offset_of(a).abs(), line.offset_of(b).abs())
  point = if to_a <= to_b {
    a.point.mix(b.point, to_a / (to_a + to_b))
  } else {
    b.point.mix(a.point, to_b / (to_a + to_b))
  }

  // This makes it exact if both edges run along the axes.
  (from, to) = @ends_of(edge)
  point.max(from.min(to)).min(from.max(to))
}

fn Mesh.split_edges(edit self, take splits: List<Split>) {
  proved require @has_all(splits)

  claim never panics

  splits.sort_with((a, b) => a.edge < b.edge or (a.edge == b.edge and a.along < b.along))
  for split in splits {
    edge = @edges[split.edge]
    if edge.from == split.vertex { continue }
    @edges.push(Edge { ..edge, to: split.vertex })
    @edges[split.edge].from = split.vertex
  }
}

spec fn Mesh.has_all(self, splits: [Split]) -> Bool {
  every split in splits { split.edge < @edges.size and split.vertex < @vertices.size }
}
