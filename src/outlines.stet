// Builds the outlines, which follow the sides of the bands through their junctions.

import ./frame { Frame }
import ./network { Point, link_of, opposite }
import ./rooms { is_filled_room }

pub type Side = left | right

// What an edge borders: a side of a link's band, or else a node's junction or dead end.
pub type Source = link(link: Int, side: Side) | node(node: Int)

// The band or the junction is on the left, going from `from` to `to`.
pub data Edge { from: Point, to: Point, source: Source }

// A closed loop. It runs counterclockwise around the outside of a network, and clockwise around a
// space that the network encloses, such as a room. It follows the bands' sides even where they
// overlap, so it can cross itself.
pub data Outline { edges: List<Edge> }

pub fn Outline.polygon(self) -> List<Point> { @edges.map(edge => edge.from) }

// Each edge ends exactly where the next one starts, and the last ends where the first starts.
pub spec fn Outline.is_closed(self) -> Bool {
  @edges.size > 0
    and every at, edge in @edges { identical(edge.to, @edges[(at + 1) % @edges.size].from) }
}

// A point of an outline, and the source of the edge that starts there.
data Vertex { point: Point, source: Source }

pub fn outlines_of(frame: Frame) -> List<Outline> {
  claim every outline in result { outline.is_closed() }

  var outlines = List<Outline>()
  for arms in frame.loops {
    vertices = without_empty_edges(vertices_along(frame, arms))

    // Wide bands can close a small space up to a point or a line.
    if vertices.size < 3 { continue }
    outline = outline_through(vertices)
    if not is_filled_room(frame, arms, outline.polygon()) { outlines.push(outline) }
  }

  outlines
}

fn vertices_along(frame: Frame, arms: [Size]) -> List<Vertex> {
  var vertices = List<Vertex>()
  for arm in arms {
    flank = frame.flanks[arm]
    (near, far) = (frame.ends[arm].arm.node, frame.ends[opposite(arm)].arm.node)
    side: Side = if arm % 2 == 0 { :right } else { :left }
    vertices.push(Vertex { point: flank.entry, source: :node(near) })
    vertices.push(Vertex { point: flank.start, source: :link(link_of(arm), side) })
    vertices.push(Vertex { point: flank.end, source: :node(far) })
    vertices.push(Vertex { point: flank.exit, source: :node(far) })
  }

  vertices
}

fn without_empty_edges(vertices: [Vertex]) -> List<Vertex> {
  var kept = List<Vertex>()
  for at, vertex in vertices {
    if vertex.point != vertices[(at + 1) % vertices.size].point { kept.push(vertex) }
  }

  kept
}

fn outline_through(vertices: [Vertex]) -> Outline {
  claim vertices.is_empty() or result.is_closed()

  edges = List.filled_by(vertices.size, at => Edge {
    from: vertices[at].point,
    to: vertices[(at + 1) % vertices.size].point,
    source: vertices[at].source,
  })

  Outline { edges }
}
