// Builds the outlines, which follow the sides of the bands through their junctions.

import ./frame { Border, Frame }
import ./network { Point, Side, is_from_arm, link_of, opposite }
import ./rings { are_same }
import ./rooms { is_filled_room, is_room }

// What an edge borders: a side of a link's band, or else a node's junction or dead end.
pub type Source = link(link: Int, side: Side) | node(node: Int)

// The band or the junction is on the left, going from `from` to `to`.
pub data Edge { from: Point, to: Point, source: Source }

// A closed loop. It runs counterclockwise around the outside of a network, and clockwise around a
// space that the network encloses, such as a room. It follows the bands' sides even where they
// overlap, so it can cross itself.
pub data Outline { edges: List<Edge> }

pub fn Outline.polygon(self) -> List<Point> { @edges.map(edge => edge.from) }

// Each edge ends exactly where the next one starts, and the last ends where the first starts.
pub spec fn Outline.is_closed(self) -> Bool {
  @edges.size > 0
    and every at, edge in @edges { identical(edge.to, @edges[(at + 1) % @edges.size].from) }
}

// A point of an outline, and the source of the edge that starts there.
data Vertex { point: Point, source: Source }

pub fn outlines_of(frame: Frame) -> List<Outline> {
  claim every outline in result { outline.is_closed() }
  claim every outline in result { follows_frame(outline, frame) }
  claim every arms in frame.loops { is_outlined(frame, arms, result) }

  var outlines = List<Outline>()
  for arms in frame.loops {
    vertices = vertices_of(frame, arms)

    // Wide bands can close a small space up to a point or a line.
    if vertices.size < 3 { continue }
    outline = outline_through(vertices)
    prove outline.has_sides(frame, arms)
    if not is_filled_room(frame, arms, outline.polygon()) { outlines.push(outline) }
  }

  outlines
}

// Returns an outline for each border of a merged junction that no band meets, and so no loop
// follows.
pub fn bare_outlines_of(borders: [Border]) -> List<Outline> {
  proved require every border in borders { border.ring.size > 0 }

  claim never panics
  claim every outline in result {
    outline.is_closed() and every edge in outline.edges { edge.source is :node(_) }
  }

  borders
    .filter(border => border.gates.is_empty())
    .map(border => outline_through(border.ring.map(point => Vertex {
      point,
      source: :node(border.node),
    })))
}

fn vertices_of(frame: Frame, arms: [Size]) -> List<Vertex> {
  proved require every arm in arms { arm < frame.ends.size }

  claim never panics
  claim every at, vertex in result {
    follows_flank(frame, vertex.source, vertex.point, point_after(result, at))
  }

  claim every arm in arms {
    has_no_side(frame, arm) or any vertex in result { names_side(vertex.source, arm) }
  }

  all = vertices_along(frame, arms)
  without_empty_edges(all)
}

fn vertices_along(frame: Frame, arms: [Size]) -> List<Vertex> {
  proved require every arm in arms { arm < frame.ends.size }

  claim never panics
  claim has_flanks(result, frame, arms)

  var vertices = List<Vertex>()
  for done, arm in arms {
    invariant has_flanks(vertices, frame, arms[..done])

    flank = frame.flanks[arm]
    (near, far) = (frame.ends[arm].arm.node, frame.ends[opposite(arm)].arm.node)
    side: Side = if is_from_arm(arm) { :right } else { :left }
    vertices.push(Vertex { point: flank.entry, source: :node(near) })
    vertices.push(Vertex { point: flank.start, source: :link(link_of(arm), side) })
    vertices.push(Vertex { point: flank.end, source: :node(far) })
    vertices.push(Vertex { point: flank.exit, source: :node(far) })
    vertices.append(frame.turns[arm].map(point => Vertex { point, source: :node(far) }))
  }

  vertices
}

fn without_empty_edges(vertices: [Vertex]) -> List<Vertex> {
  claim every at, vertex in result { has_edge(vertices, vertex, point_after(result, at)) }
  claim every at, vertex in vertices {
    vertex.point == point_after(vertices, at) or any kept in result { identical(kept, vertex) }
  }

  var kept = List<Vertex>()
  for at, vertex in vertices {
    invariant every i in 1..kept.size { has_edge(vertices, kept[i - 1], kept[i].point) }
    invariant vertices.is_empty()
      or if kept.last() is some(last) {
        are_same(kept[0].point, vertices[0].point)
          and has_edge(vertices, last, vertices[at % vertices.size].point)
      } else {
        are_same(vertices[at % vertices.size].point, vertices[0].point)
      }

    if vertex.point != vertices[(at + 1) % vertices.size].point { kept.push(vertex) }
  }

  kept
}

fn outline_through(vertices: [Vertex]) -> Outline {
  claim vertices.is_empty() or result.is_closed()

  edges = List.filled_by(vertices.size, at => Edge {
    from: vertices[at].point,
    to: vertices[(at + 1) % vertices.size].point,
    source: vertices[at].source,
  })

  Outline { edges }
}

// Each side of a loop is in an outline, unless the loop is a room's or has closed up.
pub spec fn is_outlined(frame: Frame, arms: [Size], outlines: [Outline]) -> Bool {
  require every arm in arms { arm < frame.ends.size }

  (any outline in outlines { outline.has_sides(frame, arms) })
    or is_room(frame, arms)
    or vertices_of(frame, arms).size < 3
}

spec fn Outline.has_sides(self, frame: Frame, arms: [Size]) -> Bool {
  every arm in arms {
    has_no_side(frame, arm) or any edge in @edges { names_side(edge.source, arm) }
  }
}

spec fn has_no_side(frame: Frame, arm: Int) -> Bool {
  frame.flanks.get(arm) is some(flank) and flank.start == flank.end
}

// An arm's flank is on its own right, and so on the left of a link that runs the other way.
spec fn names_side(source: Source, arm: Int) -> Bool {
  source is :link(link, side) and arm == 2 * link + if side == :right { 0 } else { 1 }
}

pub spec fn follows_frame(outline: Outline, frame: Frame) -> Bool {
  every edge in outline.edges { follows_flank(frame, edge.source, edge.from, edge.to) }
}

spec fn follows_flank(frame: Frame, source: Source, from: Point, to: Point) -> Bool {
  :link(link, side) = source else return true
  flank = frame.flanks.get(2 * link + if side == :right { 0 } else { 1 }) else return false
  are_same(from, flank.start) and are_same(to, flank.end)
}

// Each arm's side is an edge, and no other edge names a link.
spec fn has_flanks(vertices: [Vertex], frame: Frame, arms: [Size]) -> Bool {
  (every at, vertex in vertices {
    vertex.source is :node(_)
      or (at + 1 < vertices.size
        and follows_flank(frame, vertex.source, vertex.point, vertices[at + 1].point))
  })
    and every arm in arms {
      any at in 0..vertices.size { starts_side(vertices, at, frame, arm) }
    }
}

spec fn starts_side(vertices: [Vertex], at: Int, frame: Frame, arm: Size) -> Bool {
  0 <= at < vertices.size - 1
    and arm < frame.flanks.size
    and names_side(vertices[at].source, arm)
    and identical(vertices[at].point, frame.flanks[arm].start)
    and identical(vertices[at + 1].point, frame.flanks[arm].end)
}

spec fn has_edge(vertices: [Vertex], from: Vertex, to: Point) -> Bool {
  any at, vertex in vertices {
    identical(vertex, from) and are_same(point_after(vertices, at), to)
  }
}

spec fn point_after(vertices: [Vertex], at: Int) -> Point {
  require 0 <= at < vertices.size

  vertices[(at + 1) % vertices.size].point
}
