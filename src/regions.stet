// Finds the border of what overlapping rings cover.

import ./groups { Groups }
import ./mesh { Edge, Line, Mesh }
import ./network { Point }

// Rings that run counterclockwise around what's covered, and clockwise around any holes.
pub type Region = List<List<Point>>

// A point of a border, and the tag of the tie that it follows from there.
pub data Step { point: Point, tag: Size? }

// This many rings are quicker to lay over each other at once than in pairs.
const batch_size = 32

// Returns what's inside more counterclockwise rings than clockwise ones.
pub fn region_of(rings: [List<Point>], tolerance: F64) -> Region {
  claim never panics

  var mesh = Mesh(tolerance)
  for ring in rings { mesh.add_ring(ring) }
  borders_of(mesh).map(border => border.map(step => step.point))
}

// Returns all that some counterclockwise rings cover. Merging in pairs drops hidden edges early,
// since thousands of rings in one place would otherwise cross millions of times.
pub fn union_of(rings: [List<Point>], tolerance: F64) -> Region {
  claim never panics

  var layers = Deque<Region>()
  for batch in rings.chunks(batch_size) { layers.push_back(region_of(batch, tolerance)) }

  loop {
    first = layers.pop_front() else return []
    second = layers.pop_front() else return first
    layers.push_back(region_of(first + second, tolerance))
  }
}

// Returns a border for each open space around what a mesh covers, with that space on its right. So
// a border may touch itself or another at a point.
//
// A tie counts as covered, though it has no width, unless it has no tag and lies where the weights
// add up to less than 0. If there are any ties, all that isn't connected to one is left out.
pub fn borders_of(take mesh: Mesh) -> List<List<Step>> {
  claim never panics

  mesh.settle()
  var sweep = Sweep(mesh)
  for id in 0..mesh.vertices.size { sweep.pass(mesh, id) }

  var is_wanted = List.filled(mesh.vertices.size, not mesh.edges.any(edge => edge.is_tie))
  for edge in mesh.edges {
    if edge.is_tie { is_wanted[sweep.groups.name_of(edge.from)] = true }
  }

  var borders = List<List<Step>>()
  for first in mesh.usual_order().flat_map(edge => [forward_path(edge), backward_path(edge)]) {
    invariant sweep.fits(mesh)

    if sweep.next[first] is none
        or not is_wanted[sweep.groups.name_of(mesh.edges[edge_of(first)].from)] {
      continue
    }

    var border = List<Step>(), at = first
    while sweep.next[at].take() is some(next) {
      edge = along(mesh, at)
      border.push(Step { point: mesh.vertices[edge.from].point, tag: edge.tag })
      at = next
    }

    borders.push(border)
  }

  borders
}

// A path runs one way along an edge. Path 2n runs forward along edge n, and path 2n + 1 runs back.
fn forward_path(edge: Size) -> Int { 2 * edge }

fn backward_path(edge: Size) -> Int { 2 * edge + 1 }

fn edge_of(path: Size) -> Size { path / 2 }

fn is_forward(path: Size) -> Bool { path % 2 == 0 }

fn reversed_path(path: Size) -> Int {
  if is_forward(path) { path + 1 } else { path - 1 }
}

// Returns a path's edge, turned to run the same way.
fn along(mesh: Mesh, path: Size) -> Edge {
  proved require edge_of(path) < mesh.edges.size

  edge = mesh.edges[edge_of(path)]
  if is_forward(path) { edge } else { edge.reversed() }
}

// A line that moves across a settled mesh, one vertex at a time.
type Sweep {
  lines: List<Line>,
  active: List<Size>,  // The edges that it crosses, from right to left.
  around: List<Size>,  // The paths that leave its vertex. This is only kept to save allocations.
  reached: Size,       // How many edges it has come to.
  depths: List<F64>,   // How many times the right of each edge is covered.
  next: List<Size?>,   // The path that follows each one that's on a border.
  groups: Groups,      // The vertices that are connected.
}

fn Sweep.new(mesh: Mesh) -> Sweep {
  claim never panics
  claim result.fits(mesh)

  Sweep {
    lines: mesh.edges.map(edge => mesh.line_of(edge)),
    active: [],
    around: [],
    reached: 0,
    depths: List.filled(mesh.edges.size, 0.0),
    next: List.filled(2 * mesh.edges.size, none),
    groups: Groups(mesh.vertices.size),
  }
}

fn Sweep.pass(edit self, mesh: Mesh, id: Size) {
  proved require @fits(mesh) and id < mesh.vertices.size

  claim never panics
  claim @fits(mesh)

  vertex = mesh.vertices[id]
  start =
    @active.partition_point(it => mesh.edges[it].to != id and @lines[it].offset_of(vertex) > 0.0)
  var end = start
  while end < @active.size and mesh.edges[@active[end]].to == id { end += 1 }

  // The paths go counterclockwise around the vertex, starting with those that run forward.
  @around.clear()
  while @reached < mesh.edges.size and mesh.edges[@reached].from == id {
    @around.push(forward_path(@reached))
    @reached += 1
  }

  @around.sort_with(
    (a, b) => @lines[edge_of(a)].offset_of(mesh.vertices[mesh.edges[edge_of(b)].to]) > 0.0
  )
  leaving = @around.size
  for it in reverse @active[start..end] { @around.push(backward_path(it)) }
  @active.remove_range(start, end)

  // A hole is connected to what's around it, though no edge leads there.
  var depth = 0.0
  if start > 0 {
    beside = @active[start - 1]
    depth = @depths[beside] + mesh.edges[beside].weight
    if depth > 0.0 { @groups.join(id, mesh.edges[beside].from) }
  }

  for at, path in @around[..leaving] {
    edge = mesh.edges[edge_of(path)]
    @active.insert(start + at, edge_of(path))
    @depths[edge_of(path)] = depth
    if edge.is_tie or max(depth, depth + edge.weight) > 0.0 { @groups.join(id, edge.to) }
    depth += edge.weight
  }

  @link_borders(mesh)
}

// A border that comes to a vertex takes the sharpest turn to the right.
fn Sweep.link_borders(edit self, mesh: Mesh) {
  proved require @fits(mesh)

  claim never panics
  claim @fits(mesh)

  var following = @around.first_where(path => @is_border(mesh, path)) else return
  for path in reverse @around {
    back = reversed_path(path)
    if @is_border(mesh, back) { @next[back] = following }
    if @is_border(mesh, path) { following = path }
  }
}

fn Sweep.is_border(self, mesh: Mesh, path: Size) -> Bool {
  proved require edge_of(path) < mesh.edges.size and @depths.size == mesh.edges.size

  (edge, depth) = (mesh.edges[edge_of(path)], @depths[edge_of(path)])
  (right, left) = if is_forward(path) {
    (depth, depth + edge.weight)
  } else {
    (depth + edge.weight, depth)
  }

  is_tagged = edge.tag is not none or edge.reverse_tag is not none
  right <= 0.0 and (left > 0.0 or is_tagged or (edge.is_tie and max(left, right) == 0.0))
}

spec fn Sweep.fits(self, mesh: Mesh) -> Bool {
  count = mesh.edges.size
  @lines.size == count
    and @depths.size == count
    and @next.size == 2 * count
    and @groups.parents.size == mesh.vertices.size
    and (every edge in @active { edge < count })
    and (every path in @around { path < 2 * count })
    and every next in @next { (next else 0) < 2 * count }
}
