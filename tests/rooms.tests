// Checks which way the outlines of random networks run, and which of them are left out.

import random
import thicken { Point, signed_area }
import ./geometry { distance_to, edges_of, is_covered, is_rotation, probes_beside, winding }
import ./networks { cases_per_seed, mixed_case, random_case }
import ./rules { Case }

// A room, or the space around a network, found by walking with the links on one's left.
data Face { centerline: List<Point> = [], border: List<Point> = [], walls: List<List<Point>> = [] }

fn faces_of(case: Case) -> List<Face> {
  var faces = List<Face>(), walked = Set<(Int, Int)>()
  for first, link in case.links {
    for start in [link.from, link.to] {
      var face = Face {}, node: Int = start, id: Int = first
      while walked.add((node, id)) {
        node = case.seen_from(node, id).to
        next = case.neighbor(node, id, 1)
        face.centerline.push(case.nodes[node])
        face.walls.push(case.layout.bands[id].polygon)
        if case.junction_at(node) is some(junction) {
          face.walls.push(junction.polygon)
          face.border.extend(case.rim_after(junction, id))
        } else {
          face.border.extend([case.corners_at(node, id)[1], case.corners_at(node, next)[0]])
        }

        id = next
      }

      face.border = edges_of(face.border).filter(((from, to)) => from != to).map(edge => edge.0)
      if not face.centerline.is_empty() { faces.push(face) }
    }
  }

  faces
}

// Rounding decides for a face that's neither exposed nor hidden.
fn Face.is_exposed(self, case: Case) -> Bool {
  edges_of(@border).any(((from, to)) => case.is_exposed(from, to, @walls))
}

// Whether the room's walls hide its border, and none of them reaches through another's far side.
fn Face.is_hidden(self, case: Case) -> Bool {
  (border, edges) = (edges_of(@border), @walls.flat_map(wall => edges_of(wall)))
  edges.all(((from, to)) => {
    probes = [1.0, 0.01].flat_map(share => probes_beside(from, to, @walls, share * case.slack()))
    if border.has((from, to)) {
      probes.all(probe => is_covered(probe, @walls))
    } else {
      edges.has((to, from)) or probes.all(probe => winding(@border, probe) == 0)
    }
  })
}

fn margin_of(case: Case, ring: [Point]) -> F64 {
  case.slack() * edges_of(ring).sum(((from, to)) => (to - from).length())
}

test "an outline runs counterclockwise around a network, and a room isn't left inside out" (
  seed: u64,
) {
  var rng = random.new(seed)
  for _ in 0..cases_per_seed {
    case = mixed_case(edit rng, is_flat: true)
    for face in faces_of(case) {
      is_outlined = case.layout.outlines.any(outline => is_rotation(outline.polygon(), face.border))
      (area, margin) = (signed_area(face.border), margin_of(case, face.border))
      if signed_area(face.centerline) >= -margin_of(case, face.centerline) {
        expect is_outlined and area > 0.0
      } else if area < -margin or face.is_exposed(case) {
        expect is_outlined
      } else if area > margin and face.is_hidden(case) {
        expect not is_outlined
      }
    }
  }
}

// Returns the number of separate networks, leaving out nodes that have no links.
fn count_networks(case: Case) -> Int {
  var groups = List<Set<Int>>()
  for link in case.links {
    var joined = Set.of([link.from, link.to])
    for group in groups {
      if group.has(link.from) or group.has(link.to) { joined.add_all(group) }
    }

    groups.retain(group => not group.has_any(joined))
    groups.push(joined)
  }

  groups.size
}

test "thin walls have as many outlines of each direction as Euler's formula says" (seed: u64) {
  var rng = random.new(seed)
  for _ in 0..cases_per_seed {
    case = random_case(edit rng, [0.0, 1e-5, 3e-5], is_flat: true)

    // With no limit, even a thin wall's miter can reach across a room.
    if not case.layout.short_links.is_empty() { continue }
    areas = case.layout.outlines.map(outline => signed_area(outline.polygon()))
    nodes = Set.of(case.links.map(link => link.from) + case.links.map(link => link.to))
    networks = count_networks(case)
    expect areas.count(area => area > 0.0) == networks
    expect areas.count(area => area < 0.0) == case.links.size - nodes.size + networks
  }
}

test "the outlines wind counterclockwise around what's solid, and around nothing else" (seed: u64) {
  var rng = random.new(seed)
  for _ in 0..cases_per_seed {
    case = mixed_case(edit rng, is_flat: rng.below(2) == 0)
    (polygons, rings) = (case.polygons(), case.layout.outlines.map(outline => outline.polygon()))
    edges = polygons.flat_map(polygon => edges_of(polygon))
    for (from, to) in edges {
      probe = from.mix(to, rng.float()) + (to - from).perpendicular() * (rng.float() - 0.5) / 10.0
      turns = rings.sum(ring => winding(ring, probe))
      expect (if is_covered(probe, polygons) { turns > 0 } else { turns == 0 })
        or edges.any(((a, b)) => distance_to(a, b, probe) <= case.slack())
    }
  }
}
