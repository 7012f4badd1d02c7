// Checks which way the outlines of random networks run, and which of them are left out.

import random
import thicken { Point, signed_area }
import ./geometry {
  distance_to, edges_of, is_covered, is_exposed, is_rotation, probes_beside, winding,
}
import ./networks { Network }
import ./random_networks { mixed_network, networks_per_seed, random_network }
import ./rules { Plain }

// A room, or the space around a network, found by walking with the links on one's left.
data Face { centerline: List<Point> = [], border: List<Point> = [], walls: List<List<Point>> = [] }

fn faces_of(plain: Plain) -> List<Face> {
  network = plain.network
  var faces = List<Face>(), walked = Set<(Int, Int)>()
  for first, link in network.links {
    for start in [link.from, link.to] {
      var face = Face {}, node: Int = start, id: Int = first
      while walked.add((node, id)) {
        node = network.seen_from(node, id).to
        next = network.neighbor(node, id, 1)
        face.centerline.push(network.nodes[node])
        face.walls.push(plain.layout.bands[id].polygon)
        if plain.junction_at(node) is some(junction) {
          face.walls.push(junction.polygon)
          face.border.extend(plain.rim_after(junction, id))
        } else {
          face.border.extend([plain.corners_at(node, id)[1], plain.corners_at(node, next)[0]])
        }

        id = next
      }

      face.border = edges_of(face.border).filter(((from, to)) => from != to).map(edge => edge.0)
      if not face.centerline.is_empty() { faces.push(face) }
    }
  }

  faces
}

// Rounding decides for a face that's neither exposed nor hidden.
fn Face.is_exposed(self, network: Network) -> Bool {
  edges_of(@border).any(((from, to)) => is_exposed(from, to, @walls, network.slack()))
}

// Whether the room's walls hide its border, and none of them reaches through another's far side.
fn Face.is_hidden(self, network: Network) -> Bool {
  (border, edges) = (edges_of(@border), @walls.flat_map(wall => edges_of(wall)))
  edges.all(((from, to)) => {
    probes = [1.0, 0.01].flat_map(share => probes_beside(from, to, @walls, share * network.slack()))
    if border.has((from, to)) {
      probes.all(probe => is_covered(probe, @walls))
    } else {
      edges.has((to, from)) or probes.all(probe => winding(@border, probe) == 0)
    }
  })
}

fn margin_of(network: Network, ring: [Point]) -> F64 {
  network.slack() * edges_of(ring).sum(((from, to)) => (to - from).length())
}

test "an outline runs counterclockwise around a network, and a room isn't left inside out" (
  seed: u64,
) {
  var rng = random.new(seed)
  for _ in 0..networks_per_seed {
    network = mixed_network(edit rng, is_flat: true)
    plain = Plain(network)
    for face in faces_of(plain) {
      is_outlined =
        plain.layout.outlines.any(outline => is_rotation(outline.polygon(), face.border))
      (area, margin) = (signed_area(face.border), margin_of(network, face.border))
      if signed_area(face.centerline) >= -margin_of(network, face.centerline) {
        expect is_outlined and area > 0.0
      } else if area < -margin or face.is_exposed(network) {
        expect is_outlined
      } else if area > margin and face.is_hidden(network) {
        expect not is_outlined
      }
    }
  }
}

// Returns the number of separate networks, leaving out nodes that have no links.
fn count_networks(network: Network) -> Int {
  var groups = List<Set<Int>>()
  for link in network.links {
    var joined = Set.of([link.from, link.to])
    for group in groups {
      if group.has(link.from) or group.has(link.to) { joined.add_all(group) }
    }

    groups.retain(group => not group.has_any(joined))
    groups.push(joined)
  }

  groups.size
}

test "thin walls have as many outlines of each direction as Euler's formula says" (seed: u64) {
  var rng = random.new(seed)
  for _ in 0..networks_per_seed {
    network = random_network(edit rng, [0.0, 1e-5, 3e-5], is_flat: true)
    plain = Plain(network)

    // With no limit, even a thin wall's miter can reach across a room.
    if not plain.layout.short_links.is_empty() { continue }
    areas = plain.layout.outlines.map(outline => signed_area(outline.polygon()))
    nodes = Set.of(network.links.map(link => link.from) + network.links.map(link => link.to))
    networks = count_networks(network)
    expect areas.count(area => area > 0.0) == networks
    expect areas.count(area => area < 0.0) == network.links.size - nodes.size + networks
  }
}

test "the outlines wind counterclockwise around what's solid, and around nothing else" (seed: u64) {
  var rng = random.new(seed)
  for _ in 0..networks_per_seed {
    network = mixed_network(edit rng, is_flat: rng.below(2) == 0)
    plain = Plain(network)
    (polygons, rings) = (plain.polygons(), plain.layout.outlines.map(outline => outline.polygon()))
    edges = polygons.flat_map(polygon => edges_of(polygon))
    for (from, to) in edges {
      probe = from.mix(to, rng.float()) + (to - from).perpendicular() * (rng.float() - 0.5) / 10.0
      turns = rings.sum(ring => winding(ring, probe))
      expect (if is_covered(probe, polygons) { turns > 0 } else { turns == 0 })
        or edges.any(((a, b)) => distance_to(a, b, probe) <= network.slack())
    }
  }
}
