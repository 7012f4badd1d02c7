// Holds every point of a layout. `Frame.new` works them out, and `Frame.rewire` replaces those at
// merged junctions. The bands, junctions and outlines only copy these points, which is why they
// share them exactly.

part proofs/frame

import ./corners { is_allowed, stops_of }
import ./cycles { are_below, cycles_of, is_one_to_one }
import ./fans {
  Fan, clashes_in, fans_of, has_every_arm, is_clash, is_counterclockwise, is_fan_of, next_in,
}
import ./network { Arm, Link, Network, Point, Problem, from_arm, link_of, opposite, to_arm }
import ./rims { Rim, is_on_border, rims_of, stop_at_rims }
import ./rings
import ./trims { End, Flank, bend_of, flank_of, is_too_short }

// There's a fan for each node, and an end, a flank and a list of turns for each arm.
pub type Frame {
  pub readonly fans: List<Fan>,
  pub readonly ends: List<End>,
  pub readonly flanks: List<Flank>,
  pub readonly turns: List<List<Point>>,  // The corners between its flank and the next one.
  pub readonly loops: List<List<Size>>,  // The arms whose flanks make up each outline, in order.
  pub readonly merged: Map<Size, List<List<Point>>> = Map(),  // The rings of each merged junction.
}
  claim @ends.size % 2 == 0 and @flanks.size == @ends.size and @turns.size == @ends.size
  claim every id, end in @ends { end.arm.is_as_long_as(@ends[opposite(id)].arm) }
  claim every end in @ends { end.arm.node < @fans.size }
  claim are_below(@fans, @ends.size) and are_below(@loops, @ends.size)

// The corners at one end of a band. In a `Band`, left and right are the link's own, at both ends.
// Where they belong to an arm, they're as seen along that.
pub data Corners { left: Point, right: Point }

pub spec fn Corners.are_in(self, polygon: [Point]) -> Bool {
  rings.has_corner(polygon, @left) and rings.has_corner(polygon, @right)
}

// Whether another end has no corners but these, unless these are a single point.
pub spec fn Corners.spans(self, other: Corners) -> Bool {
  rings.are_same(@left, @right) or other.are_in([@left, @right])
}

// The polygon or a hole of a merged junction, and the bands that meet it there, in order.
pub data Border { node: Size, ring: List<Point>, gates: List<Gate> }

// Where an arm's band meets a border, which then runs through `turns` to the next gate.
pub data Gate { arm: Size, corners: Corners, turns: List<Point> }

// Checks a network, and returns its frame.
pub fn frame_of(nodes: [Point], links: [Link], miter_limit: F64) -> Frame fails Problem {
  claim never panics
  claim if fails problem {
    problem is not :bad_miter_limit and network.is_fair(problem, nodes, links)
  }

  claim if succeeds {
    (every node in nodes { node.is_finite() })
      and every link in links { network.is_well_formed(link, nodes.size) }
  }

  claim if succeeds {
    result.fans.size == nodes.size and network.are_arms_of(result.arms(), nodes, links)
  }

  claim if succeeds {
    result.has_fans() and result.has_loops() and result.keeps_limit(miter_limit)
  }

  claim if succeeds {
    every end in result.ends { end.arm.has_length() }
  }

  Frame(Network(nodes, links, arm => arm.has_length()), miter_limit)
}

pub fn Frame.new(given: Network, miter_limit: F64) -> Frame fails Problem {
  claim never panics
  claim if fails problem { is_clash(problem, given.arms) }
  claim if succeeds { clashes_in(given).is_empty() }
  claim if succeeds {
    result.fans.size == given.node_count and identical(result.arms(), given.arms)
  }

  claim if succeeds {
    result.has_fans() and result.has_loops() and result.keeps_limit(miter_limit)
  }

  arms = given.arms
  arms_at = fans_of(given)
  var stops = stops_of(arms, arms_at, miter_limit)
  rims = arms_at.map(fan => rims_of(fan, arms, miter_limit, :endless))
  for at_node in rims {
    invariant stops.size == arms.size
      and every both in stops { both.are_allowed(arms, arms_at, miter_limit) }

    stop_at_rims(edit stops, at_node, arms)
  }

  ends = List.filled_by(arms.size, id => End {
    arm: arms[id],
    stops: stops[id],
    is_dead_end: arms_at[arms[id].node].size == 1,
  })

  var flanks = List.filled_by(arms.size, id => flank_of(ends[id], ends[opposite(id)]))
  loops = cycles_of(next_flanks(arms_at, arms))
  tolerances =
    List.filled_by(arms.size, id => tolerance_of(arms[id], flanks[id], flanks[opposite(id)]))
  spec trimmed = flanks
  turns = turns_of(edit flanks, rims, arms_at, arms, ends, tolerances, miter_limit)
  for ids in loops {
    invariant flanks.size == arms.size and copies(flanks, trimmed)

    weld_loop(edit flanks, ids, tolerances)
    drop_flat_corners(edit flanks, ids, tolerances)
    drop_spurs(edit flanks, ids, tolerances)
  }

  frame = Frame { fans: arms_at, ends, flanks, turns, loops }
  prove identical(frame.arms(), arms)
  proof trimmed_flanks_keep_limit(frame, trimmed, miter_limit)
  frame
}

pub fn Frame.link_count(self) -> Size { @ends.size / 2 }

// Returns a link's `from` end, and then its `to` end.
pub fn Frame.ends_of(self, link: Size) -> (End, End) {
  proved require link < @link_count()

  (@ends[from_arm(link)], @ends[to_arm(link)])
}

pub fn Frame.nodes_of(self, link: Size) -> (Size, Size) {
  proved require link < @link_count()

  (@ends[from_arm(link)].arm.node, @ends[to_arm(link)].arm.node)
}

// Returns a link as it's seen from its `from` node.
pub fn Frame.arm_along(self, link: Size) -> read Arm {
  proved require link < @link_count()

  @ends[from_arm(link)].arm
}

// Returns a link's right side, and then its left.
pub fn Frame.sides_of(self, link: Size) -> (Flank, Flank) {
  proved require link < @link_count()

  (@flanks[from_arm(link)], @flanks[to_arm(link)])
}

// Puts merged junctions in the place of their nodes. An arm that meets one then has that junction's
// name as its node, and a swallowed link's arms are in no loop.
pub fn Frame.rewire(edit self, borders: [Border], is_swallowed: [Bool]) {
  proved require is_swallowed.size == @link_count()
  proved require every border in borders {
    border.node < @fans.size and border.is_below(@ends.size)
  }

  claim never panics
  claim identical(@fans, old @fans) and @has_lengths_of(old self)
  claim @ends_at_gates(borders, borders)

  for done, border in borders {
    invariant identical(@fans, old @fans) and @has_lengths_of(old self)

    @merged.get_or_insert(border.node, []).push(border.ring)
    for at, gate in border.gates {
      invariant identical(@fans, old @fans) and @has_lengths_of(old self)
      invariant @ends_at_gates(borders[..done], borders)
      invariant every it in border.gates[..at] { @ends_at_a_gate(it.arm, borders) }

      @attach(gate, border.node)
    }
  }

  @loops = rerouted(@loops, borders, is_swallowed)
}

fn Frame.attach(edit self, gate: Gate, node: Size) {
  proved require gate.arm < @ends.size and node < @fans.size

  claim never panics
  claim identical(@fans, old @fans) and @has_lengths_of(old self) and @ends_at(gate)
  claim every arm in 0..@ends.size {
    arm == gate.arm or identical(@corners_of(arm), (old self).corners_of(arm))
  }

  (arm, back) = (gate.arm, opposite(gate.arm))
  Corners { left, right } = gate.corners
  @ends[arm].arm.node = node
  @flanks[arm] = Flank { ..@flanks[arm], entry: right, start: right }
  @flanks[back] = Flank { ..@flanks[back], end: left, exit: left }
  @turns[back] = gate.turns
}

// Leads loops from each gate to the next, and so past the swallowed links.
fn rerouted(loops: [List<Size>], borders: [Border], is_swallowed: [Bool]) -> List<List<Size>> {
  proved require are_below(loops, 2 * is_swallowed.size)
  proved require every border in borders { border.is_below(2 * is_swallowed.size) }

  claim never panics
  claim are_below(result, 2 * is_swallowed.size)

  var next = List<Size?>.filled(2 * is_swallowed.size, none)
  for arms in loops {
    for at, arm in arms {
      if not is_swallowed[link_of(arm)] { next[arm] = next_in(arms, at) }
    }
  }

  for border in borders {
    for at, gate in border.gates {
      next[opposite(gate.arm)] = border.gates[(at + 1) % border.gates.size].arm
    }
  }

  var joined = List<List<Size>>()
  for first in 0..next.size {
    var arms = List<Size>(), arm = first
    while next[arm].take() is some(following) {
      arms.push(arm)
      arm = following
    }

    if not arms.is_empty() { joined.push(arms) }
  }

  joined
}

// Returns the line between an arm's band and its junction, from the arm's right to its left.
pub fn Frame.cut(self, arm: Size) -> List<Point> {
  proved require arm < @ends.size

  claim rings.are_from([@flanks[arm].start, @flanks[opposite(arm)].end], result)
  claim @is_short(arm / 2) or identical(result, [@flanks[arm].start, @flanks[opposite(arm)].end])

  proof short_from_either_end(self, arm)
  (right, left) = (@flanks[arm].start, @flanks[opposite(arm)].end)
  if bend_of(@ends[arm], @ends[opposite(arm)]) is some(bend) {
    [right, bend, left]
  } else {
    [right, left]
  }
}

// An outline comes in to a node on one arm's left, and goes out on the right of the next arm. An
// arm that's in no fan is a loop by itself.
fn next_flanks(arms_at: [Fan], arms: [Arm]) -> List<Size> {
  proved require arms.size % 2 == 0 and has_every_arm(arms_at, arms)
  proved require every node, fan in arms_at { is_fan_of(fan, node, arms) }
  proved require every id, arm in arms { arm.is_as_long_as(arms[opposite(id)]) }

  claim never panics
  claim result.size == arms.size and is_one_to_one(result)

  var next = List.filled_by(arms.size, id => Size(id))
  for fan in arms_at {
    for at, arm in fan {
      invariant next.size == arms.size and has_successors(next, fan, at)

      next[opposite(arm)] = next_in(fan, at)
    }
  }

  proof successors_differ(next, arms_at, arms)
  next
}

// The successors have been filled in for the first `count` arms of a fan.
spec fn has_successors(next: [Size], fan: [Size], count: Int) -> Bool {
  count <= fan.size and every at in 0..count {
    opposite(fan[at]) < next.size and next[opposite(fan[at])] == next_in(fan, at)
  }
}

// Returns how far a flank's points may be moved. A sharp fork can leave a band so thin that the
// arm's own tolerance would flatten it.
fn tolerance_of(arm: Arm, right: Flank, left: Flank) -> F64 {
  thickness = arm.direction.cross(left.end - right.start)
  min(arm.tolerance, thickness / 4.0)
}

// Returns the corners that follow each flank. `rims` has the endless ones of each node.
fn turns_of(
  edit flanks: [Flank],
  rims: [List<Rim>],
  arms_at: [Fan],
  arms: [Arm],
  ends: [End],
  tolerances: [F64],
  miter_limit: F64,
) -> List<List<Point>> {
  proved require arms.size % 2 == 0 and are_below(arms_at, arms.size) and rims.size == arms_at.size
  proved require flanks.size == arms.size
    and ends.size == arms.size
    and tolerances.size == arms.size
  proved require every at_node in rims {
    every rim in at_node { rim.is_below(arms.size) }
  }

  spec is_exempt = has_short_end(ends) or not are_on_borders(rims, arms_at, arms, miter_limit)

  claim never panics
  claim result.size == arms.size and copies(flanks, old flanks)
  claim is_exempt or are_turns(result, old flanks, arms_at, arms, miter_limit)

  var turns = List.filled(arms.size, List<Point>())
  for node, fan in arms_at {
    if rims[node].is_empty() { continue }

    // A link that's too short has corners beyond its end, which a junction mustn't reach out to.
    if fan.any(id => is_too_short(ends[id], ends[opposite(id)])) {
      follow_rims(edit turns, edit flanks, rims_of(fan, arms, miter_limit, :cut_off), tolerances)
    } else {
      follow_rims(edit turns, edit flanks, rims[node], tolerances)
    }
  }

  turns
}

// Puts all the corners from one band to the next in `turns`, and leaves none in their flanks.
fn follow_rims(edit turns: [List<Point>], edit flanks: [Flank], rims: [Rim], tolerances: [F64]) {
  proved require flanks.size % 2 == 0
    and turns.size == flanks.size
    and tolerances.size == flanks.size
  proved require every rim in rims { rim.is_below(flanks.size) }

  claim never panics
  claim copies(flanks, old flanks)
  claim every point: Point {
    not has_turn(turns, point)
      or has_turn(old turns, point)
      or has_point(old flanks, point)
      or any rim in rims { rings.are_from([point], rim.points) }
  }

  for rim in rims {
    (id, next) = (opposite(rim.first), rim.second)
    (before, after) = (flanks[id], flanks[next])
    points = [before.exit] + rim.points + [after.entry]
    tolerance = max(tolerances[id], tolerances[next])
    turns[id] = rings.turns_between(before.end, points, after.start, tolerance)
    flanks[id].exit = before.end
    flanks[next].entry = after.start
  }
}

// Without this, a slanted line that runs straight through a node would get a sliver of a junction,
// which rounding could turn inside out.
fn weld_loop(edit flanks: [Flank], ids: [Size], tolerances: [F64]) {
  proved require tolerances.size == flanks.size and every id in ids { id < flanks.size }

  claim never panics
  claim copies(flanks, old flanks)

  var ring = List<Point>()
  for at, id in ids {
    invariant ring.size == 4 * at and every point in ring { has_point(flanks, point) }

    ring.extend(flanks[id].points())
  }

  rings.weld(edit ring, at => tolerances[ids[at / 4]])
  for at, id in ids {
    points = ring[4 * at..]
    flanks[id] = Flank { entry: points[0], start: points[1], end: points[2], exit: points[3] }
  }
}

// A side that runs straight past a node, such as the back of a T, needs no corner there.
fn drop_flat_corners(edit flanks: [Flank], ids: [Size], tolerances: [F64]) {
  proved require tolerances.size == flanks.size and every id in ids { id < flanks.size }

  claim never panics
  claim copies(flanks, old flanks)

  for at, id in ids {
    next = ids[(at + 1) % ids.size]
    (before, after) = (flanks[id], flanks[next])
    is_flat = before.exit == after.entry
      and rings.is_between(before.end, before.exit, after.start, tolerances[id])
    if is_flat {
      flanks[id].exit = before.end
      flanks[next].entry = after.start
    }
  }
}

// A side with no width can run on to a corner that the next side has given up, and then straight
// back. The rounding of such a spur, if it's long, could outweigh the area of a thin junction.
fn drop_spurs(edit flanks: [Flank], ids: [Size], tolerances: [F64]) {
  proved require tolerances.size == flanks.size and every id in ids { id < flanks.size }

  claim never panics
  claim copies(flanks, old flanks)

  for at, id in ids {
    next = ids[(at + 1) % ids.size]
    (before, after) = (flanks[id], flanks[next])
    if rings.is_between(after.start, before.exit, after.entry, tolerances[next]) {
      flanks[next].entry = before.exit
    } else if rings.is_between(before.end, after.entry, before.exit, tolerances[id]) {
      flanks[id].exit = after.entry
    }
  }
}

pub spec fn Border.is_below(self, count: Int) -> Bool {
  every gate in @gates { gate.arm < count }
}

pub spec fn Frame.has_lengths_of(self, other: Frame) -> Bool {
  @ends.size == other.ends.size and every id, end in @ends {
    identical(end.stops, other.ends[id].stops) and end.arm.is_as_long_as(other.ends[id].arm)
  }
}

// The corners where an arm's band starts.
pub spec fn Frame.corners_of(self, arm: Int) -> Corners {
  require 0 <= arm < @ends.size

  Corners { left: @flanks[opposite(arm)].end, right: @flanks[arm].start }
}

pub spec fn Frame.ends_at(self, gate: Gate) -> Bool {
  gate.arm < @ends.size and identical(@corners_of(gate.arm), gate.corners)
}

pub spec fn Frame.ends_at_a_gate(self, arm: Int, borders: [Border]) -> Bool {
  any border in borders {
    any gate in border.gates { gate.arm == arm and @ends_at(gate) }
  }
}

// Each arm that has a gate in `done` ends at its gate in `borders`.
pub spec fn Frame.ends_at_gates(self, done: [Border], borders: [Border]) -> Bool {
  every border in done {
    every gate in border.gates { @ends_at_a_gate(gate.arm, borders) }
  }
}

pub spec fn Frame.arms(self) -> [Arm] { @ends.map(end => end.arm) }

pub spec fn Frame.has_fans(self) -> Bool {
  has_every_arm(@fans, @arms()) and every node, fan in @fans {
    is_fan_of(fan, node, @arms()) and is_counterclockwise(fan, @arms())
  }
}

pub spec fn Frame.has_loops(self) -> Bool {
  every arm in 0..@ends.size {
    any arms in @loops { arms.has(arm) }
  }
}

// Each junction takes as much of a link as its farther corner does.
pub spec fn Frame.taken_from(self, link: Int) -> F64 {
  require 0 <= 2 * link < @ends.size

  (from, to) = (@ends[2 * link].stops, @ends[2 * link + 1].stops)
  max(0.0, max(from.left.distance, from.right.distance))
    + max(0.0, max(to.left.distance, to.right.distance))
}

pub spec fn Frame.is_short(self, link: Int) -> Bool {
  0 <= 2 * link < @ends.size
    and @ends[2 * link].arm.length - @taken_from(link) <= 10.0 * @ends[2 * link].arm.tolerance
}

pub spec fn Frame.has_short_link(self) -> Bool {
  any link in 0..@ends.size / 2 { @is_short(link) }
}

pub spec fn Frame.allows_all(self, points: [Point], limit: F64) -> Bool {
  every point in points { @allows(point, limit) }
}

// Where wider links are kept whole, a corner may also be where two of their borders cross.
spec fn Frame.allows(self, point: Point, limit: F64) -> Bool {
  is_allowed(point, @arms(), @fans, limit)
    or any fan in @fans { is_on_border(point, fan, @arms(), limit) }
}

pub spec fn Frame.keeps_limit(self, limit: F64) -> Bool {
  @has_short_link() or every point: Point { not @has_corner(point) or @allows(point, limit) }
}

pub spec fn Frame.has_corner(self, point: Point) -> Bool {
  has_point(@flanks, point) or has_turn(@turns, point)
}

spec fn has_turn(turns: [List<Point>], point: Point) -> Bool {
  any points in turns {
    any turn in points { identical(turn, point) }
  }
}

spec fn has_point(flanks: [Flank], point: Point) -> Bool {
  any flank in flanks {
    identical(flank.entry, point)
      or identical(flank.start, point)
      or identical(flank.end, point)
      or identical(flank.exit, point)
  }
}

// The flanks have no point that the originals hadn't.
spec fn copies(flanks: [Flank], originals: [Flank]) -> Bool {
  every point: Point { not has_point(flanks, point) or has_point(originals, point) }
}
