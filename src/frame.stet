// Works out every point of a layout once. The bands, junctions and outlines only copy these points,
// which is why they share them exactly.

import ./corners { stops_of }
import ./cycles { cycles_of }
import ./fans { Fan, fans_of, has_every_arm, next_in }
import ./network { Arm, Point, Problem, opposite }
import ./rings
import ./trims { End, Flank, bend_of, flank_of }

// There's a fan for each node, and an end and a flank for each arm.
pub data Frame {
  fans: List<Fan>,
  ends: List<End>,
  flanks: List<Flank>,
  loops: List<List<Size>>,  // The arms whose flanks make up each outline, in order.
}

pub fn Frame.new(node_count: Size, arms: [Arm], miter_limit: F64) -> Frame fails Problem {
  claim if succeeds { has_every_arm(result.fans, arms) }

  arms_at = fans_of(node_count, arms)
  stops = stops_of(arms, arms_at, miter_limit)
  ends = List.filled_by(arms.size, id => End {
    arm: arms[id],
    stops: stops[id],
    is_dead_end: arms_at[arms[id].node].size == 1,
  })

  var flanks = List.filled_by(arms.size, id => flank_of(ends[id], ends[opposite(id)]))
  loops = cycles_of(next_flanks(arms_at, arms.size))
  tolerances =
    List.filled_by(arms.size, id => tolerance_of(arms[id], flanks[id], flanks[opposite(id)]))
  for ids in loops {
    weld_loop(edit flanks, ids, tolerances)
    drop_flat_corners(edit flanks, ids, tolerances)
    drop_spurs(edit flanks, ids, tolerances)
  }

  Frame { fans: arms_at, ends, flanks, loops }
}

// Returns the line between an arm's band and its junction, from the arm's right to its left.
pub fn Frame.cut(self, arm: Size) -> List<Point> {
  (right, left) = (@flanks[arm].start, @flanks[opposite(arm)].end)
  if bend_of(@ends[arm], @ends[opposite(arm)]) is some(bend) {
    [right, bend, left]
  } else {
    [right, left]
  }
}

// An outline comes in to a node on one arm's left, and goes out on the right of the next arm.
fn next_flanks(arms_at: [Fan], arm_count: Size) -> List<Size> {
  var next = List.filled(arm_count, Size(0))
  for fan in arms_at {
    for at, arm in fan { next[opposite(arm)] = next_in(fan, at) }
  }

  next
}

// Returns how far a flank's points may be moved. A sharp fork can leave a band so thin that the
// arm's own tolerance would flatten it.
fn tolerance_of(arm: Arm, right: Flank, left: Flank) -> F64 {
  thickness = arm.direction.cross(left.end - right.start)
  min(arm.tolerance, thickness / 4.0)
}

// Without this, a slanted line that runs straight through a node would get a sliver of a junction,
// which rounding could turn inside out.
fn weld_loop(edit flanks: [Flank], ids: [Size], tolerances: [F64]) {
  var ring = List<Point>()
  for id in ids { ring.extend(flanks[id].points()) }
  rings.weld(edit ring, at => tolerances[ids[at / 4]])
  for at, id in ids {
    points = ring[4 * at..]
    flanks[id] = Flank { entry: points[0], start: points[1], end: points[2], exit: points[3] }
  }
}

// A side that runs straight past a node, such as the back of a T, needs no corner there.
fn drop_flat_corners(edit flanks: [Flank], ids: [Size], tolerances: [F64]) {
  for at, id in ids {
    next = ids[(at + 1) % ids.size]
    (before, after) = (flanks[id], flanks[next])
    is_flat = before.exit == after.entry
      and rings.is_between(before.end, before.exit, after.start, tolerances[id])
    if is_flat {
      flanks[id].exit = before.end
      flanks[next].entry = after.start
    }
  }
}

// A side with no width can run on to a corner that the next side has given up, and then straight
// back. The rounding of such a spur, if it's long, could outweigh the area of a thin junction.
fn drop_spurs(edit flanks: [Flank], ids: [Size], tolerances: [F64]) {
  for at, id in ids {
    next = ids[(at + 1) % ids.size]
    (before, after) = (flanks[id], flanks[next])
    if rings.is_between(after.start, before.exit, after.entry, tolerances[next]) {
      flanks[next].entry = before.exit
    } else if rings.is_between(before.end, after.entry, before.exit, tolerances[id]) {
      flanks[id].exit = after.entry
    }
  }
}
