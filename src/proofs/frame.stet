// The lemmas that a frame's claims need.

part of frame

// Two arms that end at one node have different places in its fan, and so different successors.
proof fn successors_differ(next: [Size], arms_at: [Fan], arms: [Arm]) {
  require arms.size % 2 == 0 and has_every_arm(arms_at, arms) and next.size == arms.size
  require every node, fan in arms_at {
    is_fan_of(fan, node, arms) and has_successors(next, fan, fan.size)
  }

  require every id, arm in arms {
    arm.is_as_long_as(arms[opposite(id)]) and (arm.has_length() or next[id] == id)
  }

  claim is_one_to_one(next)

  prove every id, arm in arms { arm.has_length() == arms[opposite(id)].has_length() }

  prove every arm in 0..next.size {
    next[arm] < next.size and every other in 0..arm { next[other] != next[arm] }
  } by {
    if arms[arm].has_length() {
      // Each of the two arms has the successor that its place in its fan gives it.
      fan = arms_at[arms[opposite(arm)].node]
      at = fan.find(opposite(arm)) else 0
      prove fan[at] == opposite(arm) and next[arm] == next_in(fan, at)
      prove every other in 0..arm { next[other] != next[arm] } by {
        if arms[other].has_length() {
          other_fan = arms_at[arms[opposite(other)].node]
          other_at = other_fan.find(opposite(other)) else 0
          prove other_fan[other_at] == opposite(other)
            and next[other] == next_in(other_fan, other_at)
        }
      }
    }
  }
}

// If no link is short, every flank is made of stops and of square cuts on its own side.
proof fn trimmed_flanks_keep_limit(frame: Frame, trimmed: [Flank], limit: F64) {
  require copies(frame.flanks, trimmed) and trimmed.size == frame.ends.size
  require every id, end in frame.ends {
    end.stops.are_allowed(frame.arms(), frame.fans, limit)
      and identical(trimmed[id], flank_of(end, frame.ends[opposite(id)]))
  }

  require has_short_end(frame.ends)
    or are_turns(frame.turns, trimmed, frame.fans, frame.arms(), limit)

  claim frame.keeps_limit(limit)

  if not frame.has_short_link() {
    prove every id, end in frame.ends { not is_too_short(end, frame.ends[opposite(id)]) } by {
      short_from_either_end(frame, id)
    }

    prove every id, flank in trimmed { frame.allows_all(flank.points(), limit) }
  }
}

spec fn has_short_end(ends: [End]) -> Bool {
  any id, end in ends {
    ends.get(opposite(id)) is some(far) and is_too_short(end, far)
  }
}

spec fn are_on_borders(rims: [List<Rim>], fans: [Fan], arms: [Arm], limit: F64) -> Bool {
  rims.size == fans.size and every node, fan in fans {
    every rim in rims[node] { rim.is_on_borders(fan, arms, limit) }
  }
}

// Each turn comes from a flank, or from the border of wider links.
spec fn are_turns(
  turns: [List<Point>],
  flanks: [Flank],
  fans: [Fan],
  arms: [Arm],
  limit: F64,
) -> Bool {
  every point: Point {
    not has_turn(turns, point)
      or has_point(flanks, point)
      or any fan in fans { is_on_border(point, fan, arms, limit) }
  }
}

// A link's two arms agree on whether it's too short.
proof fn short_from_either_end(frame: Frame, arm: Size) {
  require arm < frame.ends.size

  claim is_too_short(frame.ends[arm], frame.ends[opposite(arm)]) == frame.is_short(arm / 2)

  (near, far) = (frame.ends[arm], frame.ends[opposite(arm)])
  prove near.arm.is_as_long_as(far.arm)
  prove identical(trims.needed_length(near, far), trims.needed_length(far, near))
  if arm % 2 == 0 { prove 2 * (arm / 2) == arm } else { prove 2 * (arm / 2) == opposite(arm) }
}
