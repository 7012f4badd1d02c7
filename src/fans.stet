// Sorts the links around each node.

import ./network { Arm, Network, Point, Problem, link_of }

// The arms at one node, counterclockwise, as positions in the list of all arms.
pub type Fan = List<Size>

// Returns the fan of each node. A link with no length has no direction, and so is in no fan.
pub fn fans_of(network: Network) -> List<Fan> fails Problem {
  spec arms = network.arms

  claim if succeeds {
    result.size == network.node_count and has_every_arm(result, arms)
  }

  claim if succeeds {
    every node, fan in result { is_fan_of(fan, node, arms) }
  }

  claim if succeeds {
    every fan in result { is_counterclockwise(fan, arms) }
  }

  claim if succeeds { clashes_in(network).is_empty() }
  claim if fails problem { is_clash(problem, arms) }

  fans = sorted_fans(network.node_count, network.arms)
  for node, fan in fans {
    if clashes_at(fan, network.arms).first() is some((a, b)) {
      fail :same_direction(node, link_of(min(a, b)), link_of(max(a, b)))
    }
  }

  fans
}

// Returns every two neighboring arms that leave a node in the same direction.
pub fn clashes_in(network: Network) -> List<(Size, Size)> {
  claim never panics
  claim every clash in result { clash.0 < network.arms.size and clash.1 < network.arms.size }

  claim result.is_empty() or any fan in sorted_fans(network.node_count, network.arms) {
    not clashes_at(fan, network.arms).is_empty()
  }

  sorted_fans(network.node_count, network.arms).flat_map(fan => clashes_at(fan, network.arms))
}

fn sorted_fans(node_count: Size, arms: [Arm]) -> List<Fan> {
  proved require every arm in arms { arm.node < node_count }

  claim never panics
  claim result.size == node_count and has_every_arm(result, arms)
  claim every node, fan in result { is_fan_of(fan, node, arms) }
  claim every fan in result { is_counterclockwise(fan, arms) }

  var fans = List.filled(node_count, Fan())
  for id, arm in arms {
    invariant fans.size == node_count and has_every_arm(fans, arms[..id])
    invariant every node, fan in fans { is_fan_of(fan, node, arms[..id]) }

    if arm.has_length() { fans[arm.node].push(id) }
  }

  angles = arms.map(arm => bearing_of(arm.direction))
  for edit fan in fans { fan.sort_by(id => angles[id]) }
  fans
}

fn clashes_at(fan: [Size], arms: [Arm]) -> List<(Size, Size)> {
  proved require every id in fan { id < arms.size }

  claim never panics
  claim every clash in result { fan.has(clash.0) and fan.has(clash.1) }

  var clashes = List<(Size, Size)>()
  for at, id in fan {
    next = next_in(fan, at)
    if id != next and have_same_direction(arms[id], arms[next]) { clashes.push((id, next)) }
  }

  clashes
}

pub spec fn has_every_arm(fans: [Fan], arms: [Arm]) -> Bool {
  every id, arm in arms {
    arm.node < fans.size and (fans[arm.node].has(id) or not arm.has_length())
  }
}

pub spec fn is_counterclockwise(fan: [Size], arms: [Arm]) -> Bool {
  (every id in fan { id < arms.size })
    and every at in 1..fan.size { not (angle_of(arms[fan[at - 1]]) > angle_of(arms[fan[at]])) }
}

pub spec fn angle_of(arm: Arm) -> F64 { arm.direction.y.atan2(arm.direction.x) }

// The problem names two links that each have an arm at its node.
pub spec fn is_clash(problem: Problem, arms: [Arm]) -> Bool {
  problem is :same_direction(node, link, other)
    and (any id, arm in arms { id / 2 == link and arm.node == node })
    and any id, arm in arms { id / 2 == other and arm.node == node }
}

// The fan has only arms of this node that have a length, and none of them twice.
pub spec fn is_fan_of(fan: [Size], node: Int, arms: [Arm]) -> Bool {
  (every id in fan {
    id < arms.size and arms[id].node == node and arms[id].has_length()
  })
    and every at in 0..fan.size {
      every earlier in 0..at { fan[earlier] != fan[at] }
    }
}

// Returns the angle that fans are sorted by.
pub fn bearing_of(direction: Point) -> F64 { direction.y.atan2(direction.x) }

// Returns the arm to the left of `fan[at]`. At a dead end, that's the arm itself.
pub fn next_in(fan: [Size], at: Size) -> Size {
  require at < fan.size

  fan[(at + 1) % fan.size]
}

// Returns the arm to the right of `fan[at]`.
pub fn previous_in(fan: [Size], at: Size) -> Size {
  require at < fan.size

  fan[(at + fan.size - 1) % fan.size]
}

// Whether two arms are so close that rounding could have put them in either order.
fn have_same_direction(a: Arm, b: Arm) -> Bool {
  uncertainty = a.tolerance / a.length + b.tolerance / b.length
  a.direction.dot(b.direction) > 0.0 and a.direction.cross(b.direction).abs() <= uncertainty
}
