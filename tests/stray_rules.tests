// Tries the rules on random networks whose tiny links adjoin, make loops and close triangles.

import random { Rng }
import thicken { Link, lay_out, lay_out_merged, point }
import ./merged_order { expect_same_shapes, shuffled }
import ./merged_rules { merged }
import ./networks { any_origin, bare_case, crowded_case }
import ./rules { Case }

// Adds tiny links to a crowded network. Their steps are on a small grid, unless that's shaken.
fn untidy_case(edit rng: Rng) -> Case {
  case = crowded_case(edit rng, 0.9 * F64(rng.below(2)), any_origin(edit rng))
  var nodes = copy case.nodes, links = copy case.links
  shake = F64(rng.below(2))
  for _ in 0..1 + rng.below(3) {
    model = rng.choice(case.links) else break
    step = (model.left + model.right) * 0.001 * F64(1 + rng.below(4))
    var last = model.to
    for _ in 0..1 + rng.below(4) {
      cell = point(F64(rng.below(3) - 1), F64(rng.below(3) - 1))
      for edit link in links {
        if link.from == last and rng.below(3) > 0 { link.from = nodes.size }
      }

      links.push(Link { ..model, from: last, to: nodes.size })
      nodes.push(nodes[last] + (cell + point(rng.float(), rng.float()) * shake) * step)
      last = nodes.size - 1
    }

    if rng.below(4) == 0 {
      links.push(Link {
        ..model,
        from: last,
        to: if rng.below(2) == 0 { model.from } else { model.to },
      })
    }
  }

  bare_case(nodes, links, case.limit)
}

fn is_accepted(case: Case) -> Bool {
  _ = lay_out_merged(case.nodes, case.links, case.limit) catch _ { return false }
  true
}

test "an untidy network merges if it can be laid out, keeps the rules, and may be renumbered" (
  seed: u64,
) {
  var rng = random.new(seed)
  for _ in 0..3 {
    case = untidy_case(edit rng)
    other = shuffled(case, edit rng)
    if not is_accepted(case) {
      expect lay_out(case.nodes, case.links, case.limit) fails _
      expect not is_accepted(other)
      continue
    }

    merged(case).expect_fit()
    expect_same_shapes(merged(case), merged(other), point(0, 0), 100.0 * case.slack())
  }
}

test "most of the untidy networks are accepted" {
  var rng = random.new(1)
  expect List.filled_by(200, _ => untidy_case(edit rng)).count(is_accepted) >= 170
}
