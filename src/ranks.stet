// Finds which links at a node become neighbors as the narrowest are taken away, again and again.

import ./cycles { are_below }
import ./network { are_equal_widths }

// The space between two neighbors, and the neighbor on the far side of each. They're positions in a
// list that runs counterclockwise, and with fewer than four links, some are given twice.
pub data Gap { before: Size, first: Size, second: Size, after: Size }

pub spec fn Gap.is_below(self, count: Int) -> Bool {
  @before < count and @first < count and @second < count and @after < count
}

// Returns the gap on the left of a link, while all of them are there.
pub fn gap_after(at: Size, count: Size) -> Gap {
  proved require at < count

  Gap {
    before: (at + count - 1) % count,
    first: at,
    second: (at + 1) % count,
    after: (at + 2) % count,
  }
}

// Returns each gap that appears while two or more links remain. Only the gaps beside a link that's
// taken away can change, so there are at most three for each link.
pub fn gaps_among_wider(widths: [F64]) -> List<Gap> {
  claim never panics
  claim every gap in result { gap.is_below(widths.size) }

  count = widths.size
  var previous = List.filled_by(count, at => gap_after(at, count).before)
  var next = List.filled_by(count, at => gap_after(at, count).second)
  var gaps = List<Gap>(), is_gone = List.filled(count, false), remaining = count
  for rank in ranks_of(widths) {
    invariant (every at in previous { at < count })
      and (every at in next { at < count })
      and previous.size == count
      and next.size == count

    if remaining < rank.size + 2 { break }
    remaining -= rank.size
    for at in rank {
      next[previous[at]] = next[at]
      previous[next[at]] = previous[at]
      is_gone[at] = true
    }

    var changed = List<Size>()
    for at in rank {
      beside = previous[at]
      if not is_gone[beside] { changed.extend([previous[beside], beside, next[beside]]) }
    }

    changed.sort()
    changed.dedup()
    prove every first in changed { first < count }
    for first in changed {
      second = next[first]
      gaps.push(Gap { before: previous[first], first, second, after: next[second] })
    }
  }

  gaps
}

// Groups the positions of equal widths, from the narrowest to the widest.
fn ranks_of(widths: [F64]) -> List<List<Size>> {
  claim never panics
  claim are_below(result, widths.size)

  var ranks = List<List<Size>>()
  for at in List.filled_by(widths.size, it => Size(it)).sorted_by(it => widths[it]) {
    if edit ranks.last() is some(rank) and are_equal_widths(widths[rank[0]], widths[at]) {
      rank.push(at)
    } else {
      ranks.push([at])
    }
  }

  ranks
}
