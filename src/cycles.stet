// Splits a permutation into its cycles.

// Follows `next` from each item until it comes back, and returns the loops in order of their lowest
// items.
pub fn cycles_of(next: [Size]) -> List<List<Size>> {
  proved require is_one_to_one(next)

  claim never panics
  claim are_below(result, next.size)

  // Every item is in exactly one cycle, and is there once.
  claim every item in 0..next.size { times_in(result, item) == 1 }
  claim every item in 0..next.size {
    any cycle in result { cycle.has(item) }
  }

  claim every cycle in result {
    is_path(next, cycle) and next[cycle[cycle.size - 1]] == cycle[0]
  }

  var cycles = List<List<Size>>(), is_done = List.filled(next.size, false)
  for first in 0..next.size {
    invariant every item in 0..next.size {
      times_in(cycles, item) == if is_done[item] { 1 } else { 0 }
    }

    if not is_done[first] { cycles.push(cycle_from(next, first, edit is_done)) }
  }

  cycles
}

fn cycle_from(next: [Size], first: Size, edit is_done: [Bool]) -> List<Size> {
  proved require is_one_to_one(next)
  proved require is_done.size == next.size and first < next.size and not is_done[first]
  proved require every item, successor in next { is_done[item] or not is_done[successor] }

  claim never panics
  claim every item, successor in next { is_done[item] or not is_done[successor] }
  claim is_path(next, result) and next[result[result.size - 1]] == result[0]
  claim is_done[first] and marks(result, old is_done, is_done)

  var cycle: List<Size> = [first], item = next[first]
  is_done[first] = true
  while item != first {
    invariant is_path(next, cycle) and cycle[0] == first and item == next[cycle[cycle.size - 1]]
    invariant every other, successor in next {
      not is_done[successor]
        or successor == first
        or (is_done[other] and other != cycle[cycle.size - 1])
    }

    decreases is_done.count(done => not done)

    if is_done[item] { panic("no two items have the same successor") }
    is_done[item] = true
    cycle.push(item)
    item = next[item]
  }

  cycle
}

// Every successor is an item, and no two items have the same one.
pub spec fn is_one_to_one(next: [Size]) -> Bool {
  every item, successor in next {
    successor < next.size and every other in 0..item { next[other] != successor }
  }
}

pub spec fn are_below(lists: [List<Size>], count: Int) -> Bool {
  every list in lists {
    every item in list { item < count }
  }
}

spec fn times_in(cycles: [List<Size>], item: Int) -> Int {
  cycles.sum(cycle => cycle.count(each => each == item))
}

spec fn is_path(next: [Size], path: [Size]) -> Bool {
  path.size > 0
    and (every item in path { item < next.size })
    and every at in 1..path.size { next[path[at - 1]] == path[at] }
}

// The path holds, once each, the items that are marked in `after` and weren't in `before`.
spec fn marks(path: [Size], before: [Bool], after: [Bool]) -> Bool {
  before.size == after.size and every item in 0..after.size {
    (after[item] or not before[item])
      and path.count(each => each == item) == if after[item] and not before[item] { 1 } else { 0 }
  }
}

expect cycles_of([2, 1, 4, 5, 0, 3]) == [[0, 2, 4], [1], [3, 5]]
expect cycles_of([]).is_empty()
