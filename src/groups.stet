// Keeps track of which items have been joined together. A group is named by its lowest item.

// Each item points to a lower one in its group, unless it's the lowest.
pub type Groups { pub readonly parents: List<Size> }
  claim every item, parent in @parents { parent <= item }

pub fn Groups.new(count: Size) -> Groups {
  claim result.parents.size == count

  Groups { parents: List.filled_by(count, it => it) }
}

pub fn Groups.name_of(edit self, item: Size) -> Size {
  proved require item < @parents.size

  claim never panics
  claim result <= item and @parents.size == old @parents.size

  var at = item
  while @parents[at] != at {
    @parents[at] = @parents[@parents[at]]  // This keeps later searches short.
    at = @parents[at]
  }

  at
}

// Returns the name of each item's group.
pub fn Groups.names(self) -> List<Size> {
  claim never panics
  claim result.size == @parents.size and are_names(result)

  var names = List<Size>()
  for item, parent in @parents {
    names.push(if parent == item { item } else { names[parent] })
  }

  names
}

pub fn Groups.join(edit self, a: Size, b: Size) {
  proved require a < @parents.size and b < @parents.size

  claim never panics
  claim @parents.size == old @parents.size

  (first, second) = (@name_of(a), @name_of(b))
  @parents[max(first, second)] = min(first, second)
}

// Each item has the name of one that's no higher, and that names itself.
pub spec fn are_names(names: [Size]) -> Bool {
  every item, name in names { name <= item and names[name] == name }
}

test "a group is named by its lowest item" {
  var groups = Groups(7)
  for (a, b) in [(5, 6), (4, 5), (2, 0), (6, 1), (4, 1)] { groups.join(a, b) }
  expect groups.names() == [0, 1, 0, 3, 1, 1, 1]
  expect List.filled_by(7, item => groups.name_of(item)) == [0, 1, 0, 3, 1, 1, 1]
}
