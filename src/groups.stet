// Items that have been put in numbered groups by a counting sort, and keep their order in each.

pub type Groups<T: Plain> { items: List<T>, starts: List<u32> }

// Puts `item_at(at)` in the group `group_of(at)`, for each `at` below `size`.
pub inline fn Groups.new(
  size: Size,
  group_count: Size,
  group_of: fn(Int) -> Int,
  item_at: fn(Int) -> T,
) -> Groups<T> {
  // While the items are placed, a group's next position is kept in the entry after its own.
  var starts = List.filled(group_count + 2, u32(0))
  for at in 0..size { starts[group_of(at) + 2] += 1 }
  for group in 2..starts.size { starts[group] += starts[group - 1] }

  var items = if size == 0 { List<T>() } else { List.filled(size, item_at(0)) }
  for at in 0..size {
    edit next = starts[group_of(at) + 1]
    items[next] = item_at(at)
    next += 1
  }

  Groups { items, starts }
}

pub inline fn Groups.size(self) -> Size { @items.size }

pub inline fn Groups.get(self, group: Int) -> edit [T] {
  @items[@starts[group]..@starts[group + 1]]
}

test "each group has its own items, in order" (numbers: List<u8>) {
  groups = Groups.new(numbers.size, 5, at => numbers[at] % 5, at => numbers[at])
  for group in 0..5 {
    expect groups.get(group) == numbers.filter(number => number % 5 == group)
  }
}
