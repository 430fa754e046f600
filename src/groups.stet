// Items that have been put in numbered groups by a counting sort, and keep their order in each.

part proofs/groups

pub type Groups<T: Plain> { pub readonly items: List<T>, pub readonly starts: List<u32> }
  claim every j in 0..@starts.size {
    every i in 0..j { @starts[i] <= @starts[j] }
  }

pub spec fn Groups.holds(self, group: Int, item: T) -> Bool {
  0 <= group < @starts.size - 1 and any slot in @starts[group]..@starts[group + 1] {
    slot < @items.size and identical(@items[slot], item)
  }
}

pub spec fn are_different<T: Exact>(items: [T]) -> Bool {
  every j in 0..items.size {
    every i in 0..j { not identical(items[i], items[j]) }
  }
}

// Puts `item_at(at)` in the group `group_of(at)`, for each `at` below `size`.
pub inline fn Groups.new(
  size: Size,
  group_count: Size,
  group_of: fn(Int) -> Size,
  item_at: fn(Int) -> T,
) -> Groups<T> {
  // No item is lost, made up or repeated.
  claim result.items.size == size
  claim every at in 0..size {
    group_of(at) < group_count and result.holds(group_of(at), item_at(at))
  }

  claim every item in result.items {
    any at in 0..size { identical(item, item_at(at)) }
  }

  claim every j in 0..size {
    every i in 0..j {
      any a in 0..size {
        any b in 0..size {
          a != b
            and identical(result.items[i], item_at(a))
            and identical(result.items[j], item_at(b))
        }
      }
    }
  }

  // While the items are placed, a group's next position is kept in the entry after its own.
  var starts = List.filled(group_count + 2, u32(0))
  spec var groups: List<Int> = []
  for at in 0..size {
    invariant groups.size == at and starts.size == group_count + 2
    invariant every i in 0..at { groups[i] == group_of(i) and 0 <= groups[i] < group_count }
    invariant every k in 0..starts.size { starts[k] == members(groups, k - 2) }

    group = group_of(at)
    starts[group + 2] += 1
    spec groups += [group]
  }

  for entry in 2..starts.size {
    invariant starts.size == group_count + 2
    invariant every k in 0..starts.size {
      starts[k] == if k < entry { below(groups, k - 1) } else { members(groups, k - 2) }
    }

    proof below_next(groups, entry - 2)
    starts[entry] += starts[entry - 1]
  }

  var items = if size == 0 { List<T>() } else { List.filled(size, item_at(0)) }
  for at in 0..size {
    invariant starts.size == group_count + 2 and items.size == size
    invariant every k in 0..starts.size {
      starts[k] == below(groups, k - 1) + members(groups[..at], k - 1)
    }

    invariant every i in 0..at {
      0 <= slot_of(groups, i) < size and identical(items[slot_of(groups, i)], item_at(i))
    }

    prove every i in 0..at { slot_of(groups, i) != slot_of(groups, at) } by {
      slots_differ(groups, i, at)
    }

    edit next = starts[group_of(at) + 1]
    items[next] = item_at(at)
    next += 1
  }

  prove every k in 0..starts.size { starts[k] == below(groups, k) } by { below_next(groups, k - 1) }
  prove every j in 0..starts.size {
    every i in 0..j { starts[i] <= starts[j] }
  } by {
    below_rises(groups, i, j)
  }

  prove every at in 0..size {
    starts[groups[at]] <= slot_of(groups, at) < starts[groups[at] + 1]
  } by {
    slot_is_in_group(groups, at)
  }

  prove every slot in 0..size {
    any at in 0..size { slot_of(groups, at) == slot }
  } by {
    slot_is_filled(groups, group_count, slot)
  }

  Groups { items, starts }
}

pub inline fn Groups.size(self) -> Size { @items.size }

pub inline fn Groups.get(self, group: Int) -> edit [T] {
  @items[@starts[group]..@starts[group + 1]]
}

test "each group has its own items, in order" (numbers: List<u8>) {
  groups = Groups.new(numbers.size, 5, at => numbers[at] % 5, at => numbers[at])
  for group in 0..5 {
    expect groups.get(group) == numbers.filter(number => number % 5 == group)
  }
}
