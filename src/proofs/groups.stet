// Why a counting sort gives each item a slot of its own. `groups` has each item's group.

part of groups

spec fn members(groups: [Int], group: Int) -> Int { groups.count(other => other == group) }

// The number of items in earlier groups, which is where a group starts.
spec fn below(groups: [Int], group: Int) -> Int { groups.count(other => other < group) }

spec fn slot_of(groups: [Int], at: Int) -> Int {
  require 0 <= at < groups.size

  below(groups, groups[at]) + members(groups[..at], groups[at])
}

proof fn below_next(groups: [Int], group: Int) {
  claim below(groups, group + 1) == below(groups, group) + members(groups, group)
}

proof fn below_rises(groups: [Int], low: Int, high: Int) {
  require low <= high
  claim below(groups, low) <= below(groups, high)
}

proof fn slot_is_in_group(groups: [Int], at: Int) {
  require 0 <= at < groups.size
  claim below(groups, groups[at]) <= slot_of(groups, at) < below(groups, groups[at] + 1)
}

proof fn slots_differ(groups: [Int], i: Int, j: Int) {
  require 0 <= i < j < groups.size
  claim slot_of(groups, i) != slot_of(groups, j)

  // Each slot is within its group, and a later group starts after an earlier one ends.
  slot_is_in_group(groups, i)
  slot_is_in_group(groups, j)
  if groups[i] < groups[j] { below_rises(groups, groups[i] + 1, groups[j]) }
  if groups[j] < groups[i] { below_rises(groups, groups[j] + 1, groups[i]) }
}

// The first `end` items fill the start of each group.
proof fn slot_is_filled_by(groups: [Int], group: Int, end: Int, slot: Int) {
  require 0 <= end <= groups.size
  require below(groups, group) <= slot < below(groups, group) + members(groups[..end], group)
  claim any at in 0..end { slot_of(groups, at) == slot }

  if slot < below(groups, group) + members(groups[..end - 1], group) {
    slot_is_filled_by(groups, group, end - 1, slot)
  }
}

proof fn slot_is_filled(groups: [Int], group_count: Int, slot: Int) {
  require group_count >= 0, every group in groups { group >= 0 }
  require 0 <= slot < below(groups, group_count)
  claim any at in 0..groups.size { slot_of(groups, at) == slot }

  if slot < below(groups, group_count - 1) {
    slot_is_filled(groups, group_count - 1, slot)
  } else {
    slot_is_filled_by(groups, group_count - 1, groups.size, slot)
  }
}
