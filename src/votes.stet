// The prices that a search has gathered, in columns, and the vector loops that count and
// withdraw them.

part proofs/votes

import masks
import ./fence { Span, every_level }
import ./levels { Level, max_level, tally }
import ./vectors { lanes }

// How much a price counts, in ten-thousandths. It's 0 for a vote that was withdrawn.
pub type Weight = i16

// This is a claim on Votes and not a range on Weight, which would put guards in the vector loops.
pub const max_weight = 10_000

// This is in no Span.
pub const absent: Level = 65_535

// `ordinary` repeats `levels`, with a doubtful price absent. `rows` says where each vote came from.
//
// The columns are longer than `size`, so that a loop needs no case for its last few votes. From
// there on, and for a withdrawn vote, both levels are absent and the weight is 0.
pub type Votes {
  pub readonly size: Size = 0,
  pub readonly levels: List<Level> = [],
  pub readonly ordinary: List<Level> = [],
  pub readonly weights: List<Weight> = [],
  pub readonly rows: List<u32> = [],
} where ordinary.size == levels.size and weights.size == levels.size and rows.size == levels.size
  claim @size <= @levels.size
  claim every at in 0..@levels.size { 0 <= @weights[at] <= max_weight }
  claim every at in 0..@levels.size {
    if @weights[at] == 0 { @levels[at] == absent } else { at < @size and @levels[at] <= max_level }
  }
  claim every at in 0..@levels.size { @ordinary[at] == @levels[at] or @ordinary[at] == absent }

pub spec fn Votes.is_same_at(self, other: Votes, at: Int) -> Bool {
  require 0 <= at < @levels.size, at < other.levels.size

  @rows[at] == other.rows[at]
    and @weights[at] == other.weights[at]
    and @levels[at] == other.levels[at]
    and @ordinary[at] == other.ordinary[at]
}

// Whether these are another list's votes, of which some may have been withdrawn.
pub spec fn Votes.is_part_of(self, whole: Votes) -> Bool {
  @size == whole.size
    and @rows == whole.rows
    and every at in 0..@levels.size { @weights[at] == 0 or @is_same_at(whole, at) }
}

// The rows of the votes before `end` that haven't been withdrawn.
pub spec fn Votes.live_rows(self, end: Int) -> [u32] {
  require 0 <= end <= @size
  claim every at in 0..end { @weights[at] == 0 or result.has(@rows[at]) }
  claim every row in result {
    any at in 0..end { @weights[at] > 0 and @rows[at] == row }
  }

  claim result.size == tally(@levels[..end], 0, max_level)

  if end == 0 { return [] }
  before = @live_rows(end - 1)
  if @weights[end - 1] > 0 { before + [@rows[end - 1]] } else { before }
}

pub fn Votes.new() -> Votes { Votes {} }

// Removes every vote, and makes room for `capacity` new ones.
pub inline fn Votes.reset(edit self, capacity: Size) {
  claim @size == 0

  if @levels.size < capacity + lanes {
    room = capacity + lanes
    self = Votes {
      levels: List.filled(room, absent),
      ordinary: List.filled(room, absent),
      weights: List.filled(room, 0),
      rows: List.filled(room, 0),
    }
  }

  for start in 0..@size by lanes {
    @levels[start..start + lanes].fill(absent)
    @ordinary[start..start + lanes].fill(absent)
    @weights[start..start + lanes].fill(0)
  }

  @size = 0
}

// Adds votes for the `count` rows from `first_row`, up to a vector of them. The other lanes are
// ignored, and a weight of 0 makes a vote that's already withdrawn.
pub inline fn Votes.add(
  edit self,
  first_row: u32,
  count: Size,
  levels: [Level; lanes],
  doubts: [u16; lanes],
  weights: [Weight; lanes],
) {
  require count <= lanes
  proved require every k in 0..count { 0 <= weights[k] <= max_weight }
  proved require every k in 0..count { weights[k] == 0 or levels[k] <= max_level }
  claim @size == old @size + count and @levels.size == old @levels.size
  claim every at in 0..old @size { @is_same_at(old self, at) }
  claim every at in old @size..@size {
    @rows[at] == first_row +% u32(at - old @size)
      and @weights[at] == weights[at - old @size]
      and (@weights[at] == 0 or @levels[at] == levels[at - old @size])
  }

  var new_levels = levels, new_ordinary = levels, new_weights = weights, new_rows = [u32(0); lanes]
  taken = u16(count)
  for k in 0..lanes {
    new_weights[k] = if u16(k) < taken { weights[k] } else { 0 }
    new_levels[k] = if new_weights[k] == 0 { absent } else { levels[k] }
    new_ordinary[k] = if doubts[k] != 0 { absent } else { new_levels[k] }
  }

  for k in 0..lanes { new_rows[k] = first_row +% u32(k) }
  at = @size
  @levels[at..at + lanes].copy_from(new_levels)
  @ordinary[at..at + lanes].copy_from(new_ordinary)
  @weights[at..at + lanes].copy_from(new_weights)
  @rows[at..at + lanes].copy_from(new_rows)
  @size += count
}

// Adds copies of `count` of another list's votes, which have to be for consecutive rows.
pub inline fn Votes.add_from(edit self, other: Votes, first: Size, count: Size) {
  for start in first..first + count by lanes {
    var levels = [absent; lanes], doubts = [u16(0); lanes], weights = [Weight(0); lanes]
    ordinary = other.ordinary[start..start + lanes]
    levels.copy_from(other.levels[start..start + lanes])
    weights.copy_from(other.weights[start..start + lanes])
    for k in 0..lanes { doubts[k] = u16(ordinary[k] == absent) }
    @add(other.rows[start], min(first + count - start, lanes), levels, doubts, weights)
  }
}

pub inline fn Votes.withdraw(edit self, at: Int) {
  claim @is_part_of(old self) and @weights.get(at) == 0

  @levels[at] = absent
  @ordinary[at] = absent
  @weights[at] = 0
}

// Gives a vote another level. A doubtful one stays doubtful.
pub inline fn Votes.set_level(edit self, at: Int, level: Level) {
  proved require 0 <= at < @size and @weights[at] > 0 and level <= max_level
  claim @size == old @size and @rows == old @rows and @weights == old @weights
  claim @levels == (old @levels).with_item_at(at, level)

  @levels[at] = level
  @ordinary[at] = if @ordinary[at] == absent { absent } else { level }
}

// Counts the votes in a span that haven't been withdrawn.
pub simd fn Votes.count(self, span: Span = every_level) -> Size {
  claim if span.low <= span.high < absent { result == tally(@levels, span.low, span.high) }

  count_in(@levels, @size, span)
}

// Counts those for the rows from `start` up to `end`. The votes have to be in order of row.
pub inline fn Votes.count_for_rows(self, start: u32, end: u32) -> Size {
  rows = @rows[..@size]
  @weights[rows.partition_point(row => row < start)..rows.partition_point(row => row < end)].count(
    weight => weight > 0
  )
}

pub inline fn Votes.count_ordinary(self, span: Span) -> Size {
  claim if span.low <= span.high < absent { result == tally(@ordinary, span.low, span.high) }

  count_in(@ordinary, @size, span)
}

inline fn count_in(column: [Level], size: Size, span: Span) -> Size {
  proved require every at in size..column.size { column[at] == absent }
  claim if span.low <= span.high < absent { result == tally(column, span.low, span.high) }

  var count = 0
  for start in 0..size by lanes {
    invariant if span.low <= span.high { count == tally(column[..start], span.low, span.high) }

    count += count_block(column[start..start + lanes], span)
  }

  count
}

inline fn count_block(block: [Level], span: Span) -> Int {
  require block.size == lanes
  claim if span.low <= span.high { result == tally(block, span.low, span.high) }

  mask = masks.bitmask_x32(k => span.has(block[k]))
  prove if span.low <= span.high {
    ones_below(mask, lanes) == tally(block[..lanes], span.low, span.high)
  } by {
    ones_are_counted(mask, block, span, lanes)
  }

  mask.count_ones()
}

// Withdraws the votes that are outside a span, and returns the number that are left.
pub simd fn Votes.keep_only(edit self, span: Span) -> Size {
  claim if span.low <= span.high < absent {
    result == tally(old @levels, span.low, span.high) and result == tally(@levels, 0, max_level)
  }

  claim @size == old @size and @rows == old @rows
  claim every at in 0..@levels.size {
    if span.has((old @levels)[at]) { @is_same_at(old self, at) } else { @weights[at] == 0 }
  }

  for start in 0..@size by lanes {
    invariant every at in 0..@levels.size {
      if at >= start or span.has((old @levels)[at]) {
        @is_same_at(old self, at)
      } else {
        @weights[at] == 0 and @levels[at] == absent and @ordinary[at] == absent
      }
    }

    var levels = [absent; lanes], ordinary = [absent; lanes], weights = [Weight(0); lanes]
    levels.copy_from(@levels[start..start + lanes])
    ordinary.copy_from(@ordinary[start..start + lanes])
    weights.copy_from(@weights[start..start + lanes])
    for k in 0..lanes {
      is_kept = span.has(levels[k])
      levels[k] = if is_kept { levels[k] } else { absent }
      ordinary[k] = if is_kept { ordinary[k] } else { absent }
      weights[k] = if is_kept { weights[k] } else { 0 }
    }

    @levels[start..start + lanes].copy_from(levels)
    @ordinary[start..start + lanes].copy_from(ordinary)
    @weights[start..start + lanes].copy_from(weights)
  }

  count_in(@levels, @size, span)
}

// The most that the heaviest vote may count for, given the next one's weight and all the others'.
pub inline fn weight_limit(second: Weight, others: Int) -> Int { max(Int(second), others / 3) }

// Lowers the heaviest vote's weight to its limit, unless it's the only vote.
pub simd fn Votes.limit_heaviest(edit self) {
  claim @is_balanced()
  claim @size == old @size and @rows == old @rows
  claim @levels == old @levels and @ordinary == old @ordinary
  claim if (old self).is_balanced() { @weights == old @weights }

  weights = @weights[..@size]
  heaviest = weights.max() else return
  others = weights.sum() - heaviest

  // Most searches end here, without looking for the second heaviest.
  if others == 0 or heaviest <= weight_limit(0, others) { return }

  at = weights.find(heaviest) else panic("it's one of them")
  second = max(weights[..at].max() else 0, weights[at + 1..].max() else 0)
  @weights[at] = i16(weight_limit(second, others))
}

// Whether a level is between those of two votes, or is one vote's.
pub spec fn Votes.surround(self, center: Level) -> Bool {
  (any level in @levels { level <= center }) and any level in @levels { center <= level < absent }
}

// Whether every vote is within `reach` of a level.
pub spec fn Votes.are_near(self, center: Level, reach: Int) -> Bool {
  every level in @levels { level == absent or -reach <= level - center <= reach }
}

// Whether no vote weighs more than both every other and a quarter of the whole, unless it's alone.
pub spec fn Votes.is_balanced(self) -> Bool {
  whole = @weights[..@size].sum()
  every at in 0..@size {
    4 * @weights[at] <= whole
      or @weights[at] == whole
      or any other in 0..@size { other != at and @weights[other] >= @weights[at] }
  }
}

// Returns the lowest and highest levels. There has to be a vote.
pub inline fn Votes.extent(self) -> Span {
  claim result.low <= result.high < absent

  var lows = [absent; lanes], ends = [Level(0); lanes]
  for start in 0..@size by lanes {
    invariant every k in 0..lanes { ends[k] == 0 or lows[k] < ends[k] }

    block = @levels[start..start + lanes]
    for k in 0..lanes {
      lows[k] = min(lows[k], block[k])
      ends[k] = max(ends[k], block[k] +% 1)  // An absent level becomes 0.
    }
  }

  var low = absent, end: Level = 0
  for k in 0..lanes { low = min(low, lows[k]) }
  for k in 0..lanes { end = max(end, ends[k]) }
  Span { low, high: end - 1 }
}

// Returns a weight that the `count` heaviest votes all reach, and usually few others do.
pub inline fn Votes.weight_to_rank(self, count: Size) -> Weight {
  claim result > 0

  var tops = [Weight(0); lanes]
  for start in 0..@size by lanes {
    block = @weights[start..start + lanes]
    for k in 0..lanes { tops[k] = max(tops[k], block[k]) }
  }

  // Each lane's heaviest is a different vote, so look for a weight that enough of those reach.
  var reached_by = [u16(0); lanes]
  for other in tops {
    for k in 0..lanes { reached_by[k] = reached_by[k] +% u16(other >= tops[k]) }
  }

  needed = u16(min(count, lanes + 1))
  var weight: Weight = 1
  for k in 0..lanes {
    weight = max(weight, if reached_by[k] >= needed { tops[k] } else { 0 })
  }

  weight
}
