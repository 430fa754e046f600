// The prices that a search has gathered, in columns, and the vector loops that sum them up.

part proofs/votes

import masks
import ./estimate { Estimate, Limit, Sums }
import ./fence { Fence, Span, every_level, is_disputed, max_deviation, overrules }
import ./levels { Level, is_median, max_level, tally }
import ./policy { Positive }

// How much a price counts, in ten-thousandths. It's 0 for a vote that was withdrawn.
pub type Weight = i16

// This is a claim on Votes and not a range on Weight, which would put guards in the vector loops.
pub const max_weight = 10_000

// Each loop takes this many votes at a time.
pub const lanes = 32

// This is in no Span.
pub const absent: Level = 65_535

// `ordinary` repeats `levels`, with a doubtful price absent. `rows` says where each vote came from.
//
// The columns are longer than `size`, so that a loop needs no case for its last few votes. From
// there on, and for a withdrawn vote, both levels are absent and the weight is 0.
pub type Votes {
  pub readonly size: Size = 0,
  pub readonly levels: List<Level> = [],
  pub readonly ordinary: List<Level> = [],
  pub readonly weights: List<Weight> = [],
  pub readonly rows: List<u32> = [],
} where ordinary.size == levels.size and weights.size == levels.size and rows.size == levels.size
  claim @size <= @levels.size
  claim every at in 0..@levels.size { 0 <= @weights[at] <= max_weight }
  claim every at in 0..@levels.size {
    if @weights[at] == 0 { @levels[at] == absent } else { at < @size and @levels[at] <= max_level }
  }
  claim every at in 0..@levels.size { @ordinary[at] == @levels[at] or @ordinary[at] == absent }

pub spec fn Votes.is_same_at(self, other: Votes, at: Int) -> Bool {
  require 0 <= at < @levels.size, at < other.levels.size

  @rows[at] == other.rows[at]
    and @weights[at] == other.weights[at]
    and @levels[at] == other.levels[at]
    and @ordinary[at] == other.ordinary[at]
}

// Whether these are another list's votes, of which some may have been withdrawn.
pub spec fn Votes.is_part_of(self, whole: Votes) -> Bool {
  @size == whole.size
    and @rows == whole.rows
    and every at in 0..@levels.size { @weights[at] == 0 or @is_same_at(whole, at) }
}

// The rows of the votes before `end` that haven't been withdrawn.
pub spec fn Votes.live_rows(self, end: Int) -> [u32] {
  require 0 <= end <= @size
  claim every at in 0..end { @weights[at] == 0 or result.has(@rows[at]) }
  claim every row in result {
    any at in 0..end { @weights[at] > 0 and @rows[at] == row }
  }

  claim result.size == tally(@levels[..end], 0, max_level)

  if end == 0 { return [] }
  before = @live_rows(end - 1)
  if @weights[end - 1] > 0 { before + [@rows[end - 1]] } else { before }
}

pub fn Votes.new() -> Votes { Votes {} }

// Removes every vote, and makes room for `capacity` new ones.
pub inline fn Votes.reset(edit self, capacity: Size) {
  claim @size == 0

  if @levels.size < capacity + lanes {
    room = capacity + lanes
    self = Votes {
      levels: List.filled(room, absent),
      ordinary: List.filled(room, absent),
      weights: List.filled(room, 0),
      rows: List.filled(room, 0),
    }
  }

  for start in 0..@size by lanes {
    @levels[start..start + lanes].fill(absent)
    @ordinary[start..start + lanes].fill(absent)
    @weights[start..start + lanes].fill(0)
  }

  @size = 0
}

// Adds votes for the `count` rows from `first_row`, up to a vector of them. The other lanes are
// ignored, and a weight of 0 makes a vote that's already withdrawn.
pub inline fn Votes.add(
  edit self,
  first_row: u32,
  count: Size,
  levels: [Level; lanes],
  doubts: [u16; lanes],
  weights: [Weight; lanes],
) {
  require count <= lanes
  proved require every k in 0..count { 0 <= weights[k] <= max_weight }
  proved require every k in 0..count { weights[k] == 0 or levels[k] <= max_level }
  claim @size == old @size + count and @levels.size == old @levels.size
  claim every at in 0..old @size { @is_same_at(old self, at) }
  claim every at in old @size..@size {
    @rows[at] == first_row +% u32(at - old @size)
      and @weights[at] == weights[at - old @size]
      and (@weights[at] == 0 or @levels[at] == levels[at - old @size])
  }

  var new_levels = levels, new_ordinary = levels, new_weights = weights, new_rows = [u32(0); lanes]
  taken = u16(count)
  for k in 0..lanes {
    new_weights[k] = if u16(k) < taken { weights[k] } else { 0 }
    new_levels[k] = if new_weights[k] == 0 { absent } else { levels[k] }
    new_ordinary[k] = if doubts[k] != 0 { absent } else { new_levels[k] }
  }

  for k in 0..lanes { new_rows[k] = first_row +% u32(k) }
  at = @size
  @levels[at..at + lanes].copy_from(new_levels)
  @ordinary[at..at + lanes].copy_from(new_ordinary)
  @weights[at..at + lanes].copy_from(new_weights)
  @rows[at..at + lanes].copy_from(new_rows)
  @size += count
}

// Adds copies of `count` of another list's votes, which have to be for consecutive rows.
pub inline fn Votes.add_from(edit self, other: Votes, first: Size, count: Size) {
  for start in first..first + count by lanes {
    var levels = [absent; lanes], doubts = [u16(0); lanes], weights = [Weight(0); lanes]
    levels.copy_from(other.levels[start..start + lanes])
    doubts.copy_from(other.ordinary[start..start + lanes])
    weights.copy_from(other.weights[start..start + lanes])
    for k in 0..lanes { doubts[k] ^= levels[k] }
    @add(other.rows[start], min(first + count - start, lanes), levels, doubts, weights)
  }
}

pub inline fn Votes.withdraw(edit self, at: Int) {
  claim @is_part_of(old self) and @weights.get(at) == 0

  @levels[at] = absent
  @ordinary[at] = absent
  @weights[at] = 0
}

// Gives a vote another level. A doubtful one stays doubtful.
pub inline fn Votes.set_level(edit self, at: Int, level: Level) {
  proved require 0 <= at < @size and @weights[at] > 0 and level <= max_level
  claim @size == old @size and @rows == old @rows and @weights == old @weights
  claim @levels == (old @levels).with_item_at(at, level)

  @levels[at] = level
  @ordinary[at] = if @ordinary[at] == absent { absent } else { level }
}

// Counts the votes in a span that haven't been withdrawn.
pub simd fn Votes.count(self, span: Span = every_level) -> Size {
  claim if span.low <= span.high < absent { result == tally(@levels, span.low, span.high) }

  count_in(@levels, @size, span)
}

// Counts those for the rows from `start` up to `end`. The votes have to be in order of row.
pub inline fn Votes.count_for_rows(self, start: u32, end: u32) -> Size {
  rows = @rows[..@size]
  @weights[rows.partition_point(row => row < start)..rows.partition_point(row => row < end)].count(
    weight => weight > 0
  )
}

pub inline fn Votes.count_ordinary(self, span: Span) -> Size {
  claim if span.low <= span.high < absent { result == tally(@ordinary, span.low, span.high) }

  count_in(@ordinary, @size, span)
}

// Returns the fence that stands, or none if there's no ordinary price.
pub simd fn Votes.fence(self, min_sellers: Positive) -> Fence? {
  claim (result is none) == (tally(@ordinary, 0, max_level) == 0)
  claim if result is some(placed) {
    is_median(@ordinary, placed.median) or is_median(@levels, placed.median)
  }

  claim if result is some(placed) { @levels.has(placed.median) and placed.median <= max_level }

  // A majority that agrees is never all left out, if enough of its prices are ordinary.
  claim every low in 0..=max_level {
    if @has_majority_from(low, min_sellers) {
      result is some(placed) and @has_one_from(low, placed.inside())
    }
  } by {
    majority_is_believed(self, low, min_sellers)
  }

  first = try @first_fence()
  judged = @count()
  if not is_disputed(@count(first.inside()), judged) { return first }

  second = try @second_fence()
  inside = second.inside()
  if overrules(@count(inside), judged, @count_ordinary(inside), min_sellers) {
    second
  } else {
    first
  }
}

// Two prices that are within a factor of 1.5 are at most this many levels apart.
const agreement = 600

// Whether most of the votes agree, from the level `low` up, and `min_sellers` of those are
// ordinary.
spec fn Votes.has_majority_from(self, low: Int, min_sellers: Int) -> Bool {
  2 * tally(@levels, low, low + agreement) > tally(@levels, 0, max_level)
    and tally(@ordinary, low, low + agreement) >= min_sellers
}

// Whether one of those votes is inside a span.
spec fn Votes.has_one_from(self, low: Int, inside: Span) -> Bool {
  tally(@levels, max(low, inside.low), min(low + agreement, inside.high)) > 0
}

// Only ordinary prices place the first fence, so doubtful ones can't vouch for each other.
pub simd fn Votes.first_fence(self) -> Fence? {
  claim (result is none) == (tally(@ordinary, 0, max_level) == 0)
  claim if result is some(placed) { is_median(@ordinary, placed.median) }

  fence_among(@ordinary, @size, span => @count_ordinary(span))
}

// All have their say in the second, so a few ordinary jokes can't outvote many honest 9,999s.
pub simd fn Votes.second_fence(self) -> Fence? {
  claim (result is none) == (tally(@levels, 0, max_level) == 0)
  claim if result is some(placed) { is_median(@levels, placed.median) }

  fence_among(@levels, @size, span => @count(span))
}

inline fn fence_among(column: [Level], size: Size, count: fn(Span) -> Int) -> Fence? {
  total = count(every_level)
  if total == 0 { return none }
  if size <= lanes { return small_fence<lanes>(column, size, total) }
  if size <= 2 * lanes { return small_fence<64>(column, size, total) }
  Fence.around(proof_only(column), total, count)
}

// With this few votes, it's quickest to compare each with all of the others at once.
inline fn small_fence<width>(column: [Level], size: Size, total: Size) -> Fence {
  proved require size <= width and every at in size..column.size { column[at] == absent }
  proved require 0 < total == tally(column, 0, max_level)
  claim is_median(column, result.median)

  var levels = [absent; width], distances = [absent; width]
  levels.copy_from(column[..width])
  median = lower_median(levels, size, total)
  for k in 0..width {
    distance = min(max(levels[k], median) - min(levels[k], median), max_deviation)
    distances[k] = if levels[k] == absent { absent } else { distance }
  }

  Fence { median, deviation: lower_median(distances, size, total) }
}

// Of the first `size` values, `total` aren't absent.
inline fn lower_median<width>(values: [u16; width], size: Size, total: Size) -> u16 {
  claim if 0 < total == tally(values[..size], 0, max_level) { is_median(values[..size], result) }

  var at_most = [u16(0); width]
  for done, other in values[..size] {
    invariant every k in 0..width { at_most[k] == tally(values[..done], 0, values[k]) }

    for k in 0..width { at_most[k] = at_most[k] +% u16(other <= values[k]) }
  }

  half = u16(total.ceil_div(2))
  var median = absent
  for k in 0..width {
    invariant median == absent or tally(values[..size], 0, median) >= half
    invariant every j in 0..k { at_most[j] < half or median <= values[j] }

    median = min(median, if at_most[k] >= half { values[k] } else { absent })
  }

  proof { tally_ends_at_a_level(values[..size], max_level) }

  median
}

inline fn count_in(column: [Level], size: Size, span: Span) -> Size {
  proved require every at in size..column.size { column[at] == absent }
  claim if span.low <= span.high < absent { result == tally(column, span.low, span.high) }

  var count = 0
  for start in 0..size by lanes {
    invariant if span.low <= span.high { count == tally(column[..start], span.low, span.high) }

    count += count_block(column[start..start + lanes], span)
  }

  count
}

inline fn count_block(block: [Level], span: Span) -> Int {
  require block.size == lanes
  claim if span.low <= span.high { result == tally(block, span.low, span.high) }

  mask = masks.bitmask_x32(k => span.has(block[k]))
  prove if span.low <= span.high {
    ones_below(mask, lanes) == tally(block[..lanes], span.low, span.high)
  } by {
    ones_are_counted(mask, block, span, lanes)
  }

  mask.count_ones()
}

// Withdraws the votes that are outside a span, and returns the number that are left.
pub simd fn Votes.keep_only(edit self, span: Span) -> Size {
  claim if span.low <= span.high < absent {
    result == tally(old @levels, span.low, span.high) and result == tally(@levels, 0, max_level)
  }

  claim @size == old @size and @rows == old @rows
  claim every at in 0..@levels.size {
    if span.has((old @levels)[at]) { @is_same_at(old self, at) } else { @weights[at] == 0 }
  }

  for start in 0..@size by lanes {
    invariant every at in 0..@levels.size {
      if at >= start or span.has((old @levels)[at]) {
        @is_same_at(old self, at)
      } else {
        @weights[at] == 0 and @levels[at] == absent and @ordinary[at] == absent
      }
    }

    var levels = [absent; lanes], ordinary = [absent; lanes], weights = [Weight(0); lanes]
    levels.copy_from(@levels[start..start + lanes])
    ordinary.copy_from(@ordinary[start..start + lanes])
    weights.copy_from(@weights[start..start + lanes])
    for k in 0..lanes {
      is_kept = span.has(levels[k])
      levels[k] = if is_kept { levels[k] } else { absent }
      ordinary[k] = if is_kept { ordinary[k] } else { absent }
      weights[k] = if is_kept { weights[k] } else { 0 }
    }

    @levels[start..start + lanes].copy_from(levels)
    @ordinary[start..start + lanes].copy_from(ordinary)
    @weights[start..start + lanes].copy_from(weights)
  }

  count_in(@levels, @size, span)
}

// The most that the heaviest vote may count for, given the next one's weight and all the others'.
pub inline fn weight_limit(second: Weight, others: Int) -> Int { max(Int(second), others / 3) }

// Lowers the heaviest vote's weight to its limit, unless it's the only vote.
pub simd fn Votes.limit_heaviest(edit self) {
  claim @is_balanced()
  claim @size == old @size and @rows == old @rows
  claim @levels == old @levels and @ordinary == old @ordinary
  claim if (old self).is_balanced() { @weights == old @weights }

  weights = @weights[..@size]
  heaviest = weights.max() else return
  others = weights.sum() - heaviest

  // Most searches end here, without looking for the second heaviest.
  if others == 0 or heaviest <= weight_limit(0, others) { return }

  at = weights.find(heaviest) else panic("it's one of them")
  second = max(weights[..at].max() else 0, weights[at + 1..].max() else 0)
  @weights[at] = i16(weight_limit(second, others))
}

// Every vote has to be inside the fence, and there has to be one.
pub simd fn Votes.estimate(self, fence: Fence) -> Estimate {
  proved require @are_near(fence.median, max_gap / 2) and @surround(fence.median)

  // The last step limits a suggestion to the prices that were used, which mustn't hide a bad
  // center.
  claim @surround(result.center)

  spec bounds = plain_extent(@levels)
  prove every center in bounds.low..=bounds.high {
    every limit: Limit {
      if @pulled_in_sums(center, limit) returns sums { sums.lead_within(center, bounds) }
    }
  } by {
    sums_lead_within(self, @size, center, limit, bounds)
  }

  Estimate.of(fence, (center, limit) => @pulled_in_sums(center, limit), proof_only(bounds))
}

// Whether a level is between those of two votes, or is one vote's.
pub spec fn Votes.surround(self, center: Level) -> Bool {
  (any level in @levels { level <= center }) and any level in @levels { center <= level < absent }
}

// Whether every vote is within `reach` of a level.
pub spec fn Votes.are_near(self, center: Level, reach: Int) -> Bool {
  every level in @levels { level == absent or -reach <= level - center <= reach }
}

// Whether no vote weighs more than both every other and a quarter of the whole, unless it's alone.
pub spec fn Votes.is_balanced(self) -> Bool {
  whole = @weights[..@size].sum()
  every at in 0..@size {
    4 * @weights[at] <= whole
      or @weights[at] == whole
      or any other in 0..@size { other != at and @weights[other] >= @weights[at] }
  }
}

spec data PlainSums { weight: Int, distance: Int, square: Int }

spec fn PlainSums.are(self, sums: Sums) -> Bool {
  @weight == sums.weight and @distance == sums.distance and @square == sums.square
}

// The sums of the votes before `end`, a vote at a time and with no limit on a number's size.
spec fn Votes.plain_sums(self, end: Int, center: Level, limit: Limit) -> PlainSums {
  if end <= 0 { return PlainSums { weight: 0, distance: 0, square: 0 } }
  before = @plain_sums(end - 1, center, limit)
  if end > @size { return before }
  weight = Int(@weights[end - 1])
  distance = (Int(@levels[end - 1]) - center).clamp(-limit, limit)
  PlainSums {
    weight: before.weight + weight,
    distance: before.distance + weight * distance,
    square: before.square + weight * (distance * distance),
  }
}

// A weight has 14 bits, and a distance and each half of its square have 12. So this many votes
// can't overflow a lane of 32 bits, which takes two of each vector.
const block_size = 16 * lanes
const pairs = lanes / 2

// The sums are exact if no vote is farther than this from the center, as none is inside a fence.
const max_gap = 32_767

pub inline fn Votes.pulled_in_sums(self, center: Level, limit: Limit) -> Sums {
  claim if @are_near(center, max_gap) { @plain_sums(@size, center, limit).are(result) }

  var sums = Sums {}
  for first in 0..@size by block_size {
    // The blocks so far add up to the plain sums, and the lanes hold what this one has added.
    invariant if @are_near(center, max_gap) { @plain_sums(first, center, limit).are(sums) }

    spec before = @plain_sums(first, center, limit)
    var weight = [i32(0); pairs], distance = [i32(0); pairs]
    var square_low = [i32(0); pairs], square_high = [i32(0); pairs]
    for start in first..min(first + block_size, @size) by lanes {
      spec done = @plain_sums(start, center, limit)

      invariant (start - first) % lanes == 0
      invariant fits(weight, start - first, 1) and fits(distance, start - first, 4095)
      invariant fits(square_low, start - first, 4095) and fits(square_high, start - first, 4095)
      invariant if @are_near(center, max_gap) {
        done.weight == before.weight + weight.sum()
          and done.distance == before.distance + distance.sum()
          and done.square == before.square + 4096 * square_high.sum() + square_low.sum()
      }

      levels = @levels[start..start + lanes]
      var weights = [Weight(0); lanes], pulled_in = [i16(0); lanes]
      var low = [i16(0); lanes], high = [i16(0); lanes]
      weights.copy_from(@weights[start..start + lanes])
      for k in 0..lanes {
        pulled_in[k] = pull_in(levels[k], center, limit)
        (high[k], low[k]) = halves_of_square(pulled_in[k])
      }

      proof if @are_near(center, max_gap) {
        sums_of_a_vector(
          self,
          start,
          center,
          limit,
          weights,
          [1; lanes],
          pulled_in,
          high,
          low,
          lanes,
        )
      }

      add_products(edit weight, weights, [1; lanes])
      add_products(edit distance, weights, pulled_in)
      add_products(edit square_low, weights, low)
      add_products(edit square_high, weights, high)
    }

    prove every end in @size..=first + block_size {
      @plain_sums(end, center, limit) == @plain_sums(@size, center, limit)
    }

    sums.weight += sum_of_lanes(weight)
    sums.distance += sum_of_lanes(distance)
    sums.square += 4096 * sum_of_lanes(square_high) + sum_of_lanes(square_low)
  }

  sums
}

inline fn sum_of_lanes(sums: [i32; pairs]) -> Int {
  claim result == sums.sum()

  var total = 0
  for k in 0..pairs {
    invariant total == sums[..k].sum() and total.abs() <= k << 31

    total = total +% Int(sums[k])
  }

  total
}

// This only wraps for a withdrawn vote, which has no weight.
inline fn pull_in(level: Level, center: Level, limit: Limit) -> i16 {
  claim -limit <= result <= limit
  claim if -32_768 <= level - center <= 32_767 {
    result == (Int(level) - center).clamp(-limit, limit)
  }

  max(min(i16.wrap(level -% center), limit), -limit)
}

// Returns the high and the low 12 bits of a distance's square.
inline fn halves_of_square(distance: i16) -> (i16, i16) {
  proved require -4095 <= distance <= 4095
  claim 4096 * result.0 + result.1 == distance * distance
  claim 0 <= result.0 <= 4095 and 0 <= result.1 <= 4095

  scaled = i32(distance *% 4)
  (i16.wrap((scaled * scaled) >> 16), (distance *% distance) & 4095)
}

// This is one instruction to multiply, and one to add.
inline fn add_products(edit sums: [i32; pairs], a: [i16; lanes], b: [i16; lanes]) {
  proved require every k in 0..lanes { 0 <= a[k] <= max_weight and -4095 <= b[k] <= 4095 }
  proved require fits(sums, block_size - lanes, 4095)
  claim sums.sum() == (old sums).sum() + dot(a, b, lanes)
  claim every k in 0..pairs {
    sums[k] == (old sums)[k] + a[2 * k] * b[2 * k] + a[2 * k + 1] * b[2 * k + 1]
  }

  for k in 0..pairs {
    sums[k] = sums[k] +% (i32(a[2 * k]) * i32(b[2 * k]) +% i32(a[2 * k + 1]) * i32(b[2 * k + 1]))
  }
}

// Returns the lowest and highest levels. There has to be a vote.
pub inline fn Votes.extent(self) -> Span {
  claim result.low <= result.high < absent

  var lows = [absent; lanes], ends = [Level(0); lanes]
  for start in 0..@size by lanes {
    invariant every k in 0..lanes { ends[k] == 0 or lows[k] < ends[k] }

    block = @levels[start..start + lanes]
    for k in 0..lanes {
      lows[k] = min(lows[k], block[k])
      ends[k] = max(ends[k], block[k] +% 1)  // An absent level becomes 0.
    }
  }

  var low = absent, end: Level = 0
  for k in 0..lanes { low = min(low, lows[k]) }
  for k in 0..lanes { end = max(end, ends[k]) }
  Span { low, high: end - 1 }
}

// Returns a weight that the `count` heaviest votes all reach, and usually few others do.
pub inline fn Votes.weight_to_rank(self, count: Size) -> Weight {
  claim result > 0

  var tops = [Weight(0); lanes]
  for start in 0..@size by lanes {
    block = @weights[start..start + lanes]
    for k in 0..lanes { tops[k] = max(tops[k], block[k]) }
  }

  // Each lane's heaviest is a different vote, so look for a weight that enough of those reach.
  var reached_by = [u16(0); lanes]
  for other in tops {
    for k in 0..lanes { reached_by[k] = reached_by[k] +% u16(other >= tops[k]) }
  }

  needed = u16(min(count, lanes + 1))
  var weight: Weight = 1
  for k in 0..lanes {
    weight = max(weight, if reached_by[k] >= needed { tops[k] } else { 0 })
  }

  weight
}

// Calls `visit` with each position in `start..end` whose item passes `test`. The column has to
// reach a vector past the end.
pub inline fn each_where<T: Plain>(
  column: [T],
  start: Size,
  end: Size,
  test: fn(T) -> Bool,
  visit: fn(Int),
) {
  for first in start..end by lanes {
    var mask = mask_where(column, first, end, test)
    while mask != 0 {
      invariant every k in 0..64 {
        if has_bit(mask, k) { k < lanes and first + k < end and test(column[first + k]) }
      }

      visit(first + masks.first_set_bit(mask))
      mask = masks.clear_first_set_bit(mask)
    }
  }
}

// Returns a bit for each of a vector of items from `first`, which is set if the item is before
// `end` and passes `test`.
pub inline fn mask_where<T: Plain>(column: [T], first: Int, end: Int, test: fn(T) -> Bool) -> u64 {
  claim 0 <= first and first + lanes <= column.size
  claim every k in 0..64 {
    has_bit(result, k) == (k < lanes and first + k < end and test(column[first + k]))
  }

  block = column[first..first + lanes]
  u64(masks.bitmask_x32(k => test(block[k]))) & ((u64(1) << min(end - first, lanes)) - 1)
}
