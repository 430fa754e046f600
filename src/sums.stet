// The vector loops that add up a search's votes, for an estimate of their center and spread.

part proofs/sums

import ./estimate { Estimate, Limit, Sums }
import ./fence { Fence, Span }
import ./levels { Level }
import ./vectors { lanes }
import ./votes { Votes, Weight, absent, max_weight }

// Every vote has to be inside the fence, and there has to be one.
pub simd fn estimate_of(votes: Votes, fence: Fence) -> Estimate {
  proved require votes.are_near(fence.median, max_gap / 2) and votes.surround(fence.median)

  // The last step limits a suggestion to the prices that were used, which mustn't hide a bad
  // center.
  claim votes.surround(result.center)

  spec bounds = plain_extent(votes.levels)
  prove every center in bounds.low..=bounds.high {
    every limit: Limit {
      if pulled_in(votes, center, limit) returns sums { sums.lead_within(center, bounds) }
    }
  } by {
    sums_lead_within(votes, votes.size, center, limit, bounds)
  }

  Estimate.of(fence, (center, limit) => pulled_in(votes, center, limit), proof_only(bounds))
}

spec data PlainSums { weight: Int, distance: Int, square: Int }

spec fn PlainSums.are(self, sums: Sums) -> Bool {
  @weight == sums.weight and @distance == sums.distance and @square == sums.square
}

// The sums of the votes before `end`, a vote at a time and with no limit on a number's size.
spec fn plain_sums(votes: Votes, end: Int, center: Level, limit: Limit) -> PlainSums {
  if end <= 0 { return PlainSums { weight: 0, distance: 0, square: 0 } }
  before = plain_sums(votes, end - 1, center, limit)
  if end > votes.size { return before }
  weight = Int(votes.weights[end - 1])
  distance = (Int(votes.levels[end - 1]) - center).clamp(-limit, limit)
  PlainSums {
    weight: before.weight + weight,
    distance: before.distance + weight * distance,
    square: before.square + weight * (distance * distance),
  }
}

// A weight has 14 bits, and a distance and each half of its square have 12. So this many votes
// can't overflow a lane of 32 bits, which takes two of each vector.
const block_size = 16 * lanes
const pairs = lanes / 2

// The sums are exact if no vote is farther than this from the center, as none is inside a fence.
const max_gap = 32_767

pub inline fn pulled_in(votes: Votes, center: Level, limit: Limit) -> Sums {
  claim if votes.are_near(center, max_gap) {
    plain_sums(votes, votes.size, center, limit).are(result)
  }

  var sums = Sums {}
  for first in 0..votes.size by block_size {
    // The blocks so far add up to the plain sums, and the lanes hold what this one has added.
    invariant if votes.are_near(center, max_gap) {
      plain_sums(votes, first, center, limit).are(sums)
    }

    spec before = plain_sums(votes, first, center, limit)
    var weight = [i32(0); pairs], distance = [i32(0); pairs]
    var square_low = [i32(0); pairs], square_high = [i32(0); pairs]
    for start in first..min(first + block_size, votes.size) by lanes {
      spec done = plain_sums(votes, start, center, limit)

      invariant (start - first) % lanes == 0
      invariant fits(weight, start - first, 1) and fits(distance, start - first, 4095)
      invariant fits(square_low, start - first, 4095) and fits(square_high, start - first, 4095)
      invariant if votes.are_near(center, max_gap) {
        done.weight == before.weight + weight.sum()
          and done.distance == before.distance + distance.sum()
          and done.square == before.square + 4096 * square_high.sum() + square_low.sum()
      }

      levels = votes.levels[start..start + lanes]
      var weights = [Weight(0); lanes], distances = [i16(0); lanes]
      var low = [i16(0); lanes], high = [i16(0); lanes]
      weights.copy_from(votes.weights[start..start + lanes])
      for k in 0..lanes {
        distances[k] = pull_in(levels[k], center, limit)
        (high[k], low[k]) = halves_of_square(distances[k])
      }

      proof if votes.are_near(center, max_gap) {
        sums_of_a_vector(
          votes,
          start,
          center,
          limit,
          weights,
          [1; lanes],
          distances,
          high,
          low,
          lanes,
        )
      }

      add_products(edit weight, weights, [1; lanes])
      add_products(edit distance, weights, distances)
      add_products(edit square_low, weights, low)
      add_products(edit square_high, weights, high)
    }

    prove every end in votes.size..=first + block_size {
      plain_sums(votes, end, center, limit) == plain_sums(votes, votes.size, center, limit)
    }

    sums.weight += sum_of_lanes(weight)
    sums.distance += sum_of_lanes(distance)
    sums.square += 4096 * sum_of_lanes(square_high) + sum_of_lanes(square_low)
  }

  sums
}

inline fn sum_of_lanes(sums: [i32; pairs]) -> Int {
  claim result == sums.sum()

  var total = 0
  for k in 0..pairs {
    invariant total == sums[..k].sum() and total.abs() <= k << 31

    total = total +% Int(sums[k])
  }

  total
}

// This only wraps for a withdrawn vote, which has no weight.
inline fn pull_in(level: Level, center: Level, limit: Limit) -> i16 {
  claim -limit <= result <= limit
  claim if -32_768 <= level - center <= 32_767 {
    result == (Int(level) - center).clamp(-limit, limit)
  }

  max(min(i16.wrap(level -% center), limit), -limit)
}

// Returns the high and the low 12 bits of a distance's square.
inline fn halves_of_square(distance: i16) -> (i16, i16) {
  proved require -4095 <= distance <= 4095
  claim 4096 * result.0 + result.1 == distance * distance
  claim 0 <= result.0 <= 4095 and 0 <= result.1 <= 4095

  scaled = i32(distance *% 4)
  (i16.wrap((scaled * scaled) >> 16), (distance *% distance) & 4095)
}

// This is one instruction to multiply, and one to add.
inline fn add_products(edit sums: [i32; pairs], a: [i16; lanes], b: [i16; lanes]) {
  proved require every k in 0..lanes { 0 <= a[k] <= max_weight and -4095 <= b[k] <= 4095 }
  proved require fits(sums, block_size - lanes, 4095)
  claim sums.sum() == (old sums).sum() + dot(a, b, lanes)
  claim every k in 0..pairs {
    sums[k] == (old sums)[k] + a[2 * k] * b[2 * k] + a[2 * k + 1] * b[2 * k + 1]
  }

  for k in 0..pairs {
    sums[k] = sums[k] +% (i32(a[2 * k]) * i32(b[2 * k]) +% i32(a[2 * k + 1]) * i32(b[2 * k + 1]))
  }
}
