// Finds the weighted center and spread of prices, by Huber's method. Each round pulls the farthest
// prices in to 1.5 spreads from the center, and takes the mean and standard deviation again.

import ./fence { Offset, max_reach }

// How much a price counts, in ten-thousandths.
pub type Weight = i16 where 1 <= it <= 10_000

// Both are in levels, and the center is measured from the median.
pub data Estimate { center: Offset, spread: Size }

// This is 3%. Without it, a majority that asks one round price would leave no room for a range.
const min_spread = 44

// Most estimates settle within ten rounds, but rounding can leave one flipping between neighbors.
const max_rounds = 50

// The search starts from the median, and from `deviation`, the median distance from it.
pub fn Estimate.of(offsets: [Offset], weights: [Weight], deviation: u16) -> Estimate {
  require offsets.size == weights.size, not offsets.is_empty()

  // The last step limits a suggestion to the prices that were used, which mustn't hide a bad
  // center.
  tested claim offsets.any(x => x <= result.center) and offsets.any(x => x >= result.center)

  var estimate = Estimate { center: 0, spread: max(Int(deviation) * 3 / 2, min_spread) }
  for _ in 0..max_rounds {
    next = estimate.refined(offsets, weights)
    if next == estimate { break }
    estimate = next
  }

  estimate
}

fn Estimate.refined(self, offsets: [Offset], weights: [Weight]) -> Estimate {
  require offsets.size == weights.size, not offsets.is_empty()

  limit = i16(min(@spread * 3 / 2, 2 * max_reach))  // No two offsets are farther apart than that.
  sums = pulled_in_sums(offsets, weights, @center, limit)
  shift = sums.distance.div_round(sums.weight, :half_up) else panic("weights are positive")

  // Pulling in the tails of a normal distribution shrinks its standard deviation by this factor.
  spread = 1.134 * (F64(sums.square) / F64(sums.weight)).sqrt()
  whole_spread = spread.round().to_int() else panic("distances are small")
  Estimate { center: i16(@center + shift), spread: max(whole_spread, min_spread) }
}

// The total weight, and the weighted totals of the signed distances and of their squares.
data Sums { weight: i128 = 0, distance: i128 = 0, square: i128 = 0 }

// A block's sums can't overflow their lanes, since a weight has 14 bits and a distance has 12.
const block_size = 1 << 16

simd fn pulled_in_sums(offsets: [Offset], weights: [Weight], center: Offset, limit: i16) -> Sums {
  require offsets.size == weights.size, limit >= 0

  var sums = Sums {}
  for start in 0..offsets.size by block_size {
    var weight: i32 = 0, distance = 0, square = 0
    for at in start..min(start + block_size, offsets.size) {
      pulled_in = max(min(offsets[at] - center, limit), -limit)
      weighted = i32(weights[at]) * i32(pulled_in)
      weight = weight +% i32(weights[at])
      distance = distance +% Int(weighted)
      square = square +% (Int(weighted) * Int(pulled_in))
    }

    sums.weight += weight
    sums.distance += distance
    sums.square += square
  }

  sums
}
