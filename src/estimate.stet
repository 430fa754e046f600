// Finds the weighted center and spread of prices, by Huber's method. Each round pulls the farthest
// prices in to 1.5 spreads from the center, and takes the mean and standard deviation again.

import ./fence { Fence, Span, max_reach }
import ./levels { Level }

// Both are in levels.
pub data Estimate { center: Level, spread: Size }

// The total weight, and the weighted totals of the signed distances and of their squares.
pub data Sums { weight: Int = 0, distance: Int = 0, square: i128 = 0 }

// Whether the mean distance from `center` leads to a level within `bounds`.
pub spec fn Sums.lead_within(self, center: Level, bounds: Span) -> Bool {
  (bounds.low - center) * @weight <= @distance <= (bounds.high - center) * @weight
}

// How far a price may be from the center before it's pulled in. No two believed prices are farther
// apart than the largest.
pub type Limit = i16 where 0 <= it <= 2 * max_reach

// This is 3%. Without it, a majority that asks one round price would leave no room for a range.
const min_spread = 44

// Most estimates settle within ten rounds, but rounding can leave one flipping between neighbors.
const max_rounds = 50

// `pulled_in_sums` adds up the believed prices' distances from a center, each within a limit. If
// those never lead out of `bounds`, the estimate stays there.
pub inline fn Estimate.of(
  fence: Fence,
  pulled_in_sums: fn(Level, Limit) -> Sums,
  bounds: ProofOnly<Span> = no_bounds(),
) -> Estimate {
  proved require every center in bounds.low..=bounds.high {
    every limit: Limit {
      if pulled_in_sums(center, limit) returns sums { sums.lead_within(center, bounds) }
    }
  }

  spec starts_within = bounds.low <= fence.median <= bounds.high
  claim if starts_within { bounds.low <= result.center <= bounds.high }

  var estimate = Estimate {
    center: fence.median,
    spread: max(Int(fence.deviation) * 3 / 2, min_spread),
  }

  var previous = estimate
  for rounds_left in reverse 0..max_rounds {
    invariant if starts_within { bounds.low <= estimate.center <= bounds.high }

    limit = i16(min(estimate.spread * 3 / 2, 2 * max_reach))
    next = estimate.refined(pulled_in_sums(estimate.center, limit))
    if next == estimate { break }

    // The remaining rounds would only flip between these two.
    if next == previous {
      return if rounds_left % 2 == 0 { next } else { estimate }
    }

    (previous, estimate) = (estimate, next)
  }

  estimate
}

// No level is within these, so they ask and promise nothing.
fn no_bounds() -> ProofOnly<Span> { proof_only(Span { low: 1, high: 0 }) }

inline fn Estimate.refined(self, sums: Sums) -> Estimate {
  require sums.weight > 0
  claim every bounds: Span {
    if sums.lead_within(@center, bounds) { bounds.low <= result.center <= bounds.high }
  }

  // This is the mean distance, with halves rounded away from zero.
  size = (2 * sums.distance.abs() + sums.weight) / (2 * sums.weight)
  shift = if sums.distance < 0 { -size } else { size }

  // An Int is much quicker to convert, and holds the sum for any fewer than 87 million prices.
  square = if Int.of(sums.square) is some(small) { F64(small) } else { F64(sums.square) }

  // Pulling in the tails of a normal distribution shrinks its standard deviation by this factor.
  spread = 1.134 * (square / F64(sums.weight)).sqrt()
  whole_spread = spread.round().to_int() else panic("distances are small")
  Estimate { center: u16(@center + shift), spread: max(whole_spread, min_spread) }
}
