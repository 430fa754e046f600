// Works out a range from the votes that a fence believes.

import ./appraisal { PriceRange }
import ./estimate { Estimate }
import ./fence { Fence, Span, max_reach }
import ./levels
import ./money { Amount }
import ./policy { PriceStep }
import ./rounding
import ./shelf { Shelf, Variant }
import ./sums
import ./vectors { each_where }
import ./votes { Votes }

// Every vote has to be inside the fence, and there has to be one.
pub simd fn range_of(
  shelf: Shelf,
  mine: Variant,
  votes: Votes,
  fence: Fence,
  price_step: PriceStep?,
) -> PriceRange {
  proved require shelf.has_priced(votes, mine)
  proved require votes.is_balanced()
  proved require votes.are_near(fence.median, max_reach) and votes.surround(fence.median)
  claim result.low <= result.price <= result.high
  claim any at in 0..votes.size {
    votes.weights[at] > 0 and shelf.price(votes.rows[at], mine) <= result.low
  }

  claim any at in 0..votes.size {
    votes.weights[at] > 0 and shelf.price(votes.rows[at], mine) >= result.high
  }

  // Levels rise with prices, so only the votes at the first and last levels need a closer look.
  extent = votes.extent()
  each_extreme(votes, extent, row => shelf.offers.prefetch(row))
  estimate = sums.estimate_of(votes, fence)

  var lowest = Amount.units(Int.max_value()), highest = Amount(0)
  each_extreme(votes, extent, row => {
    invariant highest == 0
      or (has_price(shelf, mine, votes, lowest) and has_price(shelf, mine, votes, highest))
    invariant highest > 0 or (highest == 0 and lowest.units == Int.max_value())

    price = shelf.adjusted_price(row, mine)
    (lowest, highest) = (min(lowest, price), max(highest, price))
  })

  range = range_around(estimate, lowest, highest)
  if price_step is some(step) { rounding.to_step(range, step, lowest, highest) } else { range }
}

pub spec fn has_price(shelf: Shelf, mine: Variant, votes: Votes, price: Amount) -> Bool {
  any at in 0..votes.size {
    votes.weights[at] > 0 and shelf.price(votes.rows[at], mine) == price
  }
}

inline fn each_extreme(votes: Votes, extent: Span, visit: fn(u32)) {
  each_where(
    votes.levels,
    0,
    votes.size,
    level => (level == extent.low) | (level == extent.high),
    at => visit(votes.rows[at]),
  )
}

pub fn range_around(estimate: Estimate, lowest: Amount, highest: Amount) -> PriceRange {
  require lowest <= highest
  claim lowest <= result.low <= result.price <= result.high <= highest

  level = Int(estimate.center)
  price = levels.price_near(level, lowest, highest)
  PriceRange {
    low: levels.price_near(level - estimate.spread, lowest, price),
    price,
    high: levels.price_near(level + estimate.spread, price, highest),
  }
}
