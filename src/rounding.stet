// Rounds a range to figures such as people write in advertisements.

import ./appraisal { PriceRange }
import ./money { Amount }
import ./policy { PriceStep }

// Moves each figure to the nearest multiple of a step, without leaving the prices that were used,
// which are from `lowest` to `highest`. If the only multiples there are more than half a step from
// the range, it's left as it is, since one far price would otherwise draw all of it away.
pub fn to_step(range: PriceRange, step: PriceStep, lowest: Amount, highest: Amount) -> PriceRange {
  require 0 < lowest <= range.low <= range.price <= range.high <= highest
  claim lowest <= result.low <= result.price <= result.high <= highest

  // These are counted in steps, so that a multiple past the largest amount is never worked out.
  low = max(nearest_steps(range.low, step), lowest.units.ceil_div(step.units))
  high = min(nearest_steps(range.high, step), highest.units / step.units)
  if low > high { return range }

  price = nearest_steps(range.price, step).clamp(low, high)
  PriceRange {
    low: Amount.units(low * step.units),
    price: Amount.units(price * step.units),
    high: Amount.units(high * step.units),
  }
}

// A figure that's exactly halfway goes up.
inline fn nearest_steps(figure: Amount, step: PriceStep) -> Int {
  over = figure.units % step.units
  figure.units / step.units + Int(over >= step.units - over)
}
