// Rounds a range to figures such as people write in advertisements.

import ./appraisal { PriceRange }
import ./money { Amount }
import ./policy { PriceStep }

// Moves each figure to the nearest multiple of a step, without leaving the prices that were used,
// which are from `lowest` to `highest`. If the only multiples there are more than half a step from
// the range, it's left as it is, since one far price would otherwise draw all of it away.
pub fn to_step(range: PriceRange, step: PriceStep, lowest: Amount, highest: Amount) -> PriceRange {
  require 0 < lowest <= range.low <= range.price <= range.high <= highest
  claim lowest <= result.low <= result.price <= result.high <= highest
  claim is_rounded(range.low, result.low, step, lowest, highest)
  claim is_rounded(range.price, result.price, step, lowest, highest)
  claim is_rounded(range.high, result.high, step, lowest, highest)
  claim result == range
    or every figure in [result.low, result.price, result.high] { figure.units % step.units == 0 }

  // However far off a joke is, it moves my price by at most half a step, and neither end outward
  // by more.
  claim 2 * (result.price.units - range.price.units).abs() <= step.units
  claim 2 * (range.low.units - result.low.units) <= step.units
  claim 2 * (result.high.units - range.high.units) <= step.units

  // These are counted in steps, so that a multiple past the largest amount is never worked out.
  low = max(nearest_steps(range.low, step), lowest.units.ceil_div(step.units))
  high = min(nearest_steps(range.high, step), highest.units / step.units)
  if low > high { return range }

  price = nearest_steps(range.price, step).clamp(low, high)
  PriceRange {
    low: Amount.units(low * step.units),
    price: Amount.units(price * step.units),
    high: Amount.units(high * step.units),
  }
}

// Whether a figure went to its nearest multiple, if that's within the prices. Either way, it has to
// have moved by less than a step.
spec fn is_rounded(
  from: Amount,
  to: Amount,
  step: PriceStep,
  lowest: Amount,
  highest: Amount,
) -> Bool {
  nearest = (2 * from.units + step.units) / (2 * step.units) * step.units
  (to.units == nearest or not lowest.units <= nearest <= highest.units)
    and -step.units < to.units - from.units < step.units
}

// A figure that's exactly halfway goes up.
inline fn nearest_steps(figure: Amount, step: PriceStep) -> Int {
  over = figure.units % step.units
  figure.units / step.units + Int(over >= step.units - over)
}
