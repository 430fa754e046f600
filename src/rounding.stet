// Rounds a range to figures such as people write in advertisements.

import ./appraisal { PriceRange }
import ./money { Amount }
import ./policy { PriceStep }

// Moves each figure to the nearest multiple of a step, without leaving the prices that were used,
// which are from `lowest` to `highest`. If the price's nearest multiple is outside them, the range
// is left as it is, since one far price would otherwise draw all of it away.
pub fn to_step(range: PriceRange, step: PriceStep, lowest: Amount, highest: Amount) -> PriceRange {
  require 0 < lowest <= range.low <= range.price <= range.high <= highest
  claim lowest <= result.low <= result.price <= result.high <= highest
  claim if lowest.units <= nearest_multiple(range.price, step) <= highest.units {
    is_rounded(range.low, result.low, step, lowest, highest)
      and is_rounded(range.price, result.price, step, lowest, highest)
      and is_rounded(range.high, result.high, step, lowest, highest)
  } else {
    result == range
  }

  // However far off a joke is, it moves my price by at most half a step, and neither end outward
  // by more.
  claim 2 * (result.price.units - range.price.units).abs() <= step.units
  claim 2 * (range.low.units - result.low.units) <= step.units
  claim 2 * (result.high.units - range.high.units) <= step.units

  // These are counted in steps, so that a multiple past the largest amount is never worked out.
  (least, most) = (lowest.units.ceil_div(step.units), highest.units / step.units)
  price = nearest_steps(range.price, step)
  if not least <= price <= most { return range }

  low = max(nearest_steps(range.low, step), least)
  high = min(nearest_steps(range.high, step), most)
  PriceRange {
    low: Amount.units(low * step.units),
    price: Amount.units(price * step.units),
    high: Amount.units(high * step.units),
  }
}

// Whether a figure went to its nearest multiple, if that's within the prices. Either way, it has to
// be a multiple, and have moved by less than a step.
spec fn is_rounded(
  from: Amount,
  to: Amount,
  step: PriceStep,
  lowest: Amount,
  highest: Amount,
) -> Bool {
  nearest = nearest_multiple(from, step)
  (to.units == nearest or not lowest.units <= nearest <= highest.units)
    and to.units % step.units == 0
    and -step.units < to.units - from.units < step.units
}

spec fn nearest_multiple(figure: Amount, step: PriceStep) -> Int {
  (2 * figure.units + step.units) / (2 * step.units) * step.units
}

// A figure that's exactly halfway goes up.
inline fn nearest_steps(figure: Amount, step: PriceStep) -> Int {
  over = figure.units % step.units
  figure.units / step.units + Int(over >= step.units - over)
}
