// Prices on a logarithmic scale, where half a price is as far away as double. Any Amount fits in
// 16 bits there, so a vector holds 16 of them, and their sums are exact in any order.

import ./money { Amount }

// Prices one level apart differ by 0.07%.
pub type Level = u16

pub const per_doubling = 1024
pub const max_level = 63 * per_doubling

pub fn level_of(price: Amount) -> Level {
  require price > 0
  claim result <= max_level

  level = (F64(price.units).log2() * F64(per_doubling)).round()
  u16(level.to_int(0, max_level) else panic("an Amount has at most 63 bits"))
}

// Returns the price in `lowest..=highest` that's nearest to a level. It's first rounded to three
// significant digits, which is as many as a level determines.
pub fn price_near(level: Int, lowest: Amount, highest: Amount) -> Amount {
  require lowest <= highest
  claim lowest <= result <= highest

  cents = (F64(level) / F64(per_doubling)).exp2()
  decade = (level * decades_per_level) >> 40
  step = steps[decade.clamp(2, steps.size + 1) - 2]
  Amount.units(((cents / step).round() * step).to_int_clamped(lowest.units, highest.units))
}

// The base-10 logarithm of one level, with 40 bits after the point.
const decades_per_level = 323_228_497

// A price that needs a larger step is too large for an Amount, however it's rounded.
const steps: List<F64> = List.filled_by(18, digits => F64(Int(10).pow(digits)))

// The plain count of the levels from `low` to `high`.
pub spec fn tally(levels: [Level], low: Int, high: Int) -> Int {
  levels.count(level => low <= level <= high)
}

// Whether a level is the middle one of those up to `max_level`, or the lower of the middle two.
pub spec fn is_median(levels: [Level], median: Int) -> Bool {
  2 * tally(levels, 0, median - 1) < tally(levels, 0, max_level) <= 2 * tally(levels, 0, median)
}
