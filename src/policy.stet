// The choices that a site can make for itself.

import ./money { Amount }

pub type Positive = Int where it >= 1
pub type PriceStep = Amount where it > 0

pub data Policy {
  min_sellers: Positive = 5,      // A range needs this many different sellers.
  fresh_days: Size = 30,          // Older listings are used only when the search is broadened.
  max_age_days: Size = 90,        // Older listings are stale, and are never used.
  half_life_days: Positive = 30,  // A listing's weight halves in this time.
  price_step: PriceStep? = none,  // A range is rounded to this much of the market's currency.
}

// Returns the percentage of its weight that a listing still has. That's never 0, since a listing
// that's counted has to count for something.
pub fn Policy.freshness(self, age_days: Size) -> u8 {
  claim 1 <= result <= 100

  percent = 100.0 * (-F64(age_days) / F64(@half_life_days)).exp2()
  u8(percent.round().to_int_clamped(1, 100))
}

expect Policy {}.freshness(0) == 100
expect Policy {}.freshness(30) == 50
expect Policy { half_life_days: 10 }.freshness(5) == 71
expect Policy {}.freshness(3_000_000) == 1
