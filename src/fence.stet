// Decides which prices are too far from the others to be believed. Each price has one vote,
// whatever its weight, so that one fresh joke can't outvote several older honest prices.

import ./levels { Level }

// A price within a factor of 1.5 of the median is always believed, and one beyond 3 never is.
const min_reach = 599
pub const max_reach = 1623

// How many levels a believed price is above the median.
pub type Offset = i16 where -max_reach <= it <= max_reach

// `deviation` is the median distance from the median.
pub data Fence { median: Level, deviation: u16 }

pub fn Fence.around(prices: [Level]) -> Fence {
  require not prices.is_empty()

  median = median_distance(prices, 0)
  Fence { median, deviation: median_distance(prices, median) }
}

// Returns none for a price that's outside the fence.
pub fn Fence.offset_of(self, price: Level) -> Offset? {
  // If prices are normally distributed, this is three standard deviations.
  reach = (Int(@deviation) * 9 / 2).clamp(min_reach, max_reach)
  offset = Int(price) - Int(@median)
  if -reach <= offset <= reach { i16(offset) } else { none }
}

// Returns the least distance from `origin` that at least half of the prices are within. It finds a
// bit at a time, since 16 vector passes take less time than a sort or a selection.
fn median_distance(prices: [Level], origin: Level) -> u16 {
  var distance: u16 = 0
  for bit in reverse 0..16 {
    farther = distance | (u16(1) << bit)
    if 2 * count_nearer(prices, origin, farther) < prices.size { distance = farther }
  }

  distance
}

// A block's count fits in a lane that's as narrow as the prices.
const block_size = 1 << 15

simd fn count_nearer(prices: [Level], origin: Level, distance: u16) -> Int {
  var total = 0
  for block in prices.chunks(block_size) {
    var count: u16 = 0
    for price in block {
      count = count +% u16(max(price, origin) - min(price, origin) < distance)
    }

    total += count
  }

  total
}
