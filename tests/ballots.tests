// Votes that are made directly from levels and weights.

import /src/levels { Level, max_level }
import /src/vectors { lanes }
import /src/votes { Votes, Weight, max_weight }

pub type AnyWeight = Weight where 1 <= it <= 10_000

// A level that's far from both ends of the scale.
pub const middle = 20_000

pub fn votes_of(prices: [(Int, Int)]) -> Votes {
  require prices.all(((level, weight)) => 0 <= level <= max_level and 0 <= weight <= max_weight)

  var made = Votes.new()
  made.reset(prices.size)
  for part in prices.chunks(lanes) {
    var levels = [Level(0); lanes], weights = [Weight(0); lanes]
    for k, (level, weight) in part { (levels[k], weights[k]) = (u16(level), i16(weight)) }
    made.add(u32(made.size), part.size, levels, [0; lanes], weights)
  }

  made
}
