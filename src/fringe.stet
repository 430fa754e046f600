// The cheapest and dearest of a search's votes, in order of price. A step has to stay within the
// exact prices that a region uses, and this finds those without reading every vote for each region.

import ./fence { Fence, Span, every_level, max_drift, max_reach }
import ./histogram { Histogram }
import ./levels { Level }
import ./money { Amount }
import ./ranges { has_price }
import ./shelf { Shelf, Variant }
import ./vectors { each_where }
import ./votes { Votes }

pub data Priced { row: u32, level: Level, price: Amount }

// It has every vote that isn't strictly inside `core`, if a moved fence might believe it.
pub type Fringe { core: Span, pub readonly by_price: List<Priced> }

// Whether these are votes that haven't been withdrawn, at their adjusted prices.
pub spec fn Fringe.is_of(self, shelf: Shelf, mine: Variant, votes: Votes) -> Bool {
  are_cast(@by_price, shelf, mine, votes)
}

spec fn are_cast(all: [Priced], shelf: Shelf, mine: Variant, votes: Votes) -> Bool {
  every one in all {
    votes.live_rows(votes.size).has(one.row) and one.price == shelf.price(one.row, mine)
  }
}

// Each side has one in this many of the believed votes, and at least `min_side`. A region's fence
// and its own sellers seldom rule out all of those.
const votes_per_side = 128
const min_side = 16

pub simd fn Fringe.new(
  shelf: Shelf,
  mine: Variant,
  votes: Votes,
  fence: Fence,
  histogram: Histogram,
) -> Fringe {
  claim result.is_of(shelf, mine, votes)

  inside = fence.inside()
  side = max(histogram.count(inside) / votes_per_side, min_side)
  var core = inside
  while core.low < fence.median and histogram.count(Span { ..inside, high: core.low }) < side {
    core.low += 1
  }

  while core.high > fence.median and histogram.count(Span { ..inside, low: core.high }) < side {
    core.high -= 1
  }

  var by_price = List<Priced>()
  each_in_fringe(votes, core, Span.around(fence.median, max_reach + max_drift), at => {
    invariant are_cast(by_price, shelf, mine, votes)

    row = votes.rows[at]
    by_price.push(Priced { row, level: votes.levels[at], price: shelf.adjusted_price(row, mine) })
  })

  by_price.sort_by_int(one => one.price.units)
  Fringe { core, by_price }
}

// Returns the votes that a fence believes, with the cheapest first.
pub fn Fringe.believed(self, inside: Span) -> [Priced] {
  claim every one in result { @by_price.has(one) }

  rest = @by_price[@by_price.partition_point(one => one.level < inside.low)..]
  rest[..rest.partition_point(one => one.level <= inside.high)]
}

// Returns a region's lowest and highest prices, given those that it keeps of the fringe, and the
// votes that it adds. Returns none if either might be in the core.
pub simd fn Fringe.extremes(
  self,
  shelf: Shelf,
  mine: Variant,
  cheapest: Amount,
  dearest: Amount,
  added: Votes,
) -> (Amount, Amount)? {
  claim if result is some((lowest, highest)) {
    (lowest == cheapest or has_price(shelf, mine, added, lowest))
      and (highest == dearest or has_price(shelf, mine, added, highest))
  }

  var lowest = cheapest, highest = dearest
  each_in_fringe(added, @core, every_level, at => {
    invariant lowest == cheapest or has_price(shelf, mine, added, lowest)
    invariant highest == dearest or has_price(shelf, mine, added, highest)

    price = shelf.adjusted_price(added.rows[at], mine)
    (lowest, highest) = (min(lowest, price), max(highest, price))
  })

  if levels.level_of(lowest) > @core.low or levels.level_of(highest) < @core.high { return none }
  (lowest, highest)
}

inline fn each_in_fringe(votes: Votes, core: Span, within: Span, visit: fn(Int)) {
  each_where(
    votes.levels,
    0,
    votes.size,
    level => within.has(level) & ((level <= core.low) | (level >= core.high)),
    visit,
  )
}
