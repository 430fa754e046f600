// Decides which prices are too far from the others to be believed. Each price has one vote,
// whatever its weight, so that one fresh joke can't outvote several older honest prices.

import ./levels { Level, is_median, max_level, tally }

// A price within a factor of 1.5 of the median is always believed. That's 599.002 levels, so once
// the two are rounded, they can be 600 apart. The longest reach is a factor of 3.
const min_reach = 600
pub const max_reach = 1623

// A larger deviation would change nothing. By this one, both the fence's reach and the limit of an
// estimate's first round are as large as they get.
pub const max_deviation = 2047

// `deviation` is the median distance from the median, up to `max_deviation`.
pub data Fence { median: Level, deviation: u16 }

// The levels from `low` to `high`, and both of those.
pub data Span { low: Level, high: Level }

pub const every_level = Span { low: 0, high: max_level }

pub inline fn Span.around(center: Level, distance: Int) -> Span {
  Span { low: u16(max(center - distance, 0)), high: u16(min(center + distance, max_level)) }
}

pub inline fn Span.has(self, level: Level) -> Bool { level -% @low <= @high -% @low }

// Places the fence among `total` prices, given a way to count those in a span. It finds a bit at a
// time, since that many vector passes take less time than a sort or a selection.
pub inline fn Fence.around(
  prices: ProofOnly<List<Level>>,
  total: Size,
  count: fn(Span) -> Int,
) -> Fence {
  require total > 0
  proved require total == tally(prices, 0, max_level)
  proved require every high in u16(0)..65_535 {
    if count(Span { low: 0, high }) returns found { found == tally(prices, 0, high) }
  }

  claim is_median(prices, result.median)

  var median: u16 = 0
  for bit in reverse 0..16 {
    invariant median % (1 << bit) == 0 and median + (1 << bit) <= 65_536
    invariant 2 * tally(prices, 0, median - 1)
      < total
      <= 2 * tally(prices, 0, median + (1 << bit) - 1)

    below = Span { low: 0, high: median | ((u16(1) << bit) - 1) }
    prove below.high == median + (1 << bit) - 1
    prove (median | (u16(1) << bit)) == median + (1 << bit)
    median |= u16(2 * count(below) < total) << bit
  }

  var deviation: u16 = 0
  for bit in reverse 0..max_deviation.bit_width() {
    near = Span.around(median, deviation | ((u16(1) << bit) - 1))
    deviation |= u16(2 * count(near) < total) << bit
  }

  Fence { median, deviation }
}

// How far `moved` looks for the median.
pub const max_drift = 64

// Places the fence again after a few prices have changed, by stepping from where it was. Returns
// none if no price is left, or if the median has moved too far.
pub inline fn Fence.moved(self, count: fn(Span) -> Int) -> Fence? {
  total = count(every_level)
  if total == 0 { return none }

  near = Span.around(@median, max_drift)
  median = least_where(@median, near, high => 2 * count(Span { low: 0, high }) >= total)
  if (Int(median) - @median).abs() == max_drift { return none }

  allowed = Span { low: 0, high: max_deviation }
  deviation =
    least_where(@deviation, allowed, distance => 2 * count(Span.around(median, distance)) >= total)
  Fence { median, deviation }
}

// Returns the least number in a span that's enough, or its last if none is.
inline fn least_where(guess: u16, span: Span, is_enough: fn(u16) -> Bool) -> u16 {
  var number = guess
  while number < span.high and not is_enough(number) { number += 1 }
  if number > guess { return number }
  while number > span.low and is_enough(number - 1) { number -= 1 }
  number
}

// Returns the levels that are believed.
pub inline fn Fence.inside(self) -> Span {
  // If prices are normally distributed, this is three standard deviations.
  Span.around(@median, (Int(@deviation) * 9 / 2).clamp(min_reach, max_reach))
}

// Only ordinary prices place the first fence, so doubtful ones can't vouch for each other. If it's
// disputed, all have their say in a second, so a few ordinary jokes can't outvote many honest
// 9,999s. `F` is a Fence, or something that's kept for one.
pub type Ruling<F> =
  | undisputed(first: F)
  | upheld(first: F, second: F)
  | overruled(first: F, second: F)

// A second fence, with the number of prices that it believes, and how many of those are ordinary.
pub data Rival { fence: Fence, believed: Int, ordinary: Int }

// Decides which fence stands, given that the first believes `believed` of the `judged` prices.
// Returns none only if a second is needed and `place_second` has none.
pub inline fn settle(
  first: Fence,
  believed: Int,
  judged: Int,
  min_sellers: Int,
  place_second: fn() -> Rival?,
) -> Ruling<Fence>? {
  if 2 * believed >= judged { return :undisputed(first) }

  second = try place_second()
  if 2 * second.believed > judged and second.ordinary >= min_sellers {
    :overruled(first, second.fence)
  } else {
    :upheld(first, second.fence)
  }
}

pub inline fn Ruling.standing(self) -> read F {
  match self {
    :undisputed(first) | :upheld(first, _) => first
    :overruled(_, second) => second
  }
}

pub inline fn Ruling.first(self) -> read F {
  match self {
    :undisputed(first) | :upheld(first, _) | :overruled(first, _) => first
  }
}

pub inline fn Ruling.second(self) -> read F? {
  match self {
    :undisputed(_) => none
    :upheld(_, second) | :overruled(_, second) => second
  }
}

pub inline fn Ruling.map<F, G>(self, f: fn(F) -> G) -> Ruling<G> {
  match self {
    :undisputed(first) => :undisputed(f(first))
    :upheld(first, second) => :upheld(f(first), f(second))
    :overruled(first, second) => :overruled(f(first), f(second))
  }
}
