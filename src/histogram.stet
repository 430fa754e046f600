// Running totals of votes by level, which give any count or sum in a few steps.

import ./estimate { Limit, Sums }
import ./fence { Span, max_deviation, max_drift }
import ./levels { Level }
import ./votes { Votes, absent }

// This covers every span that's asked about, for a median within `max_drift` of the origin.
const radius = max_deviation + max_drift + 1

// The sums fit in an Int for this many votes, as a weight has 14 bits and a distance has 12.
pub const max_votes = 1 << 23

// `distance` and `square` are weighted, and measured from the origin.
data Totals {
  ordinary: u32 = 0,
  votes: u32 = 0,
  weight: Int = 0,
  distance: Int = 0,
  square: Int = 0,
}

// `below[radius + n]` covers the votes that are less than n levels above `origin`. A vote that's
// beyond the radius counts as if it were at its edge.
pub type Histogram { origin: Level, below: List<Totals> }

pub fn Histogram.new(votes: Votes, origin: Level) -> Histogram {
  require votes.size <= max_votes

  var below = List.filled(2 * radius + 2, Totals {})
  for at in 0..votes.size {
    level = votes.levels[at]
    edit bin = below[(Int(level) - origin).clamp(-radius, radius) + radius + 1]
    bin.ordinary += u32(votes.ordinary[at] != absent)
    bin.votes += u32(level != absent)
    bin.weight += votes.weights[at]
  }

  var sum = Totals {}
  for at, edit bin in below {
    distance = at - 1 - radius
    sum = Totals {
      ordinary: sum.ordinary + bin.ordinary,
      votes: sum.votes + bin.votes,
      weight: sum.weight + bin.weight,
      distance: sum.distance + bin.weight * distance,
      square: sum.square + bin.weight * distance * distance,
    }

    bin = sum
  }

  Histogram { origin, below }
}

// Covers the levels from `low` up to `end`. Each has to be within the radius, or past every vote.
inline fn Histogram.between(self, low: Int, end: Int) -> Totals {
  first = @below[(low - @origin).clamp(-radius, radius + 1) + radius]
  last = @below[(end - @origin).clamp(-radius, radius + 1) + radius]
  Totals {
    ordinary: last.ordinary - first.ordinary,
    votes: last.votes - first.votes,
    weight: last.weight - first.weight,
    distance: last.distance - first.distance,
    square: last.square - first.square,
  }
}

pub inline fn Histogram.count_ordinary(self, span: Span) -> Int {
  @between(span.low, Int(span.high) + 1).ordinary
}

pub inline fn Histogram.count(self, span: Span) -> Int {
  @between(span.low, Int(span.high) + 1).votes
}

// Adds up the votes in `inside`, which has to include `center`.
pub inline fn Histogram.pulled_in_sums(self, inside: Span, center: Level, limit: Limit) -> Sums {
  low = max(Int(center) - limit, inside.low)
  end = min(Int(center) + limit, inside.high) + 1
  under = @between(inside.low, low).weight
  over = @between(end, Int(inside.high) + 1).weight
  near = @between(low, end)
  shift = Int(center) - @origin
  Sums {
    weight: under + near.weight + over,
    distance: near.distance - shift * near.weight + limit * (over - under),
    square: near.square
      - 2 * shift * near.distance
      + shift * shift * near.weight
      + Int(limit) * limit * (over + under),
  }
}
