import random
import /tests/ballots { AnyWeight, middle, votes_of }
import ./fence { max_reach }

type Offset = i16 where -max_reach <= it <= max_reach

test "the vector sums are the plain ones" (
  prices: List<(Offset, AnyWeight)>,
  center: Offset,
  limit: u8,
) {
  var expected = Sums {}
  for (offset, weight) in prices {
    distance = (Int(offset) - center).clamp(-10 * Int(limit), 10 * Int(limit))
    expected.weight += weight
    expected.distance += weight * distance
    expected.square += weight * distance * distance
  }

  made = votes_of(prices.map(((offset, weight)) => (middle + Int(offset), Int(weight))))
  expect pulled_in(made, u16(middle + center), 10 * i16(limit)) == expected
}

test "the sums don't wrap at the largest weights and distances" {
  size = 250_001
  sums = pulled_in(votes_of(List.filled(size, (middle - 1623, 10_000))), middle + 1623, 3246)
  weight = size * 10_000
  expect sums == Sums { weight, distance: -3246 * weight, square: 3246 * 3246 * weight }
}

fn equally_weighted(offsets: [Int], deviation: u16) -> Estimate {
  made = votes_of(offsets.map(offset => (middle + offset, 5000)))
  estimate_of(made, Fence { median: middle, deviation })
}

test "a normal distribution's mean and standard deviation are found from a poor start" {
  var rng = random.new(1)
  offsets = List.filled_by(4000, _ => (100.0 + 200.0 * rng.normal()).to_int_clamped())
  estimate = equally_weighted(offsets, each(0, 135, 1600))
  expect 90 <= estimate.center - middle <= 110 and 190 <= estimate.spread <= 210
}

test "an extreme price pulls no harder for being more extreme" {
  expect equally_weighted([-80, -40, 0, 0, 40, 80, 400], 40)
    == equally_weighted([-80, -40, 0, 0, 40, 80, 1600], 40)
}

test "the center leans toward the heavier price" {
  made = votes_of([(middle, 4000), (middle + 100, 6000)])
  expect estimate_of(made, Fence { median: middle, deviation: 0 }).center == middle + 60
}

test "equal prices still have a spread" {
  expect equally_weighted([0, 0, 0], 0) == Estimate { center: middle, spread: 44 }
}

test "the center is among the prices" (
  first: Offset,
  rest: List<(Offset, AnyWeight)>,
  deviation: u16,
) {
  prices = (rest + [(first, 1)]).map(((offset, weight)) => (middle + Int(offset), Int(weight)))
  center = estimate_of(votes_of(prices), Fence { median: u16(middle + first), deviation }).center
  expect prices.any(((level, _)) => level <= center) and prices.any(((level, _)) => level >= center)
}
