import random
import ./levels { max_level }
import ./fence { max_reach }

type Offset = i16 where -max_reach <= it <= max_reach
type AnyLevel = Level where it <= max_level
type AnyWeight = Weight where 1 <= it <= 10_000

fn votes_of(prices: [(Int, Int)]) -> Votes {
  require prices.all(((level, weight)) => 0 <= level <= max_level and 0 <= weight <= max_weight)

  var made = Votes.new()
  made.reset(prices.size)
  for part in prices.chunks(lanes) {
    var levels = [Level(0); lanes], weights = [Weight(0); lanes]
    for k, (level, weight) in part { (levels[k], weights[k]) = (u16(level), i16(weight)) }
    made.add(u32(made.size), part.size, levels, [0; lanes], weights)
  }

  made
}

fn median_by_sorting(values: [Int]) -> Int { values.sorted()[(values.size - 1) / 2] }

test "the median and the deviation are those that sorting finds" (
  first: AnyLevel,
  rest: List<AnyLevel>,
  squeeze: u8,
) {
  prices = (rest + [first]).map(price => Int(price) >> Int(squeeze & 7))
  median = median_by_sorting(prices)
  deviation = min(median_by_sorting(prices.map(price => (price - median).abs())), max_deviation)
  expect votes_of(prices.map(price => (price, 1))).first_fence()
    == Fence { median: u16(median), deviation: u16(deviation) }
}

test "a count doesn't wrap at 16 bits" {
  size = each(32_768, 65_535, 65_536, 70_001)
  expect votes_of(List.filled(size, (7, 1))).count() == size
}

test "no vote is left over from before a reset" {
  var reused = votes_of(List.filled(each(1, 32, 33, 100), (7, 1)))
  reused.reset(1)
  reused.add(0, 1, [9; lanes], [0; lanes], [5; lanes])
  expect reused.count() == 1 and reused.extent() == Span { low: 9, high: 9 }
  expect reused.pulled_in_sums(7, 10) == Sums { weight: 5, distance: 10, square: 20 }
}

test "enough votes reach the weight that's found for a rank" (weights: List<AnyWeight>, rank: u8) {
  least = votes_of(weights.map(weight => (7, Int(weight)))).weight_to_rank(rank)
  expect weights.count(weight => weight >= least) >= min(Int(rank), weights.size)
}

const middle = 20_000

test "the vector sums are the plain ones" (
  prices: List<(Offset, AnyWeight)>,
  center: Offset,
  limit: u8,
) {
  var expected = Sums {}
  for (offset, weight) in prices {
    distance = (Int(offset) - center).clamp(-10 * Int(limit), 10 * Int(limit))
    expected.weight += weight
    expected.distance += weight * distance
    expected.square += weight * distance * distance
  }

  made = votes_of(prices.map(((offset, weight)) => (middle + Int(offset), Int(weight))))
  expect made.pulled_in_sums(u16(middle + center), 10 * i16(limit)) == expected
}

test "the sums don't wrap at the largest weights and distances" {
  size = 250_001
  sums = votes_of(List.filled(size, (middle - 1623, 10_000))).pulled_in_sums(middle + 1623, 3246)
  weight = size * 10_000
  expect sums == Sums { weight, distance: -3246 * weight, square: 3246 * 3246 * weight }
}

fn equally_weighted(offsets: [Int], deviation: u16) -> Estimate {
  votes_of(offsets.map(offset => (middle + offset, 5000)))
    .estimate(Fence { median: middle, deviation })
}

test "a normal distribution's mean and standard deviation are found from a poor start" {
  var rng = random.new(1)
  offsets = List.filled_by(4000, _ => (100.0 + 200.0 * rng.normal()).to_int_clamped())
  estimate = equally_weighted(offsets, each(0, 135, 1600))
  expect 90 <= estimate.center - middle <= 110 and 190 <= estimate.spread <= 210
}

test "an extreme price pulls no harder for being more extreme" {
  expect equally_weighted([-80, -40, 0, 0, 40, 80, 400], 40)
    == equally_weighted([-80, -40, 0, 0, 40, 80, 1600], 40)
}

test "the center leans toward the heavier price" {
  made = votes_of([(middle, 4000), (middle + 100, 6000)])
  expect made.estimate(Fence { median: middle, deviation: 0 }).center == middle + 60
}

test "the heaviest vote is limited to the next, or to a third of the others, rounded down" {
  (before, after) = each(
    (List<Int>(), List<Int>()),
    ([0, 9000, 0], [0, 9000, 0]),
    ([7, 0, 10_000], [7, 0, 7]),
    ([9000, 10, 9000], [9000, 10, 9000]),
    ([100, 100, 9000, 100, 101], [100, 100, 133, 100, 101]),
    ([134, 100, 100, 100, 101], [133, 100, 100, 100, 101]),
    ([133, 100, 100, 100, 101], [133, 100, 100, 100, 101]),
    (List.filled(70, 7) + [9000], List.filled(70, 7) + [163]),
  )

  var made = votes_of(before.map(weight => (middle, weight)))
  made.limit_heaviest()
  expect made.weights[..made.size].map(weight => Int(weight)) == after
}

test "equal prices still have a spread" {
  expect equally_weighted([0, 0, 0], 0) == Estimate { center: middle, spread: 44 }
}

test "the center is among the prices" (
  first: Offset,
  rest: List<(Offset, AnyWeight)>,
  deviation: u16,
) {
  prices = (rest + [(first, 1)]).map(((offset, weight)) => (middle + Int(offset), Int(weight)))
  center = votes_of(prices).estimate(Fence { median: u16(middle + first), deviation }).center
  expect prices.any(((level, _)) => level <= center) and prices.any(((level, _)) => level >= center)
}
