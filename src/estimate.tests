import random

fn equally_weighted(offsets: [Offset], deviation: u16) -> Estimate {
  Estimate.of(offsets, offsets.map(_ => Weight(5000)), deviation)
}

test "the vector sums are the plain ones" (
  prices: List<(Offset, Weight)>,
  center: Offset,
  limit: u8,
) {
  var expected = Sums {}
  for (offset, weight) in prices {
    distance = (Int(offset) - center).clamp(-10 * Int(limit), 10 * Int(limit))
    expected.weight += weight
    expected.distance += weight * distance
    expected.square += weight * distance * distance
  }

  expect pulled_in_sums(prices.map(p => p.0), prices.map(p => p.1), center, 10 * i16(limit))
    == expected
}

test "the sums don't wrap at the largest weights and distances" {
  size = 250_001
  sums =
    pulled_in_sums(List.filled(size, Offset(-1623)), List.filled(size, Weight(10_000)), 1623, 3246)
  weight = size * 10_000
  expect sums == Sums { weight, distance: -3246 * weight, square: 3246 * 3246 * weight }
}

test "a normal distribution's mean and standard deviation are found from a poor start" {
  var rng = random.new(1)
  offsets = List.filled_by(4000, _ => Offset(i16((100.0 + 200.0 * rng.normal()).to_int_clamped())))
  estimate = equally_weighted(offsets, each(0, 135, 1600))
  expect 90 <= estimate.center <= 110 and 190 <= estimate.spread <= 210
}

test "an extreme price pulls no harder for being more extreme" {
  expect equally_weighted([-80, -40, 0, 0, 40, 80, 400], 40)
    == equally_weighted([-80, -40, 0, 0, 40, 80, 1600], 40)
}

test "the center leans toward the heavier price" {
  expect Estimate.of([0, 100], [4000, 6000], 0).center == 60
}

test "equal prices still have a spread" {
  expect equally_weighted([0, 0, 0], 0) == Estimate { center: 0, spread: 44 }
}
