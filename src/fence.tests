import ./money { Amount }

test "the fence reaches 4.5 deviations, but from 1.5 to 3 times the median" {
  (deviation, reach) = each((0, 600), (200, 900), (max_deviation, 1623), (60_000, 1623))
  inside = Fence { median: 20_000, deviation: u16(deviation) }.inside()
  side = each(-1, 1)
  expect inside.has(u16(20_000 + side * reach))
  expect not inside.has(u16(20_000 + side * (reach + 1)))
}

test "the fence ends where the levels do" {
  expect Fence { median: 5, deviation: 0 }.inside() == Span { low: 0, high: 605 }
  expect Fence { median: max_level, deviation: max_deviation }.inside().high == max_level
}

expect levels.level_of(12_825) - levels.level_of(8550) == min_reach
expect levels.level_of(0.03) - levels.level_of(0.01) == max_reach

fn narrowest_believes(median_cents: Int, cents: Int) -> Bool {
  median = levels.level_of(Amount.units(median_cents))
  Fence { median, deviation: 0 }.inside().has(levels.level_of(Amount.units(cents)))
}

// Levels are rounded, so this takes the median through a whole doubling, a little at a time.
test "the narrowest fence takes in a factor of 1.5 from any median, and not 0.2% more" {
  scale = each(1, 1_000_000_007)
  for half in 100_000..200_000 by 7 {
    (low, high) = (2 * half * scale, 3 * half * scale)
    expect narrowest_believes(low, high) and narrowest_believes(high, low)

    beyond = high + high / 500
    expect not narrowest_believes(low, beyond) and not narrowest_believes(beyond, low)
  }
}
