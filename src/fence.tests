test "the fence reaches 4.5 deviations, but from 1.5 to 3 times the median" {
  (deviation, reach) = each((0, 599), (200, 900), (max_deviation, 1623), (60_000, 1623))
  inside = Fence { median: 20_000, deviation: u16(deviation) }.inside()
  side = each(-1, 1)
  expect inside.has(u16(20_000 + side * reach))
  expect not inside.has(u16(20_000 + side * (reach + 1)))
}

test "the fence ends where the levels do" {
  expect Fence { median: 5, deviation: 0 }.inside() == Span { low: 0, high: 604 }
  expect Fence { median: max_level, deviation: max_deviation }.inside().high == max_level
}

expect levels.level_of(0.03) - levels.level_of(0.02) == min_reach
expect levels.level_of(0.03) - levels.level_of(0.01) == max_reach
