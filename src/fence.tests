fn lower_median(values: [Int]) -> Int { values.sorted()[(values.size - 1) / 2] }

test "the median and the deviation are those that sorting finds" (first: Level, rest: List<Level>) {
  prices = rest + [first]
  median = lower_median(prices.map(price => Int(price)))
  fence = Fence.around(prices)
  expect fence.median == median
  expect fence.deviation == lower_median(prices.map(price => (Int(price) - median).abs()))
}

test "a count doesn't wrap at 16 bits" {
  size = each(32_768, 65_535, 65_536, 70_001)
  expect count_nearer(List.filled(size, u16(7)), 0, 8) == size
}

test "the fence reaches 4.5 deviations, but from 1.5 to 3 times the median" {
  (deviation, reach) = each((0, 599), (200, 900), (60_000, 1623))
  fence = Fence { median: 20_000, deviation: u16(deviation) }
  side = each(-1, 1)
  expect fence.offset_of(u16(20_000 + side * reach)) == i16(side * reach)
  expect fence.offset_of(u16(20_000 + side * (reach + 1))) is none
}

expect levels.level_of(0.03) - levels.level_of(0.02) == min_reach
expect levels.level_of(0.03) - levels.level_of(0.01) == max_reach
