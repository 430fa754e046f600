import /tests/ballots { votes_of }

type AnyLevel = Level where it <= max_level

fn median_by_sorting(values: [Int]) -> Int { values.sorted()[(values.size - 1) / 2] }

test "the median and the deviation are those that sorting finds" (
  first: AnyLevel,
  rest: List<AnyLevel>,
  squeeze: u8,
) {
  prices = (rest + [first]).map(price => Int(price) >> Int(squeeze & 7))
  median = median_by_sorting(prices)
  deviation = min(median_by_sorting(prices.map(price => (price - median).abs())), max_deviation)
  expect first_fence(votes_of(prices.map(price => (price, 1))))
    == Fence { median: u16(median), deviation: u16(deviation) }
}
