import /tests/ballots { AnyWeight }
import ./fence { Fence }
import ./sums
import ./vectors { lanes }

const origin = 20_000

test "a histogram's counts and sums are those of its votes" (
  prices: List<(i16, AnyWeight, Bool)>,
  deviation: u8,
  center: i16,
  limit: Limit,
) {
  var all = Votes.new()
  all.reset(prices.size)
  for (offset, weight, is_doubtful) in prices {
    level = u16(origin + Int(offset) % 3000)
    all.add(0, 1, [level; lanes], [u16(is_doubtful); lanes], [weight; lanes])
  }

  totals = Histogram.new(all, origin)
  inside = Fence {
    median: u16(origin + each(1 - max_drift, 0, max_drift - 1)),
    deviation: 2 * u16(deviation),
  }.inside()

  expect totals.count_ordinary(inside) == all.count_ordinary(inside)
  expect totals.count(fence.every_level) == prices.size
  expect totals.count(inside) == all.keep_only(inside)

  level = u16((origin + Int(center) % 2000).clamp(inside.low, inside.high))
  expect totals.pulled_in_sums(inside, level, limit) == sums.pulled_in(all, level, limit)
}
