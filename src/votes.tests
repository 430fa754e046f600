import /tests/ballots { AnyWeight, middle, votes_of }
import ./estimate { Sums }
import ./sums

test "a count doesn't wrap at 16 bits" {
  size = each(32_768, 65_535, 65_536, 70_001)
  expect votes_of(List.filled(size, (7, 1))).count() == size
}

test "no vote is left over from before a reset" {
  var reused = votes_of(List.filled(each(1, 32, 33, 100), (7, 1)))
  reused.reset(1)
  reused.add(0, 1, [9; lanes], [0; lanes], [5; lanes])
  expect reused.count() == 1 and reused.extent() == Span { low: 9, high: 9 }
  expect sums.pulled_in(reused, 7, 10) == Sums { weight: 5, distance: 10, square: 20 }
}

test "enough votes reach the weight that's found for a rank" (weights: List<AnyWeight>, rank: u8) {
  least = votes_of(weights.map(weight => (7, Int(weight)))).weight_to_rank(rank)
  expect weights.count(weight => weight >= least) >= min(Int(rank), weights.size)
}

test "the heaviest vote is limited to the next, or to a third of the others, rounded down" {
  (before, after) = each(
    (List<Int>(), List<Int>()),
    ([0, 9000, 0], [0, 9000, 0]),
    ([7, 0, 10_000], [7, 0, 7]),
    ([9000, 10, 9000], [9000, 10, 9000]),
    ([100, 100, 9000, 100, 101], [100, 100, 133, 100, 101]),
    ([134, 100, 100, 100, 101], [133, 100, 100, 100, 101]),
    ([133, 100, 100, 100, 101], [133, 100, 100, 100, 101]),
    (List.filled(70, 7) + [9000], List.filled(70, 7) + [163]),
  )

  var made = votes_of(before.map(weight => (middle, weight)))
  made.limit_heaviest()
  expect made.weights[..made.size].map(weight => Int(weight)) == after
}
