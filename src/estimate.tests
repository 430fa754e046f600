test "an estimate that flips between two centers ends where 50 rounds would leave it" {
  // From 1000, the center rises by one a round, and then flips between `top` and the level below.
  top = each(1001, 1002, 1003, 1004)
  estimate = Estimate.of(Fence { median: 1000, deviation: 0 }, (center, _) => Sums {
    weight: 1,
    distance: if center < top { 1 } else { -1 },
  })

  expect estimate.center == if top % 2 == 0 { top } else { top - 1 }
}
