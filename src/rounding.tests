import /tests/fixtures { range }

test "each figure goes to the nearest multiple, and up from halfway" {
  expect to_step(range(4649.99, 4850, 4950), 100, 4000, 6000) == range(4600, 4900, 5000)
  expect to_step(range(2.01, 2.02, 2.03), 0.03, 2, 3) == range(2.01, 2.01, 2.04)
}

test "a multiple may be the lowest or the highest price itself" {
  expect to_step(range(4640, 4800, 4960), 100, 4600, 5000) == range(4600, 4800, 5000)
}

test "a low or a high takes the next multiple in, if the nearest is outside the prices" {
  expect to_step(range(4640, 4800, 4960), 100, 4600.01, 5000) == range(4700, 4800, 5000)
  expect to_step(range(4640, 4800, 4960), 100, 4600, 4999.99) == range(4600, 4800, 4900)
}

test "a range stays as it is if its price's nearest multiple is outside the prices" {
  expect to_step(range(4610, 4620, 4660), 100, 4610, 4700) == range(4610, 4620, 4660)
  expect to_step(range(4640, 4650, 4690), 100, 4600, 4699.99) == range(4640, 4650, 4690)
}

test "a range stays as it is if no multiple is within the prices" {
  expect to_step(range(4640, 4800, 4960), each(1100, 3000, 10_000), 4600, 5000)
    == range(4640, 4800, 4960)
}

test "a range stays as it is if only a far price brings a multiple within the prices" {
  expect to_step(range(4640, 4800, 4960), 3500, 4600, 7000) == range(4640, 4800, 4960)
  expect to_step(range(4640, 4800, 4960), 3000, 3000, 5000) == range(4640, 4800, 4960)
}

test "the largest amount can be a figure or a step" {
  largest = Amount.units(Int.max_value())
  top = range(largest, largest, largest)
  expect to_step(top, each(0.01, 0.10, largest), largest, largest) == top
  expect to_step(top, 0.10, 1, largest) == top
  expect to_step(range(1, 2, largest), largest, 1, largest) == range(1, 2, largest)
  expect to_step(range(1, largest - 1, largest), largest, 1, largest) == top
}
