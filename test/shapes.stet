// Checks that a market of an unusual shape doesn't take far longer to prepare than its size calls
// for. Work that grows with the square of the size is several times over the limit.

import random
import /tests/plain
import /tests/sample { Sample }

const size = 200_000

// Brazil has this many municipalities.
const towns = 5570

fn main() -> u8 {
  var rng = random.new(6)
  var given = Sample.random(edit rng, size, 1)

  // Timing the plain version makes the limit follow the speed of the machine.
  limit = time_of(() => plain.large_market(given).set_aside.size) * 5
  for at, edit listing in given.listings {
    // allow(slow-guard): a name is a few bytes.
    listing.phone.model = "Model {at}"
    listing.phone.region = "Town {at % towns}"
  }

  taken = time_of(() => given.market().set_aside.size)
  if taken > limit {
    Log.line("the market took {taken}, and the limit is {limit}")
    return 1
  }

  Console.print("The market was prepared in time.")
  0
}

fn time_of<E>(work: fn() -> Size fails E) -> Duration fails E {
  start = Clock.monotonic()
  _ = work()
  Clock.monotonic() - start
}
