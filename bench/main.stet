// Times the package on made-up listings. Its arguments are the numbers of listings and of families.

import random
import extra/timing
import /tests/sample { Sample }

fn main() -> u8 {
  [some(size), some(families)] = Env.args().map(arg => arg.to_int()) else return usage()
  if size < 0 or families < 1 { return usage() }

  var rng = random.new(1)
  given = Sample.random(edit rng, size, families)
  start = Clock.monotonic()
  market = given.market()
  Console.print(
    "Kept {size - market.set_aside.size} of {size} listings in {Clock.monotonic() - start}"
  )

  phones = List.filled_by(16, _ => sample.any_phone(edit rng, families))
  var unlisted = copy phones
  for edit phone in unlisted { phone.model = "Unlisted" }
  report = timing.run((edit bench) => {
    bench.time("a common model", timing.inputs(phones), phone => market.appraise(phone))
    bench.time("an unlisted model", timing.inputs(unlisted), phone => market.appraise(phone))

    // A large family stores that answer, but not with more than five comparables.
    bench.time("the broadest search", timing.inputs(unlisted), phone => market.appraise(phone, 6))
  })

  Console.print(report.text())
  0
}

fn usage() -> u8 {
  Log.line("usage: bench LISTINGS FAMILIES")
  2
}
