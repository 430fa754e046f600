import fairprice { Policy }
import random { Rng }

// Returns the package's appraisals of a few phones, after checking them against the plain version.
fn compared(given: Sample, edit rng: Rng) -> List<Appraisal> {
  fast = given.market()
  slow = market(given)
  expect fast.set_aside == slow.set_aside

  List.filled_by(6, _ => {
    phone = sample.any_phone(edit rng, 2)
    max_strongest = rng.below(12)
    answer = fast.appraise(phone, max_strongest)
    expect answer == slow.appraise(phone, given, max_strongest)
    answer
  })
}

test "every answer is the plain version's, under any policy" (seed: u32, size: u8, policy: Policy) {
  var rng = random.new(seed)
  currency = if rng.chance(0.5) { "ARS" } else { "USD" }
  _ = compared(Sample { ..Sample.random(edit rng, size, 2), policy, currency }, edit rng)
}

test "they agree in every scope, on refusals, and on every reason to set a listing aside" {
  var rng = random.new(1), scopes = Set<Scope>(), reasons = Set<Reason>(), refusals = 0
  for size in 0..300 by 10 {
    given = Sample.random(edit rng, size, 2)
    reasons.extend(given.market().set_aside.map(one => one.reason))
    for answer in compared(given, edit rng) {
      match answer {
        :suggested(suggestion) => scopes.add(suggestion.scope)
        :too_few_sellers(_) => refusals += 1
      }
    }
  }

  expect scopes.size == Scope.all.size and reasons.size == Reason.all.size and refusals > 0
}

test "looking reposts up finds the same as comparing every pair" (seed: u32, size: u8) {
  var rng = random.new(seed)
  given = Sample.random(edit rng, size, 2)
  expect large_market(given) == market(given)
}
