import random { Rng }
import /tests/sample
import /tests/shelves { any_shelf, any_values }
import ./answer { kept_strongest }
import ./broadening
import ./corrections { FamilyGuide }
import ./money { Amount }
import ./policy { PriceStep }

// Returns the number of answers, after checking each against a search of its own.
fn checked_answers(
  edit rng: Rng,
  size: Size,
  min_sellers: Positive,
  values: FamilyGuide = FamilyGuide.empty(),
  price_step: PriceStep? = none,
  has_dispute: Bool = false,
) -> Int {
  family = any_shelf(edit rng, size, values, has_dispute)
  policy = Policy { min_sellers, price_step }
  found = answers(family, 128, 3, policy, 1)
  for (wanted, answer) in found {
    expect broadening.appraise(family, wanted, none, policy, kept_strongest).appraisal
      == :suggested(answer.suggestion(kept_strongest))
  }

  found.size
}

test "an answer from the baseline is what a search finds" (seed: u32, size: u8, min_sellers: u8) {
  var rng = random.new(seed)
  _ = checked_answers(edit rng, 3 * Int(size), 1 + min_sellers % 40)
}

test "many of a varied sample of regions get an answer from the baseline" {
  var rng = random.new(1), total = 0
  for _ in 0..100 { total += checked_answers(edit rng, 300, 5) }
  expect total >= 100
}

test "an answer from the baseline is what a search finds, under any guide" (
  seed: u32,
  size: u8,
  min_sellers: u8,
) {
  var rng = random.new(seed)
  values = any_values(edit rng)
  _ = checked_answers(edit rng, 3 * Int(size), 1 + min_sellers % 40, values)
}

test "many regions get an answer from the baseline under a guide" {
  var rng = random.new(1), total = 0
  for _ in 0..200 {
    values = any_values(edit rng)
    total += checked_answers(edit rng, 300, 5, values)
  }

  expect total >= 200
}

test "an answer from the baseline is what a search finds, under any step" (
  seed: u32,
  size: u8,
  min_sellers: u8,
) {
  var rng = random.new(seed)
  values = if rng.chance(0.5) { any_values(edit rng) } else { FamilyGuide.empty() }
  step = sample.any_step(edit rng)
  _ = checked_answers(edit rng, 3 * Int(size), 1 + min_sellers % 40, values, step)
}

// Most shelves' prices are around 5,000, so these steps often reach the lowest or the highest.
test "a step, however coarse, leaves nearly as many regions with an answer from the baseline" {
  var without = 0, stepped = 0
  for seed in 0..150 {
    var rng = random.new(seed), same_rng = random.new(seed)
    without += checked_answers(edit rng, 300, 5)
    stepped += checked_answers(edit same_rng, 300, 5, price_step: Amount(1 + 40 * seed))
  }

  expect without >= 150 and stepped >= without * 95 / 100
}

test "an answer from the baseline is what a search finds, where the first fence is disputed" (
  seed: u32,
  size: u8,
  min_sellers: u8,
) {
  var rng = random.new(seed)
  values = if rng.chance(0.3) { any_values(edit rng) } else { FamilyGuide.empty() }
  step: PriceStep? = if rng.chance(0.5) { sample.any_step(edit rng) } else { none }
  _ = checked_answers(edit rng, 3 * Int(size), 1 + min_sellers % 20, values, step, true)
}

test "many regions get an answer from a disputed baseline, whichever fence stands" {
  var by_first = 0, by_second = 0
  for seed in 0..300 {
    var rng = random.new(seed), same_rng = random.new(seed)
    count = checked_answers(edit rng, 300, 5, has_dispute: true)
    family = any_shelf(edit same_rng, 300, FamilyGuide.empty(), true)
    wanted = Profile { model: unknown, region: unknown, storage_gb: 128, grade: 3 }
    baseline = Baseline.new(family, wanted, Policy {}, 1) else continue
    match baseline.fences {
      :undisputed(_) => {}
      :upheld(_, _) => by_first += count
      :overruled(_, _) => by_second += count
    }
  }

  expect by_first >= 100 and by_second >= 100
}
