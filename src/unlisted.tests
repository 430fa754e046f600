import random { Rng }
import /tests/sample
import /tests/shelves { shelf_of }
import ./broadening
import ./corrections { FamilyGuide, NumberedGuide }
import ./fencing { standing_fence }
import ./guide { Guide }
import ./listing { ListingId, SellerId }
import ./names { Names }
import ./shelf { Item, Offer, Variant }

// Each shelf has its own mix of prices, ages and sellers, from ordinary to all alike. If
// `has_dispute`, most of its ordinary prices are far below the doubtful ones.
fn any_shelf(edit rng: Rng, size: Size, values: FamilyGuide, has_dispute: Bool = false) -> Shelf {
  spread = pick_one(edit rng, [0.0, 0.01, 0.2, 0.2, 0.2, 1.0, 3.0])
  scale = pick_one(edit rng, [3.0, 5e5, 5e5, 5e5, 4e18])
  ages = pick_one(edit rng, [1, 5, 100])
  sellers = pick_one(edit rng, [4, size / 4 + 1, size + 1])
  doubts = pick_one(edit rng, if has_dispute { [0.3, 0.5, 0.8] } else { [0.0, 0.1, 0.9] })
  share_cheap = if has_dispute { pick_one(edit rng, [0.5, 0.7, 0.9, 1.0]) } else { 0.0 }

  var stock = Map<(u32, u16, Int), (Variant, Item)>()
  for id in 0..size {
    variant = Variant {
      model: u32(1 + rng.below(3)),
      storage_gb: pick_one(edit rng, [u16(64), 128, 128, 256, 512]),
      grade: pick_one(edit rng, [u8(0), 2, 3, 3, 3, 4]),
    }

    seller = rng.below(sellers)
    cents = (scale * (spread * rng.normal()).exp()).to_int_clamped(1, Int.max_value())
    var item = Item {
      offer: Offer {
        id: ListingId(id),
        seller: SellerId(seller),
        converted_price: Amount.units(cents),
      },
      region: u32(1 + rng.below(4)),
      freshness: u8(100 - rng.below(ages)),
      is_older: false,
      is_doubtful: rng.chance(doubts),
    }

    if has_dispute and not item.is_doubtful and rng.chance(share_cheap) {
      item.offer.converted_price = Amount.units(cents / 20 + 1)
    }

    stock[(variant.model, variant.storage_gb, seller)] = (variant, item)
  }

  rows =
    stock.values().sorted_by(((one, item)) => (one.model, one.storage_gb, one.grade, item.region))
  shelf_of(rows, values)
}

fn pick_one<T: Copy>(edit rng: Rng, choices: [T]) -> T { choices[rng.below(choices.size)] }

// Returns the number of answers, after checking each against a search of its own.
fn checked_answers(
  edit rng: Rng,
  size: Size,
  min_sellers: Positive,
  values: FamilyGuide = FamilyGuide.empty(),
  price_step: PriceStep? = none,
  has_dispute: Bool = false,
) -> Int {
  family = any_shelf(edit rng, size, values, has_dispute)
  policy = Policy { min_sellers, price_step }
  found = answers(family, 128, 3, policy, 1)
  for (wanted, answer) in found {
    expect broadening.appraise(family, wanted, none, policy, kept_strongest).appraisal
      == :suggested(answer.suggestion(kept_strongest))
  }

  found.size
}

test "an answer from the baseline is what a search finds" (seed: u32, size: u8, min_sellers: u8) {
  var rng = random.new(seed)
  _ = checked_answers(edit rng, 3 * Int(size), 1 + min_sellers % 40)
}

test "many of a varied sample of regions get an answer from the baseline" {
  var rng = random.new(1), total = 0
  for _ in 0..100 { total += checked_answers(edit rng, 300, 5) }
  expect total >= 100
}

fn any_values(edit rng: Rng) -> FamilyGuide {
  var numbers = Names.new()
  numbered = NumberedGuide.new(Guide.new(sample.any_guide(edit rng)), edit numbers)
  numbered.for_family(numbers.find("Family 0"))
}

test "an answer from the baseline is what a search finds, under any guide" (
  seed: u32,
  size: u8,
  min_sellers: u8,
) {
  var rng = random.new(seed)
  values = any_values(edit rng)
  _ = checked_answers(edit rng, 3 * Int(size), 1 + min_sellers % 40, values)
}

test "many regions get an answer from the baseline under a guide" {
  var rng = random.new(1), total = 0
  for _ in 0..200 {
    values = any_values(edit rng)
    total += checked_answers(edit rng, 300, 5, values)
  }

  expect total >= 200
}

test "an answer from the baseline is what a search finds, under any step" (
  seed: u32,
  size: u8,
  min_sellers: u8,
) {
  var rng = random.new(seed)
  values = if rng.chance(0.5) { any_values(edit rng) } else { FamilyGuide.empty() }
  step = sample.any_step(edit rng)
  _ = checked_answers(edit rng, 3 * Int(size), 1 + min_sellers % 40, values, step)
}

// Most shelves' prices are around 5,000, so these steps often reach the lowest or the highest.
test "a step, however coarse, leaves nearly as many regions with an answer from the baseline" {
  var without = 0, stepped = 0
  for seed in 0..150 {
    var rng = random.new(seed), same_rng = random.new(seed)
    without += checked_answers(edit rng, 300, 5)
    stepped += checked_answers(edit same_rng, 300, 5, price_step: Amount(1 + 40 * seed))
  }

  expect without >= 150 and stepped >= without * 95 / 100
}

test "an answer from the baseline is what a search finds, where the first fence is disputed" (
  seed: u32,
  size: u8,
  min_sellers: u8,
) {
  var rng = random.new(seed)
  values = if rng.chance(0.3) { any_values(edit rng) } else { FamilyGuide.empty() }
  step: PriceStep? = if rng.chance(0.5) { sample.any_step(edit rng) } else { none }
  _ = checked_answers(edit rng, 3 * Int(size), 1 + min_sellers % 20, values, step, true)
}

test "many regions get an answer from a disputed baseline, whichever fence stands" {
  var by_first = 0, by_second = 0
  for seed in 0..300 {
    var rng = random.new(seed), same_rng = random.new(seed)
    count = checked_answers(edit rng, 300, 5, has_dispute: true)
    family = any_shelf(edit same_rng, 300, FamilyGuide.empty(), true)
    wanted = Profile { model: unknown, region: unknown, storage_gb: 128, grade: 3 }
    baseline = Baseline.new(family, wanted, Policy {}, 1) else continue
    match baseline.fences {
      :undisputed(_) => {}
      :upheld(_, _) => by_first += count
      :overruled(_, _) => by_second += count
    }
  }

  expect by_first >= 100 and by_second >= 100
}

// Rounding only shows a wrong price where a multiple is near it, so this looks at the prices.
test "a region's lowest and highest prices are exactly those that a search uses" (seed: u32) {
  var rng = random.new(seed)
  values = if rng.chance(0.5) { any_values(edit rng) } else { FamilyGuide.empty() }
  family = any_shelf(edit rng, rng.below(700), values)
  wanted = Profile { model: unknown, region: unknown, storage_gb: 128, grade: 3 }
  baseline = Baseline.new(family, wanted, Policy { min_sellers: 1, price_step: 1 }, 1) else return
  fringe = baseline.rounding?.fringe else panic("there's a step")
  for region, stretches in stretches_by_region(family, wanted, 9) {
    holders = List.filled(baseline.search.holders.size, u32(0))
    var changes = Changes { removed: Votes.new(), added: Votes.new(), holders, contested: [] }
    changes.gather(family, baseline, stretches, region)

    var searched = Search.new()
    _ = searched.gather_variants(
      family,
      family.variants,
      Profile { ..wanted, region },
      :related_models,
      0,
    )
    family.correct(edit searched.votes, baseline.mine)
    placed = standing_fence(searched.votes, 1) else continue

    // A region whose median is this far from the baseline's gets a search.
    if (Int(placed.median) - baseline.fences.standing().fence.median).abs() >= fence.max_drift {
      continue
    }

    inside = placed.inside()
    _ = changes.added.keep_only(inside)
    (lowest, highest) = changes.extremes(family, baseline, fringe, region, inside) else continue
    prices = List
      .filled_by(searched.votes.size, at => at)
      .filter(at => inside.has(searched.votes.levels[at]))
      .map(at => family.adjusted_price(searched.votes.rows[at], baseline.mine))
    expect prices.min() == lowest and prices.max() == highest
  }
}
