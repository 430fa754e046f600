import random
import /tests/shelves { any_shelf, any_values }
import ./changes { stretches_by_region }
import ./corrections { FamilyGuide }
import ./fencing { standing_fence }
import ./names { Profile, unknown }
import ./policy { Policy }
import ./search { Search }

// Rounding only shows a wrong price where a multiple is near it, so this looks at the prices.
test "a region's lowest and highest prices are exactly those that a search uses" (seed: u32) {
  var rng = random.new(seed)
  values = if rng.chance(0.5) { any_values(edit rng) } else { FamilyGuide.empty() }
  family = any_shelf(edit rng, rng.below(700), values)
  wanted = Profile { model: unknown, region: unknown, storage_gb: 128, grade: 3 }
  baseline = Baseline.new(family, wanted, Policy { min_sellers: 1, price_step: 1 }, 1) else return
  fringe = baseline.rounding?.fringe else panic("there's a step")
  for region, stretches in stretches_by_region(family, wanted, 9) {
    var changes = Changes.new(baseline)
    changes.gather(family, baseline, stretches, region)

    var searched = Search.new()
    _ = searched.gather_variants(
      family,
      family.variants,
      Profile { ..wanted, region },
      :related_models,
      0,
    )
    family.correct(edit searched.votes, baseline.mine)
    placed = standing_fence(searched.votes, 1) else continue

    // A region whose median is this far from the baseline's gets a search.
    if (Int(placed.median) - baseline.fences.standing().fence.median).abs() >= max_drift {
      continue
    }

    inside = placed.inside()
    _ = changes.keep_only(inside)
    selection = Selection { shelf: family, baseline, changes, region, inside }
    (lowest, highest) = selection.extremes(fringe) else continue
    prices = List
      .filled_by(searched.votes.size, at => at)
      .filter(at => inside.has(searched.votes.levels[at]))
      .map(at => family.adjusted_price(searched.votes.rows[at], baseline.mine))
    expect prices.min() == lowest and prices.max() == highest
  }
}
