// A price step rounds a range's figures, as people do in advertisements.

import fairprice {
  Amount, Guide, Listing, Market, Phone, Policy, PriceRange, PriceStep, Rate, Rates,
}
import ./fixtures {
  a57, appraisal, asking, counts, five, galaxy, market, range, rising, suggested, suggestion, today,
  usual_range,
}

test "a step has to be above zero" {
  expect PriceStep.of(each(0, -0.01, -100)) is none
  expect PriceStep.of(0.01) is not none and Policy {}.price_step is none
}

test "each figure is rounded to the nearest multiple of the step" {
  (price_step, expected): (PriceStep?, PriceRange) = each(
    (none, usual_range),
    (0.01, usual_range),
    (50, range(4650, 4800, 4950)),
    (100, range(4600, 4800, 5000)),
  )
  found = suggestion(five(), Policy { price_step })
  expect found.range == expected and found.scope == :exact and found.counts == counts(5, 5, 5)
}

test "the figures may come out equal, and the comparables aren't rounded" {
  found = suggestion(five(), Policy { price_step: 400 })
  expect found.range == range(4800, 4800, 4800)
  expect found.strongest[0].converted_price == 5000 and found.strongest[0].adjusted_price == 5000
}

test "a range from corrected prices is rounded too, and up from halfway" {
  guide = Guide.new([:model("Galaxy A5x", "A52", 50), :model("Galaxy A5x", "A54", 100)])
  a52s = asking(5, rising(12, 2290, 20), Phone { ..galaxy(), model: "A52" })
  (price_step, expected): (PriceStep?, PriceRange) =
    each((none, range(4630, 4770, 4920)), (20, range(4640, 4780, 4920)))
  found = suggestion(five()[..4] + a52s, Policy { price_step }, guide: guide)
  expect found.range == expected and found.scope == :related_models
  expect found.counts == counts(16, 16, 16) and found.uncorrected == 0
}

test "a step is in the market's currency" {
  listings = asking(1, [230, 240, 250, 260, 275]).map(one => Listing { ..one, currency: "USD" })
  rates = Rates.new("USD", [Rate { currency: "PEN", date: today, per_base: 3.75 }])
  (price_step, expected): (PriceStep?, PriceRange) =
    each((none, range(876, 939, 1010)), (25, range(875, 950, 1000)))
  made = Market.new(listings, rates, "PEN", today, Policy { price_step })
  found = suggested(made.appraise(galaxy()))
  best = found.strongest[0]
  expect found.range == expected
  expect best.converted_price == 1031.25 and best.adjusted_price == 1031.25
}

test "a step may have cents" {
  listings = asking(1, [21, 22, 23, 24, 25])
  expect suggestion(listings).range == range(21.40, 23, 24.60)
  expect suggestion(listings, Policy { price_step: 0.50 }).range == range(21.50, 23, 24.50)
}

test "four sellers are too few with a step, as they are without one" {
  expect appraisal(five()[..4], Policy { price_step: 100 }) == :too_few_sellers(counts(4, 4, 4))
}

test "a large market's range is rounded, for a listed model or not, and however it's asked for" {
  listings = asking(1, List.filled_by(10_000, at => Amount(4000 + at % 2000)))
  (price_step, expected): (PriceStep?, PriceRange) =
    each((none, range(4360, 4970, 5660)), (250, range(4250, 5000, 5750)))
  made = market(listings, Policy { price_step })
  for max_strongest in [5, 20] {
    listed = suggested(made.appraise(galaxy(), max_strongest))
    expect listed.range == expected
      and listed.scope == :exact
      and listed.counts == counts(10_000, 10_000, 10_000)

    unlisted = suggested(made.appraise(a57(), max_strongest))
    expect unlisted.range == expected and unlisted.scope == :related_models
    expect unlisted.counts == counts(10_000, 10_000, 10_000) and unlisted.uncorrected == 10_000
  }
}

test "a step takes no figure outside the prices that were used" {
  expect suggestion(five(), Policy { price_step: 300 }).range == range(4800, 4800, 4800)
  expect suggestion(five(), Policy { price_step: 10_000 }).range == usual_range
  expect suggestion(asking(1, [4987.65; 5]), Policy { price_step: 100 }).range
    == range(4987.65, 4987.65, 4987.65)
}

test "a price that isn't believed makes no room for a multiple" {
  expect suggestion(five() + asking(6, [500, 50_000]), Policy { price_step: 300 }).range
    == range(4800, 4800, 4800)
}

test "a believable joke doesn't draw the range to itself by being the only multiple" {
  listings = five() + asking(6, [7000])
  found = suggestion(listings, Policy { price_step: 3500 })
  expect found.counts == counts(6, 6, 6) and found == suggestion(listings)
}

fn hundred() -> List<Listing> { asking(1, rising(100, 4550, 1)) }

test "a believable joke doesn't draw the range away by bringing a multiple within the prices" {
  (listings, price_step, expected): (List<Listing>, PriceStep, PriceRange) = each(
    (hundred() + asking(101, [3333]), 1000, range(4460, 4600, 4649)),
    (asking(1, [5100, 5200, 5300, 5400, 5450, 7777]), 1000, range(5150, 5350, 5560)),
    (asking(1, [4999, 4999, 4999, 4999, 4999, 4500]), 100, range(4810, 4960, 4999)),
  )
  found = suggestion(listings, Policy { price_step })
  expect found.range == expected and found == suggestion(listings)
}
